// Follows an archive's links, to find the highest of the files that each file supports.
//
// Only a file that has a link takes any room here. It's a node, and the nodes are numbered in order
// of file.

import parallel
import ./calendar { Stamp }
import ./links { Link }
import ./selection { map_set_bits }
import ./subset { Subset }

// A link between nodes.
data Edge { supporter: u32, supported: u32 }

internal type Network {
  linked: Subset,  // It has no words if there are no links.
  internal readonly files: List<Size>,  // For each node.
  edges: List<Edge>,  // In order of the node that's supported.
  starts: List<Size>,  // Where each node's edges begin, and then where the last one's end.
}

internal fn Network.new(links: [Link], file_count: Size) -> Network {
  linked = Subset.of(linked_words(links, file_count))
  var edges = parallel.map(links, link => {
    Edge {
      supporter: u32(linked.rank(link.supporter)),
      supported: u32(linked.rank(link.supported)),
    }
  })

  parallel.sort_by_int(edit edges, edge => edge.supported)
  starts = parallel.filled_by(linked.size + 1, node => {
    Size(edges.partition_point(edge => edge.supported < node))
  })

  Network { files: map_set_bits(linked.words, Size(0), file => file), linked, edges, starts }
}

fn linked_words(links: [Link], file_count: Size) -> List<u64> {
  var words = List.filled(if links.is_empty() { 0 } else { file_count.ceil_div(64) }, u64(0))
  for link in links {
    words[link.supporter / 64] |= u64(1) << (link.supporter % 64)
    words[link.supported / 64] |= u64(1) << (link.supported % 64)
  }

  words
}

internal inline fn Network.node_of(self, file: Size) -> Size? {
  if @has_any_in(file / 64) and @linked.has(file) { @linked.rank(file) } else { none }
}

// Whether any of a word's 64 files has a link.
internal inline fn Network.has_any_in(self, word: Size) -> Bool {
  word < @linked.words.size and @linked.words[word] != 0
}

// A node and its height in one number. The greater mark has the greater height, or else the lower
// node.
internal type Mark = Int

internal const no_mark: Mark = -1
const node_limit = 1 << 32

inline fn mark_of(node: u32, height: Stamp) -> Mark {
  Int(height) * node_limit + node_limit - 1 - node
}

internal inline fn height_in(mark: Mark) -> Stamp { u32(mark / node_limit) }

internal inline fn node_in(mark: Mark) -> Size { node_limit - 1 - mark % node_limit }

// The two greatest marks among a node and those that it supports. One wouldn't do, since the first
// may be the node's own.
data Leaders { first: Mark = no_mark, second: Mark = no_mark }

// Whether the mark is a leader already, or is too low to be one.
inline fn Leaders.cover(self, mark: Mark) -> Bool { mark == @first or mark <= @second }

inline fn Leaders.admitting(self, mark: Mark) -> Leaders {
  if mark == @first { return self }
  Leaders { first: max(@first, mark), second: max(@second, min(@first, mark)) }
}

// For each node, the greatest mark of the other nodes that it supports, or else `no_mark`.
internal fn Network.highest_supported(self, heights: [Stamp]) -> List<Mark> {
  var leaders =
    parallel.filled_by(heights.size, node => Leaders { first: mark_of(u32(node), heights[node]) })
  @sweep(edit leaders)
  @settle(edit leaders)
  parallel.filled_by(leaders.size, node => {
    found = leaders[node]
    if node_in(found.first) == node { found.second } else { found.first }
  })
}

// Passes leaders along each link once. It's only for speed: most links need no more than this, and
// its reads from memory can overlap, which those of `settle` can't.
fn Network.sweep(self, edit leaders: [Leaders]) {
  for edge in @edges {
    theirs = leaders[edge.supported]
    leaders[edge.supporter] =
      leaders[edge.supporter].admitting(theirs.first).admitting(theirs.second)
  }
}

// A mark that has yet to be passed to a node.
data Offer { node: u32, mark: Mark }

// Passes leaders along the links until none changes.
fn Network.settle(self, edit leaders: [Leaders]) {
  var offers = @offers_due(leaders)

  // Any order would give the same answers. With the greatest taken first, no node admits more than
  // two, so no link is followed more than twice.
  parallel.sort_by_int(edit offers, offer => offer.mark)
  while offers.pop() is some(offer) {
    (node, mark) = (Int(offer.node), offer.mark)
    if leaders[node].cover(mark) { continue }
    leaders[node] = leaders[node].admitting(mark)
    for edge in @edges[@starts[node]..@starts[node + 1]] {
      offers.push(Offer { node: edge.supporter, mark })
    }
  }
}

fn Network.offers_due(self, leaders: [Leaders]) -> List<Offer> {
  var offers = List<Offer>()
  for edge in @edges {
    (node, ours, theirs) = (edge.supporter, leaders[edge.supporter], leaders[edge.supported])
    if not ours.cover(theirs.first) { offers.push(Offer { node, mark: theirs.first }) }
    if not ours.cover(theirs.second) { offers.push(Offer { node, mark: theirs.second }) }
  }

  offers
}
