// Follows an archive's links, to find the highest of the files that each file supports.
//
// Only a file that has a link takes any room here. It's a node, and the nodes are numbered in order
// of file.

part proofs/network

import parallel
import ./bitmap { is_set }
import ./heights { Height }
import ./link_model { leads_to, supports }
import ./links { Link }
import ./selection { map_set_bits }
import ./subset { Subset }

// A link between nodes.
data Edge { supporter: u32, supported: u32 }

internal type Network {
  linked: Subset,                       // It has no words if there are no links.
  internal readonly files: List<Size>,  // For each node.
  edges: List<Edge>,                    // In order of the node that's supported.
  starts: List<Size>,                   // Where each node's edges begin, and then the last's end.
  internal readonly links: ProofOnly<List<Link>>,
} where files.size <= node_limit
  claim @files == bitmap.members(@linked.words)
  claim every j in 0..@files.size {
    every i in 0..j { @files[i] < @files[j] }
  }
  claim every edge in @edges { @link_at(edge) is some(link) and @links.has(link) }
  claim every link in @links {
    any edge in @edges { @link_at(edge) == link }
  }
  claim @starts.size == @files.size + 1
  claim every node, start in @starts {
    every at, edge in @edges { (at < start) == (edge.supported < node) }
  }

internal fn Network.new(links: [Link], file_count: Size) -> Network {
  proved require every link in links { link.supporter < file_count and link.supported < file_count }
  claim result.links == links and every file in result.files { file < file_count }

  linked = Subset.of(linked_words(links, file_count))
  var edges = parallel.map(links, link => {
    Edge {
      supporter: u32(linked.rank(link.supporter)),
      supported: u32(linked.rank(link.supported)),
    }
  })

  parallel.sort_by_int(edit edges, edge => edge.supported)
  starts = parallel.filled_by(linked.size + 1, node => {
    Size(edges.partition_point(edge => edge.supported < node))
  })

  proof bitmap.members_are_complete(linked.words)
  files = map_set_bits(linked.words, Size(0), file => file)
  Network { linked, files, edges, starts, links: proof_only(links) }
}

fn linked_words(links: [Link], file_count: Size) -> List<u64> {
  claim every file in 0..result.size * 64 {
    is_set(result, file) == links.any(link => link.supporter == file or link.supported == file)
  }

  claim links.is_empty() or file_count <= result.size * 64

  var words = List.filled(if links.is_empty() { 0 } else { file_count.ceil_div(64) }, u64(0))
  for at, link in links {
    invariant every file in 0..words.size * 64 {
      is_set(words, file)
        == links[..at].any(each => each.supporter == file or each.supported == file)
    }

    words[link.supporter / 64] |= u64(1) << (link.supporter % 64)
    words[link.supported / 64] |= u64(1) << (link.supported % 64)
  }

  words
}

internal inline fn Network.node_of(self, file: Size) -> Size? {
  claim if result is some(node) { @files.get(node) == file } else { not @files.has(file) } by {
    bitmap.members_are_complete(@linked.words)
  }

  if @has_any_in(file / 64) and @linked.has(file) { @linked.rank(file) } else { none }
}

// Whether any of a word's 64 files has a link.
internal inline fn Network.has_any_in(self, word: Size) -> Bool {
  claim result or every file in @files { file / 64 != word }

  word < @linked.words.size and @linked.words[word] != 0
}

// A node that could be the highest, with its height, in one number. The greater candidate has the
// greater height, or else the lower node.
internal type Candidate = Int

internal const no_candidate: Candidate = -1
const node_limit = 1 << 32

internal spec fn candidate_for(node: Int, height: Int) -> Int {
  height * node_limit + node_limit - 1 - node
}

internal spec fn node_at(candidate: Int) -> Int { node_limit - 1 - candidate % node_limit }

internal spec fn height_at(candidate: Int) -> Int { candidate / node_limit }

internal spec fn is_candidate(candidate: Int, heights: [Height]) -> Bool {
  candidate >= 0
    and heights.get(node_at(candidate)) is some(height)
    and Int(height) == height_at(candidate)
}

inline fn candidate_of(node: u32, height: Height) -> Candidate {
  Int(height) * node_limit + node_limit - 1 - node
}

internal inline fn height_in(candidate: Candidate) -> Height { Height(candidate / node_limit) }

internal inline fn node_in(candidate: Candidate) -> Size { node_limit - 1 - candidate % node_limit }

// The two greatest candidates among a node and those that it supports. One wouldn't do, since the
// first may be the node's own.
data Leaders { first: Candidate = no_candidate, second: Candidate = no_candidate }

// Whether the candidate is a leader already, or is too low to be one.
inline fn Leaders.cover(self, candidate: Candidate) -> Bool {
  candidate == @first or candidate <= @second
}

inline fn Leaders.admitting(self, candidate: Candidate) -> Leaders {
  if candidate == @first { return self }
  Leaders { first: max(@first, candidate), second: max(@second, min(@first, candidate)) }
}

// Whether it's the greatest candidate of the other nodes that a node supports, or else
// `no_candidate`.
internal spec fn Network.is_highest(self, candidate: Int, node: Int, heights: [Height]) -> Bool {
  file = @files.get(node) else return false
  (candidate == no_candidate or (@reaches(node, candidate, heights) and node_at(candidate) != node))
    and every other, height in heights {
      if @files.get(other) is some(supported) and supports(@links, file, supported) {
        candidate_for(other, Int(height)) <= candidate
      }
    }
}

// For each node, the greatest candidate of the other nodes that it supports, or else
// `no_candidate`.
internal fn Network.highest_supported(self, heights: [Height]) -> List<Candidate> {
  proved require heights.size == @files.size
  claim result.size == heights.size
  claim every node, candidate in result { @is_highest(candidate, node, heights) }

  var leaders = parallel.filled_by(heights.size, node => Leaders {
    first: candidate_of(u32(node), heights[node]),
  })

  prove every node, found in leaders { @are_fair(node, found, heights) } by {
    link_model.leads_to_itself(@links, @files[node])
  }

  @sweep(edit leaders, proof_only(heights))
  @settle(edit leaders, proof_only(heights))
  prove every node, found in leaders {
    @is_highest(
      if node_at(found.first) == node { found.second } else { found.first },
      node,
      heights,
    )
  } by {
    settled_leaders_have_the_highest(self, leaders, heights, node)
  }

  parallel.filled_by(leaders.size, node => {
    found = leaders[node]
    if node_in(found.first) == node { found.second } else { found.first }
  })
}

// Passes leaders along each link once. It's only for speed: most links need no more than this, and
// its reads from memory can overlap, which those of `settle` can't.
fn Network.sweep(self, edit leaders: [Leaders], heights: ProofOnly<List<Height>>) {
  proved require @are_all_fair(leaders, heights)
  claim @are_all_fair(leaders, heights)

  for edge in @edges {
    theirs = leaders[edge.supported]
    proof supporter_reaches(self, edge, theirs.first, heights)
    proof supporter_reaches(self, edge, theirs.second, heights)
    leaders[edge.supporter] =
      leaders[edge.supporter].admitting(theirs.first).admitting(theirs.second)
  }
}

// A candidate that has yet to be passed to a node.
data Offer { node: u32, candidate: Candidate }

// Passes leaders along the links until none changes.
fn Network.settle(self, edit leaders: [Leaders], heights: ProofOnly<List<Height>>) {
  proved require @are_all_fair(leaders, heights)
  claim @are_all_fair(leaders, heights)
  claim every edge in @edges { is_passed(edge, leaders, []) }

  var offers = @offers_due(leaders, heights)

  // Any order would give the same answers. With the greatest taken first, no node admits more than
  // two, so no link is followed more than twice.
  parallel.sort_by_int(edit offers, offer => offer.candidate)
  while offers.pop() is some(offer) {
    invariant @are_all_fair(leaders, heights)
    invariant every each in offers { @reaches(each.node, each.candidate, heights) }
    invariant every edge in @edges { is_passed(edge, leaders, offers) }

    (node, candidate) = (Int(offer.node), offer.candidate)
    if leaders[node].cover(candidate) { continue }
    leaders[node] = leaders[node].admitting(candidate)
    spec earlier = offers
    edges = @edges[@starts[node]..@starts[node + 1]]
    for at, edge in edges {
      invariant offers
        == earlier + edges[..at].map(each => Offer { node: each.supporter, candidate })
      invariant every each in offers { @reaches(each.node, each.candidate, heights) }

      proof supporter_reaches(self, edge, candidate, heights)
      offers.push(Offer { node: edge.supporter, candidate })
    }
  }
}

fn Network.offers_due(self, leaders: [Leaders], heights: ProofOnly<List<Height>>) -> List<Offer> {
  proved require @are_all_fair(leaders, heights)
  claim every each in result { @reaches(each.node, each.candidate, heights) }
  claim every edge in @edges { is_passed(edge, leaders, result) }

  var offers = List<Offer>()
  for edge in @edges {
    (node, ours, theirs) = (edge.supporter, leaders[edge.supporter], leaders[edge.supported])

    // The supporter leads to both of them, so it may be offered either.
    proof {
      supporter_reaches(self, edge, theirs.first, heights)
      supporter_reaches(self, edge, theirs.second, heights)
    }

    if not ours.cover(theirs.first) { offers.push(Offer { node, candidate: theirs.first }) }
    if not ours.cover(theirs.second) { offers.push(Offer { node, candidate: theirs.second }) }
  }

  offers
}
