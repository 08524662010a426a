part of network

spec fn Network.link_at(self, edge: Edge) -> Link? {
  Link { supporter: try @files.get(edge.supporter), supported: try @files.get(edge.supported) }
}

// Whether the candidate is a node that this one leads to.
spec fn Network.reaches(self, node: Int, candidate: Int, heights: [Height]) -> Bool {
  is_candidate(candidate, heights)
    and @files.get(node) is some(file)
    and @files.get(node_at(candidate)) is some(other)
    and leads_to(@links, file, other)
}

// Whether a node has only leaders that it leads to, and has weighed itself.
spec fn Network.are_fair(self, node: Int, found: Leaders, heights: [Height]) -> Bool {
  @reaches(node, found.first, heights)
    and (found.second == no_candidate or @reaches(node, found.second, heights))
    and found.second < found.first
    and heights.get(node) is some(height)
    and found.covers(candidate_for(node, Int(height)))
}

spec fn Network.are_all_fair(self, leaders: [Leaders], heights: [Height]) -> Bool {
  leaders.size == @files.size and every node, found in leaders { @are_fair(node, found, heights) }
}

spec fn Leaders.covers(self, candidate: Int) -> Bool { candidate == @first or candidate <= @second }

// Whether an edge's supporter has weighed both leaders of the other node, or is about to.
spec fn is_passed(edge: Edge, leaders: [Leaders], offers: [Offer]) -> Bool {
  leaders.get(edge.supporter) is some(ours)
    and leaders.get(edge.supported) is some(theirs)
    and (ours.covers(theirs.first)
      or offers.has(Offer { node: edge.supporter, candidate: theirs.first }))
    and (ours.covers(theirs.second)
      or offers.has(Offer { node: edge.supporter, candidate: theirs.second }))
}

proof fn supporter_reaches(network: Network, edge: Edge, candidate: Int, heights: [Height]) {
  require network.edges.has(edge)
  claim if network.reaches(edge.supported, candidate, heights) {
    network.reaches(edge.supporter, candidate, heights)
  }

  if network.reaches(edge.supported, candidate, heights) and network.link_at(edge) is some(link) {
    link_model.leads_one_further(network.links, link, network.files[node_at(candidate)])
  }
}

spec fn Network.has_weighed(self, file: Int, candidate: Int, leaders: [Leaders]) -> Bool {
  every node, found in leaders {
    if @files.get(node) == file { found.covers(candidate) }
  }
}

proof fn settled_leaders_cover(
  network: Network,
  leaders: [Leaders],
  heights: [Height],
  node: Int,
  other: Int,
) {
  require network.are_all_fair(leaders, heights), heights.size == leaders.size
  require every edge in network.edges { is_passed(edge, leaders, []) }
  require 0 <= node < leaders.size, 0 <= other < leaders.size
  require leads_to(network.links, network.files[node], network.files[other])

  claim leaders[node].covers(candidate_for(other, Int(heights[other])))

  candidate = candidate_for(other, Int(heights[other]))

  link_model.passes_back_all_the_way(
    network.links,
    network.files[node],
    network.files[other],
    file => network.has_weighed(file, candidate, leaders),
  )
}

proof fn settled_leaders_have_the_highest(
  network: Network,
  leaders: [Leaders],
  heights: [Height],
  node: Int,
) {
  require network.are_all_fair(leaders, heights), heights.size == leaders.size
  require every edge in network.edges { is_passed(edge, leaders, []) }
  require 0 <= node < leaders.size

  spec found = leaders[node]
  claim network.is_highest(
    if node_at(found.first) == node { found.second } else { found.first },
    node,
    heights,
  )

  prove every other, height in heights {
    if leads_to(network.links, network.files[node], network.files[other]) {
      found.covers(candidate_for(other, Int(height)))
    }
  } by {
    settled_leaders_cover(network, leaders, heights, node, other)
  }
}

internal proof fn Network.supports_only_nodes(self, file: Int, other: Int) {
  require supports(@links, file, other)
  claim @files.any(each => each == file) and @files.any(each => each == other)

  link_model.support_takes_links(@links, file, other)
}
