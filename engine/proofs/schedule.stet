part of schedule

spec fn is_network_of(network: Network, archive: Archive) -> Bool {
  network.links == archive.links and every file in network.files { file < archive.files.size }
}

// Whether a candidate has the number and the height of the file that the model finds highest.
spec fn is_candidate_for(candidate: Int, file: Int, own: [Answer], network: Network) -> Bool {
  best = link_model.highest(own, network.links, file) else return candidate == no_candidate
  candidate >= 0
    and network.files.get(node_at(candidate)) == best
    and is_height_for(height_at(candidate), own[best])
}

spec fn are_heights_for(heights: [Height], own: [Answer], network: Network) -> Bool {
  heights.size == network.files.size and every node, file in network.files {
    own.get(file) is some(answer) and is_height_for(Int(heights[node]), answer)
  }
}

proof fn highest_candidate_is_for_the_highest_file(
  candidate: Int,
  node: Int,
  heights: [Height],
  alone: OwnSchedule,
  network: Network,
) {
  spec own = model.answers(alone.policy, alone.archive.files)

  require are_heights_for(heights, own, network), 0 <= node < heights.size
  require network.is_highest(candidate, node, heights)

  spec file = network.files[node]
  claim is_candidate_for(candidate, file, own, network)

  if link_model.highest(own, network.links, file) is some(best) {
    network.supports_only_nodes(file, best)
    if network.files.find_where(each => each == best) is some(other) {
      named = node_at(candidate)
      heights_come_in_order(
        Int(heights[other]),
        own[best],
        Int(heights[named]),
        own[network.files[named]],
      )
    }
  }
}

proof fn file_without_links_supports_none(schedule: Schedule, file: Size) {
  spec (own, network) = (schedule.own_answers(), schedule.network)
  claim network.files.has(file) or link_model.highest(own, network.links, file) is none
}

// For a file with a date of its own, the stamps tell whether the highest file outlasts it.
proof fn stamps_decide(schedule: Schedule, file: Size, due: Stamp, height: Height) {
  spec own = schedule.own_answers()

  require file < own.size, outcome.is_due_for(due, own[file])

  claim if own[file].day() is some(day)
      and link_model.highest(own, schedule.archive.links, file) is some(best)
      and is_height_for(Int(height), own[best]) {
    (due < Int(height)) == (day < link_model.height(own[best]))
      and (due == Int(height)) == (day == link_model.height(own[best]))
  }

  if link_model.highest(own, schedule.archive.links, file) is some(best) {
    heights_come_in_order(due, own[file], Int(height), own[best])
  }
}

spec fn has_moved(current: Schedule, proposed: Schedule, file: Int) -> Bool {
  0 <= file < min(current.archive.files.size, proposed.archive.files.size)
    and current.finding(file).day() != proposed.finding(file).day()
}

proof fn file_without_links_moves_alone(current: Schedule, proposed: Schedule, file: Size) {
  require identical(current.archive, proposed.archive), identical(current.network, proposed.network)
  require not current.network.files.has(file)
  claim has_moved(current, proposed, file)
    == own_schedule.has_moved(current.own, proposed.own, file)

  file_without_links_supports_none(current, file)   // So it has its own date now,
  file_without_links_supports_none(proposed, file)  // and under the proposal.
}
