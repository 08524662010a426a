// For each file, the highest of the others that it supports.
fn highest(heights: [Height], pairs: [(Size, Size)]) -> List<Size?> {
  links = pairs.map(((supporter, supported)) => Link { supporter, supported })
  network = Network.new(links, heights.size)
  candidates = network.highest_supported(network.files.map(file => heights[file]))
  List.filled_by(heights.size, file => {
    candidate = candidates[try network.node_of(file)]
    if candidate == no_candidate { return none }
    named = network.files[node_in(candidate)]
    expect height_in(candidate) == heights[named]
    named
  })
}

test "support carries along a chain, and only one way" {
  expect highest([9, 1, 3, 2], [(0, 1), (1, 2), (2, 3)]) == [2, 2, 3, none]
}

test "a tie goes to the lowest number, however near the others are" {
  expect highest([5, 5, 5, 5], [(1, 3), (3, 2), (2, 0)]) == [none, 0, 0, 0]
}

test "the highest file on a circle gets the next highest" {
  expect highest([1, 9, 2, 0], [(0, 1), (1, 2), (2, 3), (3, 0)]) == [1, 2, 1, 1]
}

test "a file that's reached twice doesn't take both places" {
  expect highest([9, 1, 2], [(0, 1), (0, 2), (1, 0), (2, 0), (1, 0)]) == [2, 0, 0]
}

test "only files with links are nodes" {
  network = Network.new([Link { supporter: 130, supported: 3 }], 200)
  expect network.files == [3, 130]
  expect [3, 4, 64, 130, 199].map(file => network.node_of(file)) == [0, none, none, 1, none]
  expect Network.new([], 200).linked.words.is_empty()
}
