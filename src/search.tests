test "a search goes round a circle once, and finds the shortest way" {
  edges: List<List<Size>> = [[1], [2, 3], [0, 3], [3], [0]]
  found = run(edges, [0, 0])
  expect found.way_back(0) == [0]
  expect found.way_back(3) == [3, 1, 0]
  expect found.way_back(4) is none
  expect run(reversed(edges), [3]).way_back(4) == [4, 0, 1, 3]
}

test "a search follows any number of steps" {
  line = List.filled_by(10_000, i => List.filled(1, Size((i + 1) % 10_000)))
  expect run(line, [0]).way_back(9_999)?.size == 10_000
}
