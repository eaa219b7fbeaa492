import matched { Graph }
import ./samples { two_callers }

test "an unfinished path may stop inside a section, but not come out by another door" {
  slice = two_callers().forward_slice(["a calls"], :unfinished)
  expect slice.nodes() == ["a calls", "in", "out", "a resumes"]
  expect (try slice.witness("out")).edges().map(edge => edge.kind) == [:open("a"), :plain]
}

test "an unfinished path doesn't leave a section that it didn't enter" {
  expect two_callers().forward_slice(["in"], :unfinished).nodes() == ["in", "out"]
}

test "an unfinished entry can't be skipped to close an earlier one" {
  var graph = Graph<Int, Text>.new()
  graph.add_open(0, 1, "outer")
  graph.add_open(1, 2, "inner")
  graph.add_close(2, 3, "outer")
  expect graph.summarize().forward_slice([0], :unfinished).nodes() == [0, 1, 2]
}
