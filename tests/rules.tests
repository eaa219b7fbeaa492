import matched { Graph }
import ./samples { two_callers }

test "an unfinished path may stop inside a section, but not come out by another door" {
  slice = two_callers().forward_slice(["a calls"], :unfinished)
  expect slice.nodes() == ["a calls", "in", "out", "a resumes"]
  expect (try slice.witness("out")).edges().map(edge => edge.kind) == [:open("a"), :plain]
}

test "an unfinished path doesn't leave a section that it didn't enter" {
  expect two_callers().forward_slice(["in"], :unfinished).nodes() == ["in", "out"]
}

test "an unfinished entry can't be skipped to close an earlier one" {
  var graph = Graph<Int, Text>.new()
  graph.add_open(0, 1, "outer")
  graph.add_open(1, 2, "inner")
  graph.add_close(2, 3, "outer")
  expect graph.summarize().forward_slice([0], :unfinished).nodes() == [0, 1, 2]
}

test "a partial path that begins inside a section may return to any caller" {
  summaries = two_callers()
  nodes = summaries.forward_slice(["in"], :partial).nodes()
  expect nodes.sorted() == ["a resumes", "b resumes", "in", "out"]
}

test "a partial path still returns to the caller that it came from" {
  summaries = two_callers()
  expect not summaries.reaches("a calls", "b resumes", :partial)
  nodes = summaries.backward_slice(["b resumes"], :partial).nodes()
  expect nodes == ["b resumes", "out", "in", "b calls"]
}

test "a node that's first reached inside a section can still be left by a longer path" {
  var graph = Graph<Text, Int>.new()
  graph.add_open("start", "shared", 1)
  graph.add_plain("start", "detour")
  graph.add_plain("detour", "shared")
  graph.add_close("shared", "end", 2)
  slice = graph.summarize().forward_slice(["start"], :partial)
  expect (try slice.witness("shared")).length == 1
  expect (try slice.witness("end")).edges().map(edge => edge.to) == ["detour", "shared", "end"]
}
