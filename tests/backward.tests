import matched { Graph, UnknownNode }
import ./samples { two_callers }

test "a result depends on its own caller and not on the other" {
  expect two_callers().backward_slice(["b resumes"]).nodes() == ["b resumes", "b calls"]
}

test "with unfinished entries, a node inside a section depends on every caller" {
  summaries = two_callers()
  expect summaries.backward_slice(["out"]).nodes() == ["out", "in"]
  nodes = summaries.backward_slice(["out"], :unfinished).nodes()
  expect nodes.sorted() == ["a calls", "b calls", "in", "out"]
}

test "a backward witness reads forward" {
  witness = try two_callers().backward_slice(["a resumes", "b resumes"]).witness("a calls")
  expect witness.edges().map(edge => edge.to) == ["in", "out", "a resumes"]
}

test "an unknown node is refused" {
  expect two_callers().backward_slice(["typo"]) fails UnknownNode { position: 0 }
}

test "the failure gives the position of the first unknown node, counting repeated ones" {
  var graph = Graph<Text, Int>.new()
  graph.add_plain("a", "b")
  summaries = graph.summarize()
  expect summaries.backward_slice(["b", "b", "typo", "other"]) fails UnknownNode { position: 2 }
  failure = UnknownNode { position: 2 }
  expect "{failure}" == "the query's node at position 2 isn't in the graph"
}
