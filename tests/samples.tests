// Graphs and helpers that several test files use.

import matched { Edge, Graph, Slice, Summaries }

// Two callers share one routine, which runs from "in" to "out".
pub fn two_callers() -> Summaries<Text, Text> {
  var graph = Graph<Text, Text>.new()
  graph.add_plain("in", "out")
  for caller in ["a", "b"] {
    graph.add_open("{caller} calls", "in", caller)
    graph.add_close("out", "{caller} resumes", caller)
  }

  graph.summarize()
}

// `a` calls a setter, and `b` is the result of calling a getter.
pub fn setter_and_getter() -> Summaries<Text, Int> {
  var graph = Graph<Text, Int>.new()
  graph.add_open("a", "set", 1)
  graph.add_jump("set", "G")
  graph.add(Edge { from: "G", to: "get", kind: :jump })
  graph.add_close("get", "b", 2)
  graph.summarize()
}

// Lists a slice's nodes in order, each with the length of its witness.
pub fn lengths(slice: Slice<Text, Int>) -> Text { with_lengths(slice, slice.nodes()) }

// The same, but with equally near nodes sorted by name, since their order isn't specified.
pub fn lengths_with_ties_sorted(slice: Slice<Text, Int>) -> Text {
  nodes = slice.nodes()
  ties = nodes.chunks_by(node => slice.witness(node)?.length)
  with_lengths(slice, ties.flat_map(tied => tied.sorted()))
}

fn with_lengths(slice: Slice<Text, Int>, nodes: [Text]) -> Text {
  nodes.map(node => "{node} [{slice.witness(node)?.length else -1}]").join(", ")
}

// The nodes are the numbers below node_count.
pub fn summarize(node_count: Size, edges: [Edge<Int, Int>]) -> Summaries<Int, Int> {
  var graph = Graph<Int, Int>.new()
  for node in 0..node_count { graph.add_node(node) }
  for edge in edges { graph.add(edge) }
  graph.summarize()
}
