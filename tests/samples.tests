// Graphs that several test files use.

import matched { Edge, Graph, Summaries }

// Two callers share one routine, which runs from "in" to "out".
pub fn two_callers() -> Summaries<Text, Text> {
  var graph = Graph<Text, Text>.new()
  graph.add_plain("in", "out")
  for caller in ["a", "b"] {
    graph.add_open("{caller} calls", "in", caller)
    graph.add_close("out", "{caller} resumes", caller)
  }

  graph.summarize()
}

// The nodes are the numbers below node_count.
pub fn summarize(node_count: Size, edges: [Edge<Int, Int>]) -> Summaries<Int, Int> {
  var graph = Graph<Int, Int>.new()
  for node in 0..node_count { graph.add_node(node) }
  for edge in edges { graph.add(edge) }
  graph.summarize()
}
