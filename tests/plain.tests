import graph as ordinary
import matched { Graph, Rule, UnknownNode }

test "a slice lists its nodes nearest first, and a cycle doesn't repeat them" {
  var graph = Graph<Text, Int>.new()
  graph.add_plain("c", "a")
  graph.add_plain("b", "c")
  graph.add_plain("a", "b")
  graph.add_plain("before", "a")
  slice = graph.summarize().forward_slice(["a"])
  expect slice.nodes() == ["a", "b", "c"]
  expect slice.has("c") and not slice.has("before") and not slice.has("nowhere")
}

test "a node with no edges reaches itself, and an unknown one is refused" {
  var graph = Graph<Text, Int>.new()
  graph.add_node("alone")
  summaries = graph.summarize()
  expect summaries.reaches("alone", "alone")
  expect summaries.reaches("alone", "typo") fails UnknownNode { position: 1 }
  expect summaries.reaches("typo", "typo") fails UnknownNode { position: 0 }
  expect summaries.forward_slice(["alone", "typo"]) fails UnknownNode { position: 1 }
}

test "one function can query graphs of different types" {
  var words = Graph<Text, Int>.new(), numbers = Graph<Int, Int>.new()
  words.add_plain("a", "b")
  numbers.add_plain(1, 2)
  expect reach_in_both(words, numbers)
}

fn reach_in_both(words: Graph<Text, Int>, numbers: Graph<Int, Int>) -> Bool {
  words.summarize().reaches("a", "b") and numbers.summarize().reaches(1, 2)
}

test "an empty graph has an empty slice" {
  expect Graph<Text, Int>.new().summarize().forward_slice([]).nodes() == []
}

test "summaries don't see edges that are added later" {
  var graph = Graph<Int, Int>.new()
  graph.add_plain(1, 2)
  before = graph.summarize()
  graph.add_plain(2, 1)
  expect not before.reaches(2, 1) and graph.summarize().reaches(2, 1)
}

const node_count = 10

type Node = Int where 0 <= it < node_count

test "with only plain edges, the answers are ordinary reachability" (edges: List<(Node, Node)>) {
  var graph = Graph<Int, Int>.new(), successors = List.filled(node_count, List<Int>())
  for node in 0..node_count { graph.add_node(node) }
  for (from, to) in edges {
    graph.add_plain(from, to)
    successors[from].push(to)
  }

  summaries = graph.summarize()
  rule = each(Rule.all)
  for from in 0..node_count {
    slice = summaries.forward_slice([from], rule)
    for to, is_reached in ordinary.Graph.of_lists(successors).reached([from]) {
      expect summaries.reaches(from, to, rule) == is_reached
      expect slice.has(to) == is_reached
      expect summaries.backward_slice([to], rule).has(from) == is_reached
    }
  }
}
