import matched { Edge, Graph, JumpLimit, Rule, Summaries, UnknownNode }
import ./samples { lengths, lengths_with_ties_sorted, setter_and_getter }

test "a write to a global and a read from it are two jumps" {
  summaries = setter_and_getter()
  rule = each(Rule.all)
  expect summaries.reaches("a", "b", rule, :at_most(2))
  expect (try summaries.path("a", "b", rule, :at_most(2))).length == 4
  expect not summaries.reaches("a", "b", rule, :at_most(1))
  expect lengths(summaries.forward_slice(["a"], jumps: :at_most(1))) == "a [0], G [2]"
  expect lengths(summaries.forward_slice(["a"], jumps: :at_most(0))) == "a [0]"
}

fn two_globals() -> Summaries<Text, Int> {
  var graph = Graph<Text, Int>.new()
  graph.add_jump("a", "G")
  graph.add_jump("G", "x")
  graph.add_plain("x", "y")
  graph.add_jump("y", "H")
  graph.add_jump("H", "z")
  graph.summarize()
}

test "a forward slice goes as far as its limit lets it" {
  summaries = two_globals()
  rule = each(Rule.all)
  near = "a [0], G [1], x [2], y [3]"
  expect lengths(summaries.forward_slice(["a"], rule, :at_most(2))) == near
  expect lengths(summaries.forward_slice(["a"], rule, :at_most(3))) == "{near}, H [4]"
  expect lengths(summaries.forward_slice(["a"], rule)) == "{near}, H [4], z [5]"
  for limit in [4, 5, Int.max_value()] {
    expect lengths(summaries.forward_slice(["a"], rule, :at_most(limit))) == "{near}, H [4], z [5]"
  }
}

test "backward slices and paths keep to the limit too" {
  summaries = two_globals()
  rule = each(Rule.all)
  expect lengths(summaries.backward_slice(["z"], rule, :at_most(2))) == "z [0], H [1], y [2], x [3]"
  expect summaries.path("a", "z", rule, :at_most(3)) is none
  expect (try summaries.path("a", "z", rule, :at_most(4))).edges().size == 5
}

test "in a slice from several nodes, each path has the whole limit" {
  var graph = Graph<Text, Int>.new()
  for (from, to) in [("a", "G"), ("G", "x"), ("b", "H"), ("H", "y")] { graph.add_jump(from, to) }
  summaries = graph.summarize()
  rule = each(Rule.all)
  one = summaries.forward_slice(["a", "b"], rule, :at_most(1))
  expect lengths_with_ties_sorted(one) == "a [0], b [0], G [1], H [1]"
  two = summaries.forward_slice(["a", "b"], rule, :at_most(2))
  expect lengths_with_ties_sorted(two) == "a [0], b [0], G [1], H [1], x [2], y [2]"
}

test "a jump from a node to itself counts" {
  var graph = Graph<Text, Int>.new()
  graph.add_open("a", "f", 1)
  graph.add_jump("f", "f")
  graph.add_close("f", "b", 2)
  summaries = graph.summarize()
  rule = each(Rule.all)
  expect (try summaries.path("a", "b", rule, :at_most(1))).length == 3
  expect not summaries.reaches("a", "b", rule, :at_most(0))
}

test "a node that's beyond the limit is no failure, but an unknown one is" {
  var graph = Graph<Text, Int>.new()
  graph.add_open("a", "in", 1)
  graph.add_plain("in", "out")
  graph.add_close("out", "b", 1)
  graph.add_jump("b", "c")
  summaries = graph.summarize()
  rule = each(Rule.all)
  expect (try summaries.path("a", "b", rule, :at_most(0))).length == 3
  expect not summaries.reaches("a", "c", rule, :at_most(0))
  expect (try summaries.path("a", "c", rule, :at_most(1))).length == 4
  expect summaries.reaches("a", "d", rule, :at_most(each(0, 1))) fails UnknownNode { position: 1 }
}

test "a path takes the long way to a node if it needs its jump later" {
  var graph = Graph<Text, Int>.new()
  graph.add_jump("a", "m")
  graph.add_plain("a", "detour")
  graph.add_plain("detour", "m")
  graph.add_jump("m", "z")
  summaries = graph.summarize()
  rule = each(Rule.all)
  slice = summaries.forward_slice(["a"], rule, :at_most(1))
  expect (try slice.witness("m")).length == 1
  expect (try slice.witness("z")).edges().map(edge => edge.to) == ["detour", "m", "z"]
  expect (try summaries.backward_slice(["z"], rule, :at_most(1)).witness("a")).length == 3
  expect (try summaries.path("a", "z", rule, :at_most(2))).length == 2
}

test "of two equally short ways, a witness takes the one that keeps to the limit" {
  edges: List<Edge<Text, Int>> = [
    Edge { from: "a", to: "m", kind: :jump },
    Edge { from: "m", to: "z", kind: :jump },
    Edge { from: "a", to: "p", kind: :plain },
    Edge { from: "p", to: "z", kind: :jump },
  ]
  var graph = Graph<Text, Int>.new()
  for edge in each(edges, edges.reversed()) { graph.add(edge) }
  summaries = graph.summarize()
  rule = each(Rule.all)
  for witness in [
    summaries.path("a", "z", rule, :at_most(1)),
    summaries.forward_slice(["a"], rule, :at_most(1)).witness("z"),
    summaries.backward_slice(["z"], rule, :at_most(1)).witness("a"),
  ] {
    expect (try witness).edges().map(edge => "{edge}") == ["a -> p", "p -> z (jump)"]
  }

  expect summaries.path("a", "z", rule, :at_most(0)) is none
}

test "the jumps that cross a section count toward the limit" {
  var graph = Graph<Text, Int>.new()
  graph.add_open("a", "in", 1)
  graph.add_jump("in", "G")
  graph.add_jump("G", "out")
  graph.add_close("out", "b", 1)
  graph.add_close("out", "c", 2)
  summaries = graph.summarize()
  expect lengths_with_ties_sorted(summaries.forward_slice(["a"]))
    == "a [0], G [2], out [3], b [4], c [4]"
  expect lengths(summaries.forward_slice(["a"], jumps: :at_most(1))) == "a [0], G [2]"
  expect lengths(summaries.forward_slice(["a"], jumps: :left_out)) == "a [0]"
  expect lengths(summaries.forward_slice(["a"], :unfinished, :left_out)) == "a [0], in [1]"
}

test "repeating an edge or a start changes nothing under a limit" {
  var graph = Graph<Text, Int>.new()
  for _ in 0..3 {
    graph.add_open("a", "in", 1)
    graph.add_plain("in", "out")
    graph.add_close("out", "b", 1)
    graph.add_jump("b", "G")
  }

  summaries = graph.summarize()
  expect lengths(summaries.forward_slice(["a", "a"], jumps: :at_most(1))) == "a [0], b [3], G [4]"
  expect lengths(summaries.backward_slice(["G", "G"], jumps: :at_most(1))) == "G [0], b [1], a [4]"
}

expect JumpLimit.of(-1) is none and JumpLimit.of(0) == 0
