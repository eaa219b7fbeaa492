import matched { Edge, Graph, Rule, Summaries }
import ./samples { lengths, setter_and_getter }

fn length(summaries: Summaries<Text, Int>, from: Text, to: Text, rule: Rule) -> Int? {
  (try summaries.path(from, to, rule)).length
}

test "a value that goes into a setter comes out of a getter" {
  summaries = setter_and_getter()
  rule = each(Rule.all)
  expect summaries.reaches("a", "b", rule)
  expect (try summaries.path("a", "b", rule)).edges().map(edge => "{edge}")
    == ["a -> set (open 1)", "set -> G (jump)", "G -> get (jump)", "get -> b (close 2)"]
}

test "a slice has the nodes on the way to a jump only if its rule lets a path stop there" {
  summaries = setter_and_getter()
  expect lengths(summaries.forward_slice(["a"])) == "a [0], G [2], get [3], b [4]"
  expect lengths(summaries.forward_slice(["a"], :unfinished))
    == "a [0], set [1], G [2], get [3], b [4]"
  expect lengths(summaries.backward_slice(["b"])) == "b [0], G [2], set [3], a [4]"
  expect lengths(summaries.backward_slice(["b"], :unfinished)) == "b [0], G [2], set [3], a [4]"
  expect lengths(summaries.backward_slice(["b"], :partial))
    == "b [0], get [1], G [2], set [3], a [4]"
}

test "an opening after a jump has to be matched, but a jump into a section may leave by any door" {
  rule = each(Rule.all)
  var graph = Graph<Text, Int>.new()
  graph.add_jump("G", "x")
  graph.add_open("x", "in", 1)
  graph.add_plain("in", "out")
  graph.add_close("out", "y", 1)
  graph.add_close("out", "z", 2)
  before = graph.summarize()
  expect length(before, "G", "y", rule) == 4 and not before.reaches("G", "z", rule)

  graph.add_jump("G", "in")
  after = graph.summarize()
  expect length(after, "G", "y", rule) == 3 and length(after, "G", "z", rule) == 3
}

test "a jump excuses neither a wrong door before it nor an unclosed opening after it" {
  var graph = Graph<Text, Int>.new()
  graph.add_open("a", "r", 2)
  graph.add_close("r", "s", 1)
  graph.add_jump("s", "G")
  graph.add_open("G", "t", 3)
  summaries = graph.summarize()
  rule = each(Rule.all)
  expect not summaries.reaches("a", "G", rule)
  expect length(summaries, "r", "G", rule) == if rule is :partial { 2 } else { none }
  expect length(summaries, "s", "t", rule) == if rule is :balanced { none } else { 2 }
}

test "between two jumps, a balanced path may leave one section and enter another" {
  var graph = Graph<Text, Int>.new()
  graph.add_jump("G", "p")
  graph.add_close("p", "q", 1)
  graph.add_open("q", "r", 2)
  graph.add_jump("r", "H")
  summaries = graph.summarize()
  expect lengths(summaries.forward_slice(["G"])) == "G [0], p [1], q [2], H [4]"
  expect lengths(summaries.backward_slice(["H"])) == "H [0], r [1], q [2], G [4]"
}

test "a jump from a node to itself abandons what's open" {
  var graph = Graph<Text, Int>.new()
  graph.add_open("a", "f", 1)
  graph.add_jump("f", "f")
  graph.add_close("f", "b", 2)
  summaries = graph.summarize()
  rule = each(Rule.all)
  witness = try summaries.path("a", "b", rule)
  expect witness.length == 3 and "{witness.edges()[1]}" == "f -> f (jump)"
  expect length(summaries, "a", "f", rule) == if rule is :balanced { 2 } else { 1 }
}

test "a jump may lie beside other edges with the same ends" {
  var graph = Graph<Text, Int>.new()
  graph.add_plain("a", "b")
  graph.add_jump("a", "b")
  graph.add_open("a", "b", 1)
  graph.add_close("b", "c", 2)
  witness = try graph.summarize().path("a", "c")
  expect witness.edges().map(edge => edge.kind) == [:jump, :close(2)]
}

test "the same summaries answer with jumps left out, and still know their ends" {
  var graph = Graph<Text, Int>.new()
  for (from, to) in [("a", "b"), ("b", "c"), ("c", "d")] { graph.add_plain(from, to) }
  graph.add_jump("a", "d")
  graph.add_jump("d", "e")
  summaries = graph.summarize()
  rule = each(Rule.all)
  expect length(summaries, "a", "d", rule) == 1 and length(summaries, "a", "e", rule) == 2

  expect (try summaries.path("a", "d", rule, :left_out)).length == 3
  expect not summaries.reaches("a", "e", rule, :left_out)
  expect summaries.forward_slice(["a"], rule, :left_out).nodes() == ["a", "b", "c", "d"]
  expect summaries.backward_slice(["e"], rule, :left_out).nodes() == ["e"]
}

test "every query follows jumps unless it's asked to leave them out" {
  summaries = setter_and_getter()
  expect summaries.reaches("a", "b") and not summaries.reaches("a", "b", jumps: :left_out)
  expect summaries.path("a", "b") is not none
  expect summaries.path("a", "b", jumps: :left_out) is none
  expect summaries.forward_slice(["a"]).has("b")
  expect summaries.forward_slice(["a"], jumps: :left_out).nodes() == ["a"]
  expect summaries.backward_slice(["b"]).has("a")
  expect summaries.backward_slice(["b"], jumps: :left_out).nodes() == ["b"]
}

test "ten thousand routines can share a global" {
  var graph = Graph<Text, Int>.new(), expected = Set<Text>.of(["call_0", "G"])
  for at in 0..10_000 {
    graph.add_open("call_{at}", "in_{at}", at)
    graph.add_plain("in_{at}", "mid_{at}")
    graph.add_plain("mid_{at}", "out_{at}")
    graph.add_close("out_{at}", "ret_{at}", at)
    graph.add_jump("mid_{at}", "G")
    graph.add_jump("G", "mid_{at}")
    expected.extend(["mid_{at}", "out_{at}", "ret_{at}"])
  }

  summaries = graph.summarize()
  slice = summaries.forward_slice(["call_0"])
  expect slice.nodes().size == 30_002 and Set.of(slice.nodes()) == expected
  expect (try slice.witness("ret_0")).length == 4 and (try slice.witness("ret_9999")).length == 6
  expect summaries.forward_slice(["call_0"], jumps: :left_out).nodes() == ["call_0", "ret_0"]
}
