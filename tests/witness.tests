import matched { Edge, Graph, Jumps, Witness }
import ./samples { two_callers }

test "a witness spells out the edges inside a section" {
  witness = try two_callers().path("b calls", "b resumes")
  expect witness.length == 3
  expect witness.edges() == [
    Edge<Text, Text> { from: "b calls", to: "in", kind: :open("b") },
    Edge<Text, Text> { from: "in", to: "out", kind: :plain },
    Edge<Text, Text> { from: "out", to: "b resumes", kind: :close("b") },
  ]
}

test "edges can be printed" {
  witness = try two_callers().path("a calls", "a resumes")
  expect witness.edges().map(edge => "{edge}")
    == ["a calls -> in (open a)", "in -> out", "out -> a resumes (close a)"]
}

test "a start's witness is empty, and a node outside the slice has none" {
  slice = two_callers().forward_slice(["a calls"])
  expect (try slice.witness("a calls")).edges() == []
  expect slice.witness("b resumes") is none and slice.witness("nowhere") is none
}

test "with several starts, a witness begins at the nearest" {
  var graph = Graph<Int, Int>.new()
  for node in 0..5 { graph.add_plain(node, node + 1) }
  witness = try graph.summarize().forward_slice([0, 3, 1, 3]).witness(5)
  expect witness.edges().map(edge => edge.from) == [3, 4]
}

// Each routine calls the one below it twice, so crossing routine n takes 5 * 2^n - 4 edges.
fn doubling(levels: Int) -> Graph<Text, Int> {
  var graph = Graph<Text, Int>.new()
  graph.add_plain("in 0", "out 0")
  for level in 1..=levels {
    graph.add_open("in {level}", "in {level - 1}", 1)
    graph.add_close("out {level - 1}", "between {level}", 1)
    graph.add_open("between {level}", "in {level - 1}", 2)
    graph.add_close("out {level - 1}", "out {level}", 2)
  }

  graph
}

test "a witness that wouldn't fit in memory can be measured and begun" {
  summaries = doubling(200).summarize()
  expect (try summaries.path("in 10", "out 10")).iter().count() == 5 * 1024 - 4
  expect (try summaries.path("in 60", "out 60")).length == 5 * (1 << 60) - 4
  expect (try summaries.path("in 61", "out 61")).length is none
  witness = try summaries.path("in 200", "out 200")
  expect witness.length is none
  expect witness.iter().get(200) == Edge<Text, Int> { from: "in 0", to: "out 0", kind: :plain }
}

// Adds a path of exactly this many edges from "start", by calling the largest routines that fit.
fn add_path(edit graph: Graph<Text, Int>, end: Text, length: Int) {
  var at = "start", left = length
  for level in reverse 0..=60 {
    call_length = 5 * (1 << level) - 2
    while left > call_length {
      left -= call_length
      graph.add_open(at, "in {level}", left)
      at = "{left} before {end}"
      graph.add_close("out {level}", at, left)
    }
  }

  for step in reverse 1..left {
    graph.add_plain(at, "{step} before {end}")
    at = "{step} before {end}"
  }

  graph.add_plain(at, end)
}

test "a length is exact up to 2^63 - 2" {
  var graph = doubling(60)
  add_path(edit graph, "last exact", Int.max_value() - 1)
  graph.add_plain("last exact", "too far")
  slice = graph.summarize().forward_slice(["start"])
  expect (try slice.witness("last exact")).length == Int.max_value() - 1
  expect (try slice.witness("too far")).length is none
  expect slice.nodes().last_items(2) == ["last exact", "too far"]
}

test "a few plain edges beat one long summary" {
  var graph = doubling(200)
  for (from, to) in [("in 200", "a"), ("a", "b"), ("b", "c"), ("c", "d"), ("d", "out 200")] {
    graph.add_plain(from, to)
  }

  expect (try graph.summarize().path("in 200", "out 200")).length == 5
}

test "a jump beats a path that's too long to count, if the query may take it" {
  var graph = doubling(61)
  graph.add_jump("in 61", "out 61")
  summaries = graph.summarize()
  for jumps in [Jumps.followed, :at_most(1)] {
    expect (try summaries.path("in 61", "out 61", :balanced, jumps)).length == 1
  }

  for jumps in [Jumps.left_out, :at_most(0)] {
    expect (try summaries.path("in 61", "out 61", :balanced, jumps)).length is none
  }
}

fn witness_alone() -> Witness<Text, Int>? {
  var graph = Graph<Text, Int>.new()
  graph.add_open("a", "in", 1)
  graph.add_plain("in", "out")
  graph.add_close("out", "b", 1)
  graph.summarize().path("a", "b")
}

test "a witness outlives its summaries, and a copy of its iterator goes on by itself" {
  witness = try witness_alone()
  var edges = witness.iter()
  expect "{try edges.next()}" == "a -> in (open 1)"
  var other = copy edges
  for expected in ["in -> out", "out -> b (close 1)"] {
    expect "{try edges.next()}" == expected and "{try other.next()}" == expected
  }

  expect edges.next() is none and other.next() is none
  expect witness.edges().map(edge => "{edge}")
    == ["a -> in (open 1)", "in -> out", "out -> b (close 1)"]
}
