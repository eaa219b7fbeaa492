import matched { Graph }
import ./samples { lengths, lengths_with_ties_sorted }

// If each query went through all the callers, this would exceed a test's limit on steps. Setting a
// time limit would lift that one.
test "slicing from each caller of a shared routine doesn't take quadratic time" {
  caller_count = 100_000
  var graph = Graph<Int, Int>.new()
  for caller in 1..=caller_count {
    graph.add_open(caller, 0, caller)
    graph.add_close(0, -caller, caller)
  }

  summaries = graph.summarize()
  for caller in 1..=caller_count {
    expect summaries.forward_slice([caller], :unfinished).nodes() == [caller, 0, -caller]
    expect summaries.backward_slice([-caller], :partial).nodes() == [-caller, 0, caller]
  }
}

// Routine i calls routine i - 1, and the outermost one also calls a setter and a getter.
test "a balanced query doesn't search the sections that lead to no jump" {
  depth = 50_000
  var graph = Graph<(Text, Int), Int>.new()
  for at in 1..=depth {
    graph.add_open(("in", at), ("in", at - 1), at)
    graph.add_close(("out", at - 1), ("out", at), at)
  }

  graph.add_plain(("in", 0), ("out", 0))
  graph.add_open(("in", depth), ("set", 0), 0)
  graph.add_jump(("set", 0), ("global", 0))
  graph.add_jump(("global", 0), ("get", 0))
  graph.add_close(("get", 0), ("out", depth), -1)

  summaries = graph.summarize()
  for _ in 0..depth {
    expect summaries.forward_slice([("in", depth)]).nodes().size == 4
    expect summaries.backward_slice([("out", depth)]).nodes().size == 4
  }
}

// Routine i calls routine i - 1, and only the innermost one writes to a global.
test "a balanced query that has used up its jumps doesn't search the way to another" {
  depth = 50_000
  var graph = Graph<Int, Int>.new()
  for at in 1..=depth { graph.add_open(at, at - 1, at) }
  graph.add_jump(-1, depth)
  graph.add_jump(0, -2)

  summaries = graph.summarize()
  expect summaries.forward_slice([-1], jumps: :at_most(2)).nodes() == [-1, depth, -2]
  for _ in 0..depth {
    expect summaries.forward_slice([-1], jumps: :at_most(1)).nodes() == [-1, depth]
  }
}

test "a query doesn't go round a circle of jumps to use up its limit" {
  size = 20_000
  var graph = Graph<Int, Int>.new()
  for at in 0..size {
    graph.add_plain(at, at + 1)
    graph.add_jump(at, at)
  }

  summaries = graph.summarize()
  expect summaries.forward_slice([0], jumps: :at_most(size)).nodes().size == size + 1
  expect summaries.backward_slice([size], jumps: :at_most(size)).nodes().size == size + 1
}

// Each step is a jump or two plain edges, so every number of jumps has a shortest path of its own.
test "a limit that's far more than the graph's size costs nothing" {
  steps = 20_000
  var graph = Graph<Int, Int>.new()
  for at in 0..2 * steps { graph.add_plain(at, at + 1) }
  for at in 0..2 * steps by 2 { graph.add_jump(at, at + 2) }

  summaries = graph.summarize()
  expect (try summaries.path(0, 2 * steps, jumps: :at_most(3))).length == 2 * steps - 3
  for limit in [1_000_000, Int.max_value()] {
    expect (try summaries.path(0, 2 * steps, jumps: :at_most(limit))).length == steps
  }
}

// "a" hands its value to 100,000 routines, and none of them returns or stores it.
fn dispatcher() -> Graph<Text, Int> {
  var graph = Graph<Text, Int>.new()
  for at in 0..100_000 { graph.add_open("a", "in{at}", at) }
  graph
}

test "a balanced query doesn't pay for openings that lead nowhere" {
  summaries = dispatcher().summarize()
  for _ in 0..10_000 { expect lengths(summaries.forward_slice(["a"])) == "a [0]" }
}

test "a balanced query finds the few openings that lead somewhere, without trying the rest" {
  var graph = dispatcher()
  graph.add_close("in7", "b", 7)
  graph.add_jump("in8", "G")

  summaries = graph.summarize()
  expect summaries.forward_slice(["a"], :unfinished).nodes().size == 100_003
  for _ in 0..10_000 {
    expect lengths_with_ties_sorted(summaries.forward_slice(["a"])) == "a [0], G [2], b [2]"
    expect lengths(summaries.forward_slice(["a"], jumps: :left_out)) == "a [0], b [2]"
  }
}

// Each routine returns its value to the next, and also stores it in a global that the next reads.
fn pipeline() -> Graph<Text, Int> {
  var graph = Graph<Text, Int>.new()
  for at in 0..5_000 {
    graph.add_open("x{at}", "in{at}", at)
    graph.add_plain("in{at}", "out{at}")
    graph.add_close("out{at}", "x{at + 1}", at)
    graph.add_jump("in{at}", "global{at}")
    graph.add_jump("global{at}", "in{at + 1}")
  }

  graph
}

test "a generous limit doesn't slow down a pipeline, whatever other jumps the graph has" {
  var graph = pipeline()
  for at in 0..each(0, 100_000) { graph.add_jump("y{at}", "y{at + 1}") }

  summaries = graph.summarize()
  slice = summaries.forward_slice(["x0"], jumps: :at_most(10_000))
  expect slice.nodes().size == 20_000 and (try slice.witness("x5000")).length == 10_001
  expect summaries.backward_slice(["x5000"], jumps: :at_most(10_000)).nodes().size == 14_999
}

test "a generous limit doesn't slow down a circle" {
  size = 4_000
  var graph = Graph<Text, Int>.new()
  for at in 0..size {
    graph.add_jump("n{at}", "n{(at + 1) % size}")
    graph.add_plain("n{at}", "d{at}")
    graph.add_plain("d{at}", "n{(at + 1) % size}")
  }

  // With the lower limit, the longest witnesses have no jump to spare.
  summaries = graph.summarize()
  for limit in [5_000, 3_999] {
    expect summaries.forward_slice(["n0"], jumps: :at_most(limit)).nodes().size == 8_000
    expect (try summaries.path("n0", "n3999", jumps: :at_most(limit))).length == 3_999
  }
}

test "a tight limit makes the way through a pipeline longer" {
  summaries = pipeline().summarize()
  for (limit, length) in [(2, 14_999), (100, 14_950)] {
    expect (try summaries.path("x0", "x5000", jumps: :at_most(limit))).length == length
    expect summaries.forward_slice(["x0"], jumps: :at_most(limit)).nodes().size == 20_000
  }
}

// From node 0, the second jump is either at node 1 or at the far end of a section that 1 enters.
test "a query doesn't search what lies beyond its limit, even for a goal that's there" {
  size = 50_000
  is_in_section = each(false, true)
  var graph = Graph<Int, Int>.new()
  graph.add_jump(0, 1)
  if is_in_section { graph.add_open(1, 2, 0) } else { graph.add_jump(1, 2) }
  for at in 2..size { graph.add_plain(at, at + 1) }
  graph.add_jump(size, -1)

  summaries = graph.summarize()
  expect summaries.reaches(0, -1, jumps: :at_most(3))
  for _ in 0..size {
    expect not summaries.reaches(0, -1, jumps: :at_most(1))
    expect summaries.forward_slice([0], jumps: :at_most(1)).nodes() == [0, 1]
  }
}
