import matched { Edge, Graph, Kind }
import ./samples { summarize, two_callers }

test "a path returns to the caller that it came from" {
  summaries = two_callers()
  expect summaries.reaches("a calls", "a resumes") and summaries.reaches("b calls", "b resumes")
  expect not summaries.reaches("a calls", "b resumes")
  expect not summaries.reaches("b calls", "a resumes")
}

test "a balanced path neither ends inside a section nor leaves one that it didn't enter" {
  summaries = two_callers()
  expect summaries.forward_slice(["a calls"]).nodes() == ["a calls", "a resumes"]
  expect summaries.forward_slice(["in"]).nodes() == ["in", "out"]
}

test "every query is balanced unless it's given another rule" {
  summaries = two_callers()
  (from, to) = each(("a calls", "in"), ("out", "a resumes"))
  expect summaries.reaches(from, to, :partial)
  expect not summaries.reaches(from, to) and summaries.path(from, to) is none
  expect not summaries.forward_slice([from]).has(to)
  expect not summaries.backward_slice([to]).has(from)
}

// Says whether the ends of a line of edges are connected.
fn is_balanced(kinds: [Kind<Int>]) -> Bool {
  edges = List.filled_by(kinds.size, at => Edge { from: at, to: at + 1, kind: kinds[at] })
  summarize(kinds.size + 1, edges).reaches(0, kinds.size)
}

expect is_balanced([:open(1), :close(1)])
expect is_balanced([:open(1), :open(2), :plain, :close(2), :close(1)])
expect is_balanced([:open(1), :close(1), :open(2), :close(2)])
expect not is_balanced([:open(1), :close(2)])
expect not is_balanced([:open(1), :open(2), :close(1), :close(2)])
expect not is_balanced([:close(1), :open(1)])

test "a routine that calls itself returns only if it has a base case" {
  var graph = Graph<Text, Text>.new()
  graph.add_open("main", "in", "first call")
  graph.add_open("in", "in", "recursive call")
  graph.add_close("out", "out", "recursive call")
  graph.add_close("out", "end", "first call")
  expect not graph.summarize().reaches("main", "end")
  graph.add_plain("in", "out")
  expect graph.summarize().reaches("main", "end")
}

test "there's no depth cutoff" {
  // Openings go round a ring of 31 nodes, and closings round a ring of 32. To stop one node short
  // of the second ring's start, a path has to nest 31 deep, and to stop one past it, 961 deep.
  var graph = Graph<(Text, Int), Int>.new()
  for at in 0..31 { graph.add_open(("down", at), ("down", (at + 1) % 31), 0) }
  for at in 0..32 { graph.add_close(("up", at), ("up", (at + 1) % 32), 0) }
  graph.add_plain(("down", 0), ("up", 0))
  expect graph.summarize().forward_slice([("down", 0)]).nodes().size == 33
}

data CallSite { file: Text, line: Int }

test "a tag can be a record, and equal ones match" {
  var graph = Graph<Int, CallSite>.new()
  graph.add_open(0, 1, CallSite { file: "a", line: 1 })
  graph.add_close(1, 2, CallSite { file: "a", line: 1 })
  graph.add_close(1, 3, CallSite { file: "a", line: 2 })
  expect graph.summarize().forward_slice([0]).nodes() == [0, 2]
}
