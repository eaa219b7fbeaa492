import matched { Graph }

// If each query went through all the callers, this would exceed a test's limit on steps. Setting a
// time limit would lift that one.
test "slicing from each caller of a shared routine doesn't take quadratic time" {
  caller_count = 100_000
  var graph = Graph<Int, Int>.new()
  for caller in 1..=caller_count {
    graph.add_open(caller, 0, caller)
    graph.add_close(0, -caller, caller)
  }

  summaries = graph.summarize()
  for caller in 1..=caller_count {
    expect summaries.forward_slice([caller], :unfinished).nodes() == [caller, 0, -caller]
    expect summaries.backward_slice([-caller], :partial).nodes() == [-caller, 0, caller]
  }
}
