// Checks that summarizing a graph with jumps costs about as much as if they led to dead ends, and
// that queries through a much-shared global are right and quick, whatever their jump limit.

import matched { Graph }
import ./helpers { best_time_with, check }

type Node = global | call(Int) | entry(Int) | middle(Int) | exit(Int) | resume(Int) | dead_end(Int)

// Following the jumps while summarizing would be thousands of times slower.
const allowed_slowdown = 4

// Every routine reads and writes one global, or else has dead ends in place of those jumps.
fn routines(count: Int, has_jumps: Bool) -> Graph<Node, Int> {
  var graph = Graph<Node, Int>.new()
  for at in 0..count {
    graph.add_open(:call(at), :entry(at), at)
    graph.add_plain(:entry(at), :middle(at))
    graph.add_plain(:middle(at), :exit(at))
    graph.add_close(:exit(at), :resume(at), at)
    if has_jumps {
      graph.add_jump(:middle(at), :global)
      graph.add_jump(:global, :middle(at))
    } else {
      graph.add_plain(:middle(at), :dead_end(0))
      graph.add_plain(:global, :dead_end(1))
    }
  }

  graph
}

fn check_queries(count: Int) {
  graph = routines(count, true)
  start = Clock.monotonic()
  summaries = graph.summarize()
  last = Node.resume(count - 1)
  forward = summaries.forward_slice([:call(0)])
  check(forward.nodes().size == 3 * count + 2, "forward slice")
  check(forward.witness(:resume(0))?.length == 4 and forward.witness(last)?.length == 6, "length")
  check(summaries.backward_slice([last]).nodes().size == 3 * count + 2, "backward slice")
  direct = summaries.forward_slice([:call(0)], jumps: :left_out)
  check(direct.nodes() == [:call(0), :resume(0)], "slice without jumps")

  time = Clock.monotonic() - start
  Log.line("summarizing and slicing {count} routines: {time}")
  check(time < 10s, "speed")
}

// The jumps go round in circles, so a search that used up a high limit would take quadratic time.
fn check_limits(count: Int) {
  summaries = routines(count, true).summarize()
  last = Node.resume(count - 1)
  for limit in [1, 2, count, Int.max_value()] {
    start = Clock.monotonic()
    forward = summaries.forward_slice([:call(0)], jumps: :at_most(limit))
    backward = summaries.backward_slice([last], jumps: :at_most(limit))
    expected = if limit == 1 { 3 } else { 3 * count + 2 }
    check(forward.nodes().size == expected and backward.nodes().size == expected, "limited slice")

    time = Clock.monotonic() - start
    Log.line("slicing {count} routines with a limit of {limit}: {time}")
    check(time < 10s, "speed with a limit")
  }
}

fn time_to_summarize(has_jumps: Bool) -> Duration {
  best_time_with(5, () => routines(50_000, has_jumps), graph => { _ = graph.summarize() })
}

fn main() {
  check_queries(10_000)
  check_queries(100_000)
  check_limits(100_000)

  with_jumps = time_to_summarize(true)
  with_dead_ends = time_to_summarize(false)
  Log.line("summarizing with jumps: {with_jumps}, and with dead ends: {with_dead_ends}")
  check(with_jumps < with_dead_ends * allowed_slowdown, "cost of summarizing")
}
