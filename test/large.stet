// Runs large graphs of several shapes through the built package, checks the answers, and prints the
// times.

import matched { Graph, Summaries }
import random
import ./helpers { best_time, check }

const size = 200_000

fn length(summaries: Summaries<Int, Int>, from: Int, to: Int) -> Int? {
  (try summaries.path(from, to)).iter().count()
}

// Sections nest `size` deep.
fn deep_nesting() {
  var graph = Graph<Int, Int>.new()
  for depth in 1..=size {
    graph.add_open(depth, depth - 1, depth)
    graph.add_close(-(depth - 1), -depth, depth)
  }

  summaries = graph.summarize()
  check(length(summaries, size, -size) == 2 * size)
  check(summaries.forward_slice([size]).nodes() == [size, -size])
  check(summaries.backward_slice([-size], :partial).nodes().size == 2 * size + 1)
}

// One routine, which is node 0, has `size` callers. They have tags of their own, or all share one.
fn many_callers(share_tag: Bool) {
  var graph = Graph<Int, Int>.new()
  for caller in 1..=size {
    tag = if share_tag { 0 } else { caller }
    graph.add_open(caller, 0, tag)
    graph.add_close(0, -caller, tag)
  }

  summaries = graph.summarize()
  expected = if share_tag { size + 1 } else { 2 }
  check(summaries.forward_slice([7]).nodes().size == expected)
  check(summaries.backward_slice([-7]).nodes().size == expected)
}

// Each caller has an entry of its own, and they all share the exit at node 0.
fn shared_exit() {
  var graph = Graph<Int, Int>.new()
  for caller in 1..=size {
    graph.add_open(caller, size + caller, caller)
    graph.add_plain(size + caller, 0)
    graph.add_close(0, -caller, caller)
  }

  check(graph.summarize().forward_slice([7]).nodes() == [7, -7])
}

// Routines of 20 steps call one another at random, so most of them are recursive.
fn program() {
  var graph = Graph<Int, Int>.new(), rng = random.new(1)
  for step in 0..size {
    if step % 20 == 19 { continue }
    graph.add_plain(step, step + 1)
    if step % 4 != 0 { continue }
    callee = rng.below(size / 20) * 20
    graph.add_open(step, callee, step)
    graph.add_close(callee + 19, step + 1, step)
  }

  summaries = graph.summarize()
  check(summaries.forward_slice([0]).nodes().size == 20)
  check(summaries.forward_slice([0], :unfinished).nodes().size > size / 2)
  check(summaries.backward_slice([19], :partial).nodes().size > size / 2)

  // A query's cost depends on what it reaches, and not on the size of the graph.
  for entry in 0..size by 20 { check(length(summaries, entry, entry + 19) == 19) }
}

fn timed<E>(name: Str, run: fn() fails E) fails E { Log.line("{name}: {best_time(1, run)}") }

fn main() {
  timed("deep nesting", () => deep_nesting())
  timed("many callers", () => many_callers(false))
  timed("many callers with one tag", () => many_callers(true))
  timed("program", () => program())
  timed("shared exit", () => shared_exit())
}
