// Checks that a jump limit which rules out no shortest path costs about as much as no limit. It
// tries every query under every rule, on drawn graphs where most jumps have a longer way round.

import matched { Graph, JumpLimit, Jumps, Rule, Summaries }
import random
import ./helpers { best_time, check }

const size = 3_000

// Going on from each node once for each number of jumps is dozens of times slower.
const allowed_slowdown = 8

const first = 0
const last = size
const lone = -1
const far = -2

// The nodes from `first` to `last` are joined by plain edges and calls, and jumps skip a few of
// them. Some jumps lead back, which makes circles.
fn drawn_graph(seed: u64) -> Graph<Int, Int> {
  var graph = Graph<Int, Int>.new(), rng = random.new(seed)
  for at in first..last {
    routine = size + 1 + at
    if rng.below(3) == 0 {
      graph.add_open(at, routine, at)
      graph.add_close(routine, at + 1, at)
      graph.add_jump(routine, min(at + 3, last))
    } else {
      graph.add_plain(at, at + 1)
      graph.add_jump(at, min(at + 2 + rng.below(2), last))
    }

    if rng.below(50) == 0 { graph.add_jump(at, rng.below(at + 1)) }
  }

  // Nothing leads to `lone`, though it has more jumps than any limit here.
  graph.add_jump(lone, 10 * size)
  for at in 10 * size..20 * size { graph.add_jump(at, at + 1) }

  // The only way to `far` is long, and has no jumps.
  graph.add_plain(first, 3 * size)
  for at in 3 * size..5 * size { graph.add_plain(at, at + 1) }
  graph.add_plain(5 * size, far)
  graph
}

type Ask = forward | backward | path(Int)

data Question { ask: Ask, rule: Rule }

// How many nodes the query finds, and the length of the farthest one's witness.
data Answer { count: Size, length: Int }

fn Question.answer(self, summaries: Summaries<Int, Int>, jumps: Jumps) -> Answer {
  slice = match @ask {
    :forward => summaries.forward_slice([first], @rule, jumps)
    :backward => summaries.backward_slice([last], @rule, jumps)
    :path(goal) => {
      length = summaries.path(first, goal, @rule, jumps)?.length
      return Answer { count: if length is none { 0 } else { 1 }, length: length else 0 }
    }
  }

  nodes = slice.nodes()
  length = slice.witness(nodes[nodes.size - 1])?.length else panic("no witness")
  Answer { count: nodes.size, length }
}

// No shortest path has more jumps than edges. For `far` and `lone`, any limit is generous, though
// the search passes many other nodes whose shortest paths it rules out.
fn Question.generous_limit(self, unlimited: Answer) -> JumpLimit {
  if @ask == :path(far) or @ask == :path(lone) { size / 10 } else { unlimited.length }
}

fn Question.time(self, summaries: Summaries<Int, Int>, jumps: Jumps) -> Duration {
  best_time(10, () => { _ = @answer(summaries, jumps) })
}

fn main() -> u8 {
  var slowed_count = 0
  for seed in 0..3 {
    summaries = drawn_graph(u64(seed)).summarize()
    for ask in [Ask.forward, :backward, :path(last), :path(far), :path(lone)] {
      for rule in Rule.all {
        question = Question { ask, rule }
        unlimited = question.answer(summaries, :followed)
        limited = Jumps.at_most(question.generous_limit(unlimited))
        check(question.answer(summaries, limited) == unlimited, "answer to {question}")
        before = question.time(summaries, :followed)
        after = question.time(summaries, limited)
        if after > before * allowed_slowdown {
          Log.line("{limited} slows {question} from {before} to {after} (seed {seed})")
          slowed_count += 1
        }
      }
    }
  }

  if slowed_count == 0 { 0 } else { 1 }
}
