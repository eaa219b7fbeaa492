// Checks that a query isn't slowed down by edges that it can't take, even where they meet a node
// that it reaches. It tries each kind of edge and each way of getting to that node, under every
// rule, in both directions, and with jumps, without them or with a limit.

import matched { Edge, Graph, Jumps, Kind, Rule, Summaries }
import ./helpers { best_time }

const hub = 0
const kinds: List<Kind<Int>> = [:plain, :open(0), :close(0), :jump]
const jump_choices: List<Jumps> = [:followed, :left_out, :at_most(0), :at_most(1)]
const node_count = 9
const crowd_size = 100_000

// Merely looking at each edge of a crowd makes a query over a hundred times slower.
const allowed_slowdown = 20

// An edge of each kind leads to the hub, and one of each kind leads from it. The jumps are
// optional, since they let a query take edges that it otherwise couldn't.
fn star(has_jumps: Bool) -> Graph<Int, Int> {
  var graph = Graph<Int, Int>.new()
  for node in 0..node_count { graph.add_node(node) }
  for at, kind in kinds {
    if kind is :jump and not has_jumps { continue }
    graph.add(Edge { from: 1 + 2 * at, to: hub, kind })
    graph.add(Edge { from: hub, to: 2 + 2 * at, kind })
  }

  graph
}

// Many edges of one kind, which join the hub to nodes of their own and have tags of their own.
data Crowd { kind: Kind<Int>, leaves_hub: Bool }

fn crowded_star(crowd: Crowd, has_jumps: Bool) -> Graph<Int, Int> {
  var graph = star(has_jumps)
  for node in node_count..node_count + crowd_size {
    kind: Kind<Int> = match crowd.kind {
      :plain => :plain
      :open(_) => :open(node)
      :close(_) => :close(node)
      :jump => :jump
    }

    (from, to) = if crowd.leaves_hub { (hub, node) } else { (node, hub) }
    graph.add(Edge { from, to, kind })
  }

  graph
}

data Question { node: Int, is_forward: Bool, rule: Rule, jumps: Jumps }

fn Question.slice_size(self, summaries: Summaries<Int, Int>) -> Size {
  slice = if @is_forward {
    summaries.forward_slice([@node], @rule, @jumps)
  } else {
    summaries.backward_slice([@node], @rule, @jumps)
  }

  slice.nodes().size
}

fn Question.time(self, summaries: Summaries<Int, Int>) -> Duration {
  best_time(10, () => {
    for _ in 0..200 { _ = @slice_size(summaries) }
  })
}

fn questions() -> List<Question> {
  var questions = List<Question>()
  for rule in Rule.all {
    for jumps in jump_choices {
      for is_forward in [true, false] {
        for node in 0..node_count { questions.push(Question { node, is_forward, rule, jumps }) }
      }
    }
  }

  questions
}

// Returns how many queries the crowd slows down, though they can't take its edges.
fn slowed_count(crowd: Crowd, has_jumps: Bool) -> Int {
  alone = star(has_jumps).summarize()
  crowded = crowded_star(crowd, has_jumps).summarize()
  var count = 0
  for question in questions() {
    if question.slice_size(crowded) != question.slice_size(alone) { continue }
    before = question.time(alone)
    after = question.time(crowded)
    if after > before * allowed_slowdown {
      Log.line("{crowd} slows {question} from {before} to {after} (has_jumps: {has_jumps})")
      count += 1
    }
  }

  count
}

fn main() -> u8 {
  var count = 0
  for kind in kinds {
    for leaves_hub in [true, false] {
      for has_jumps in [true, false] {
        count += slowed_count(Crowd { kind, leaves_hub }, has_jumps)
      }
    }
  }

  if count == 0 { 0 } else { 1 }
}
