#!/bin/sh
# Proves an importer's own claims about every query, in programs whose code makes only one of them.
# The prover won't confirm a `proved require` that only such claims lead to, and then refuses them.
set -eu

. test/new_importer.sh

prove_with_body() {
  cat > src/main.stet <<END
import me/matched { Graph, JumpLimit, Summaries }

fn affects(summaries: Summaries<Int, Int>, from: Int, to: Int) -> Bool {
  claim if summaries.has_nodes([from, to]) {
    succeeds
      and result == summaries.reaches(from, to)
      and result == (summaries.path(from, to) is not none)
      and result == summaries.forward_slice([from]).nodes().has(to)
      and result == summaries.backward_slice([to]).has(from)
      and result == (summaries.forward_slice([from]).witness(to) is not none)
  }

  $1
}

// Leaving jumps out is covered too.
fn affects_directly(summaries: Summaries<Int, Int>, from: Int, to: Int) -> Bool {
  claim if summaries.has_nodes([from, to]) {
    succeeds
      and result == summaries.reaches(from, to, jumps: :left_out)
      and result == summaries.forward_slice([from], jumps: :left_out).has(to)
      and result == summaries.backward_slice([to], jumps: :left_out).has(from)
  }

  $2
}

// So is a jump limit.
fn affects_within(summaries: Summaries<Int, Int>, from: Int, to: Int, limit: JumpLimit) -> Bool {
  claim if summaries.has_nodes([from, to]) {
    succeeds
      and result == summaries.reaches(from, to, jumps: :at_most(limit))
      and result == summaries.forward_slice([from], jumps: :at_most(limit)).has(to)
      and result == summaries.backward_slice([to], jumps: :at_most(limit)).has(from)
  }

  $3
}

fn main() {
  var graph = Graph<Int, Int>.new()
  graph.add_plain(1, 2)
  Console.print("{affects(graph.summarize(), 1, 2)} {affects_directly(graph.summarize(), 1, 2)}")
  Console.print("{affects_within(graph.summarize(), 1, 2, 2)}")
}
END
  stet prove
}

prove_with_body 'summaries.reaches(from, to)' \
  'summaries.reaches(from, to, jumps: :left_out)' \
  'summaries.reaches(from, to, jumps: :at_most(limit))'
prove_with_body 'summaries.forward_slice([from]).has(to)' \
  'summaries.forward_slice([from], jumps: :left_out).has(to)' \
  'summaries.forward_slice([from], jumps: :at_most(limit)).has(to)'
prove_with_body 'summaries.backward_slice([to]).has(from)' \
  'summaries.backward_slice([to], jumps: :left_out).has(from)' \
  'summaries.backward_slice([to], jumps: :at_most(limit)).has(from)'
