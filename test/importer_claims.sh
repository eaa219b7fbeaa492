#!/bin/sh
# Proves an importer's own claims about every query, in programs whose code makes only one of them.
# The prover won't confirm a `proved require` that only such claims lead to, and then refuses them.
set -eu

. test/new_importer.sh

prove_with_body() {
  cat > src/main.stet <<END
import me/matched { Graph, JumpLimit, Summaries }

fn affects(summaries: Summaries<Int, Int>, from: Int, to: Int) -> Bool {
  claim if summaries.has_nodes([from, to]) {
    succeeds
      and result == summaries.reaches(from, to)
      and result == (summaries.path(from, to) is not none)
      and result == summaries.forward_slice([from]).nodes().has(to)
      and result == summaries.backward_slice([to]).has(from)
      and result == (summaries.forward_slice([from]).witness(to) is not none)
  }

  $1
}

// Leaving jumps out is covered too.
fn affects_directly(summaries: Summaries<Int, Int>, from: Int, to: Int) -> Bool {
  claim if summaries.has_nodes([from, to]) {
    succeeds
      and result == summaries.reaches(from, to, jumps: :left_out)
      and result == summaries.forward_slice([from], jumps: :left_out).has(to)
      and result == summaries.backward_slice([to], jumps: :left_out).has(from)
  }

  $2
}

// So is a jump limit.
fn affects_within(summaries: Summaries<Int, Int>, from: Int, to: Int, limit: JumpLimit) -> Bool {
  claim if summaries.has_nodes([from, to]) {
    succeeds
      and result == summaries.reaches(from, to, jumps: :at_most(limit))
      and result == summaries.forward_slice([from], jumps: :at_most(limit)).has(to)
      and result == summaries.backward_slice([to], jumps: :at_most(limit)).has(from)
  }

  $3
}

fn main() {
  var graph = Graph<Int, Int>.new()
  graph.add_plain(1, 2)
  Console.print("{affects(graph.summarize(), 1, 2)} {affects_directly(graph.summarize(), 1, 2)}")
  Console.print("{affects_within(graph.summarize(), 1, 2, 2)}")
}
END
  stet prove
}

prove_with_body 'summaries.reaches(from, to)' \
  'summaries.reaches(from, to, jumps: :left_out)' \
  'summaries.reaches(from, to, jumps: :at_most(limit))'
prove_with_body 'summaries.forward_slice([from]).has(to)' \
  'summaries.forward_slice([from], jumps: :left_out).has(to)' \
  'summaries.forward_slice([from], jumps: :at_most(limit)).has(to)'
prove_with_body 'summaries.backward_slice([to]).has(from)' \
  'summaries.backward_slice([to], jumps: :left_out).has(from)' \
  'summaries.backward_slice([to], jumps: :at_most(limit)).has(from)'

# The package's own claims needn't use all of the spec functions that it offers its importers.
cat > src/main.stet <<'END'
import me/matched { Graph, Jumps, Summaries, Witness }

fn evidence(summaries: Summaries<Int, Int>, jumps: Jumps) -> Witness<Int, Int>? {
  claim if succeeds and result is some(witness) {
    witness.is_shortest(summaries.edge_list(), 1, 2, :balanced, jumps)
      and witness.is_unbeaten_within(summaries.edges_for(jumps), 1, 2, :balanced, jumps)
      and every edge in witness.edge_list() { summaries.edges_for(jumps).has(edge) }
  }

  summaries.path(1, 2, :balanced, jumps)
}

fn direct_evidence(summaries: Summaries<Int, Int>) -> Witness<Int, Int>? {
  claim if succeeds and result is some(witness) {
    witness.is_unbeaten(summaries.edges_for(:left_out), 1, 2, :balanced)
  }

  summaries.forward_slice([1], jumps: :left_out).witness(2)
}

fn main() {
  var graph = Graph<Int, Int>.new()
  graph.add_plain(1, 2)
  _ = evidence(graph.summarize(), :followed)
  _ = direct_evidence(graph.summarize())
}
END
stet prove
