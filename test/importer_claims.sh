#!/bin/sh
# Proves an importer's own claims about every query, in programs whose code makes only one of them.
# The prover won't confirm a `proved require` that only such claims lead to, and then refuses them.
set -eu

. test/importer_programs.sh
. test/new_importer.sh

release_and_run() {
  stet release
  test "$(out/main | tr '\n' ' ')" = 'true true true '
}

write_claims_on_reaches
stet prove
release_and_run
add_an_edge
release_and_run

write_claims_with_bodies 'summaries.forward_slice([from]).has(to)' \
  'summaries.forward_slice([from], jumps: :left_out).has(to)' \
  'summaries.forward_slice([from], jumps: :at_most(limit)).has(to)'
stet prove

write_claims_with_bodies 'summaries.backward_slice([to]).has(from)' \
  'summaries.backward_slice([to], jumps: :left_out).has(from)' \
  'summaries.backward_slice([to], jumps: :at_most(limit)).has(from)'
stet prove

# The package's own claims needn't use all of the spec functions that it offers its importers.
cat > src/main.stet <<'END'
import me/matched { Graph, Jumps, Summaries, Witness }

fn evidence(summaries: Summaries<Int, Int>, jumps: Jumps) -> Witness<Int, Int>? {
  claim if succeeds and result is some(witness) {
    witness.is_shortest(summaries.edge_list(), 1, 2, :balanced, jumps)
      and witness.is_unbeaten_within(summaries.edges_for(jumps), 1, 2, :balanced, jumps)
      and every edge in witness.edge_list() { summaries.edges_for(jumps).has(edge) }
  }

  summaries.path(1, 2, :balanced, jumps)
}

fn direct_evidence(summaries: Summaries<Int, Int>) -> Witness<Int, Int>? {
  claim if succeeds and result is some(witness) {
    witness.is_unbeaten(summaries.edges_for(:left_out), 1, 2, :balanced)
  }

  summaries.forward_slice([1], jumps: :left_out).witness(2)
}

fn main() {
  var graph = Graph<Int, Int>.new()
  graph.add_plain(1, 2)
  _ = evidence(graph.summarize(), :followed)
  _ = direct_evidence(graph.summarize())
}
END
stet prove
