// Compares the package with a slow model that's written from SPEC.md, and shares no code with it.

import matched { Edge, Kind }
import random
import ./samples { summarize }

// For each pair of nodes that's connected, the number of edges on the shortest path.
type Distances = Map<(Int, Int), Int>

fn shorten(edit distances: Distances, from: Int, to: Int, length: Int) {
  if length < (distances.get((from, to)) else Int.max_value()) { distances[(from, to)] = length }
}

// A balanced path is empty, a plain edge, two balanced paths in a row, or one between an opening
// edge and a closing edge with the same tag.
fn balanced_distances(node_count: Size, edges: [Edge<Int, Int>]) -> Distances {
  var distances = Distances()
  for node in 0..node_count { distances[(node, node)] = 0 }
  for edge in edges {
    if edge.kind is :plain { shorten(edit distances, edge.from, edge.to, 1) }
  }

  loop {
    known = copy distances
    for (from, middle), first in known {
      for to in 0..node_count {
        second = known.get((middle, to)) else continue
        shorten(edit distances, from, to, first + second)
      }
    }

    for opening in edges {
      :open(tag) = opening.kind else continue
      for closing in edges.filter(edge => edge.kind == :close(tag)) {
        inside = known.get((opening.to, closing.from)) else continue
        shorten(edit distances, opening.from, closing.to, inside + 2)
      }
    }

    if distances == known { return distances }
  }
}

fn expect_agreement(node_count: Size, edges: [Edge<Int, Int>]) {
  summaries = summarize(node_count, edges)
  distances = balanced_distances(node_count, edges)
  for from in 0..node_count {
    slice = summaries.forward_slice([from])
    for to in 0..node_count {
      expect summaries.reaches(from, to) == distances.has((from, to))
      expect slice.has(to) == distances.has((from, to))
    }
  }
}

const kinds: List<Kind<Int>> = [:plain, :open(0), :close(0), :open(1), :close(1)]

type Node = Int where 0 <= it < 5
type KindNumber = Int where 0 <= it < 5

test "generated graphs agree with the model" (edges: List<(Node, Node, KindNumber)>) {
  expect_agreement(5, edges.map(((from, to, kind)) => Edge<Int, Int> {
    from,
    to,
    kind: kinds[kind],
  }))
}

// Generated graphs tend to be dense, and it's in sparse ones that paths get long.
test "sparse graphs agree with the model" (seed: u64) {
  var rng = random.new(seed)
  edges = List.filled_by(12 + rng.below(20), _ => {
    Edge<Int, Int> { from: rng.below(10), to: rng.below(10), kind: kinds[rng.below(kinds.size)] }
  })

  expect_agreement(10, edges)
}
