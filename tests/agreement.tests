// Compares the package with the slow model, on graphs of several shapes.

import matched { JumpLimit, Jumps, Rule }
import ./comparison { expect_agreement }
import ./generators {
  KindNumber, SmallNode, edges_with_shortcuts, program_edges, program_size, small_edges,
  sparse_edges, with_jumps,
}
import ./model { query_distances }
import ./samples { summarize }

type SmallLimit = Int where 0 <= it <= 4

test "generated graphs agree with the model" (edges: List<(SmallNode, SmallNode, KindNumber)>) {
  expect_agreement(5, small_edges(edges, []))
}

test "generated graphs with jumps agree with the model" (
  edges: List<(SmallNode, SmallNode, KindNumber)>,
  jumps: List<(SmallNode, SmallNode)>,
) {
  expect_agreement(5, small_edges(edges, jumps))
}

test "sparse graphs agree with the model" (seed: u64) { expect_agreement(10, sparse_edges(seed)) }

test "sparse graphs with jumps agree with the model" (seed: u64) {
  expect_agreement(10, with_jumps(sparse_edges(seed), 10, seed))
}

test "queries with a jump limit agree with the model" (seed: u64, limit: SmallLimit) {
  edges = if each(false, true) {
    with_jumps(sparse_edges(seed), 10, seed)
  } else {
    edges_with_shortcuts(seed)
  }

  expect_agreement(10, edges, [:at_most(limit)])
}

test "a limit of any size agrees with the model" (
  edges: List<(SmallNode, SmallNode, KindNumber)>,
  jumps: List<(SmallNode, SmallNode)>,
  limit: JumpLimit,
) {
  expect_agreement(5, small_edges(edges, jumps), [:at_most(limit)])
}

test "programs of 48 nodes agree with the model" {
  set_time_limit(120s)
  expect_agreement(program_size, program_edges(u64(each(0..6))))
}

test "programs of 48 nodes with jumps agree with the model" {
  set_time_limit(120s)
  seed = u64(each(0..6))
  expect_agreement(program_size, with_jumps(program_edges(seed), program_size, seed))
}

test "programs of 48 nodes agree with the model under a jump limit" {
  set_time_limit(120s)
  seed = u64(each(0..3))
  edges = with_jumps(program_edges(seed), program_size, seed)
  expect_agreement(program_size, edges, [:at_most(1), :at_most(2)])
}

test "a slice from several nodes goes by the distance to the nearest" (
  seed: u64,
  starts: List<SmallNode>,
  rule: Rule,
  limit: SmallLimit,
  is_forward: Bool,
) {
  jumps = each(Jumps.followed, Jumps.left_out, Jumps.at_most(limit))
  edges = if each(false, true) {
    with_jumps(sparse_edges(seed), 10, seed)
  } else {
    sparse_edges(seed)
  }

  summaries = summarize(10, edges)
  slice = if is_forward {
    summaries.forward_slice(starts, rule, jumps)
  } else {
    summaries.backward_slice(starts, rule, jumps)
  }

  distances = query_distances(10, edges, rule, jumps)
  var nearest = Map<Int, Int>()
  for node in 0..10 {
    ends = starts.map(start => if is_forward { (Int(start), node) } else { (node, Int(start)) })
    nearest[node] = ends.filter_map(pair => distances.get(pair)).min() else continue
    expect (try slice.witness(node)).length == nearest[node]
  }

  expect slice.nodes().sorted() == nearest.keys()
  expect slice.nodes().map(node => nearest[node]).is_sorted()
}
