// Graphs to compare the package with the model on.

import matched { Edge, Kind }
import random

// Every tag is below this.
pub const tag_count = 200

const kinds: List<Kind<Int>> = [:plain, :open(0), :close(0), :open(1), :close(1)]

pub type SmallNode = Int where 0 <= it < 5
pub type KindNumber = Int where 0 <= it < 5

// Makes a graph from a test's generated parameters.
pub fn small_edges(
  edges: [(SmallNode, SmallNode, KindNumber)],
  jumps: [(SmallNode, SmallNode)],
) -> List<Edge<Int, Int>> {
  others = edges.map(((from, to, kind)) => Edge<Int, Int> { from, to, kind: kinds[kind] })
  others + jumps.map(((from, to)) => Edge<Int, Int> { from, to, kind: :jump })
}

// Generated graphs tend to be dense, and it's in sparse ones that paths get long.
pub fn sparse_edges(seed: u64) -> List<Edge<Int, Int>> {
  var rng = random.new(seed)
  List.filled_by(12 + rng.below(20), _ => {
    Edge<Int, Int> { from: rng.below(10), to: rng.below(10), kind: kinds[rng.below(kinds.size)] }
  })
}

// Mixes up to four jumps in among the edges. With many more, the brackets would hardly matter.
pub fn with_jumps(
  take edges: List<Edge<Int, Int>>,
  node_count: Size,
  seed: u64,
) -> List<Edge<Int, Int>> {
  var rng = random.new(~seed), mixed = edges
  for _ in 0..=rng.below(4) {
    jump = Edge<Int, Int> { from: rng.below(node_count), to: rng.below(node_count), kind: :jump }
    mixed.insert(rng.below(mixed.size + 1), jump)
  }

  mixed
}

// A chain whose shortcuts are jumps, so that each limit has shortest paths of its own.
pub fn edges_with_shortcuts(seed: u64) -> List<Edge<Int, Int>> {
  var rng = random.new(~seed), edges = copy sparse_edges(seed)[..8]
  for from in 0..9 {
    edges.push(Edge { from, to: from + 1, kind: if rng.below(4) == 0 { :jump } else { :plain } })
    if rng.below(2) == 0 { edges.push(Edge { from, to: min(from + 2, 9), kind: :jump }) }
  }

  edges
}

const routine_count = 8
const routine_size = 6
pub const program_size = routine_count * routine_size

// Each step of a routine is plain, or else calls one or two routines, which are usually later ones.
// So paths nest deeply, and the way with the fewest calls often isn't the shortest.
pub fn program_edges(seed: u64) -> List<Edge<Int, Int>> {
  var rng = random.new(seed), edges = List<Edge<Int, Int>>()
  for from in 0..program_size {
    if from % routine_size == routine_size - 1 { continue }
    later_count = routine_count - 1 - from / routine_size
    call_count = if later_count == 0 { 0 } else { rng.below(3) }
    if call_count == 0 { edges.push(Edge { from, to: from + 1, kind: :plain }) }
    for _ in 0..call_count {
      choices = if rng.below(8) == 0 { routine_count } else { later_count }
      entry = (routine_count - 1 - rng.below(choices)) * routine_size
      tag = rng.below(tag_count)
      edges.push(Edge { from, to: entry, kind: :open(tag) })
      edges.push(Edge { from: entry + routine_size - 1, to: from + 1, kind: :close(tag) })
    }
  }

  rng.shuffle(edit edges)
  edges
}
