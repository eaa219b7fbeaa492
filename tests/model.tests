// Compares the package with a slow model that's written from SPEC.md and NOTES.md, and shares no
// code with it.

import matched { Edge, Graph, JumpLimit, Jumps, Kind, Rule }
import random
import ./samples { summarize }

// For each pair of nodes that's connected, the number of edges on the shortest path.
type Distances = Map<(Int, Int), Int>

fn shorten(edit distances: Distances, from: Int, to: Int, length: Int) {
  if length < (distances.get((from, to)) else Int.max_value()) { distances[(from, to)] = length }
}

// A balanced path is empty, a plain edge, two balanced paths in a row, or one between an opening
// edge and a closing edge with the same tag.
fn balanced_distances(node_count: Size, edges: [Edge<Int, Int>]) -> Distances {
  var distances = Distances()
  for node in 0..node_count { distances[(node, node)] = 0 }
  for edge in edges {
    if edge.kind is :plain { shorten(edit distances, edge.from, edge.to, 1) }
  }

  loop {
    known = copy distances
    for (from, middle), first in known {
      for to in 0..node_count {
        second = known.get((middle, to)) else continue
        shorten(edit distances, from, to, first + second)
      }
    }

    for opening in edges {
      :open(tag) = opening.kind else continue
      for closing in edges.filter(edge => edge.kind == :close(tag)) {
        inside = known.get((opening.to, closing.from)) else continue
        shorten(edit distances, opening.from, closing.to, inside + 2)
      }
    }

    if distances == known { return distances }
  }
}

// Joins balanced paths with the closings, and then the openings, that a rule lets go unmatched. A
// path that jumps is several of those in a row.
fn rule_distances(
  node_count: Size,
  edges: [Edge<Int, Int>],
  rule: Rule,
  limit: Int? = none,
) -> Distances {
  balanced = balanced_distances(node_count, edges)
  openings = edges.filter(edge => edge.kind is :open(_))
  closings = edges.filter(edge => edge.kind is :close(_))
  jumps = edges.filter(edge => edge.kind is :jump)
  unfinished = continued(balanced, openings, balanced)
  returning = continued(balanced, closings, balanced)
  partial = continued(returning, openings, balanced)

  // A jump abandons what's open before it, and lets closings go unmatched after it.
  (direct, before_first_jump, after_last_jump) = match rule {
    :balanced => (balanced, unfinished, returning)
    :unfinished => (unfinished, unfinished, partial)
    :partial => (partial, partial, partial)
  }

  var distances = direct
  if limit == 0 { return distances }
  before_last_jump = continued(before_first_jump, jumps, partial, limit.map(most => most - 1))
  extend(edit distances, before_last_jump, jumps, after_last_jump)
  distances
}

// Adds each path that's made of one of `firsts`, one of the edges, and one of `seconds`.
fn extend(
  edit distances: Distances,
  firsts: Distances,
  edges: [Edge<Int, Int>],
  seconds: Distances,
) {
  for (from, middle), first in firsts {
    for edge in edges.filter(edge => edge.from == middle) {
      for (resumed, to), second in seconds {
        if resumed == edge.to { shorten(edit distances, from, to, first + 1 + second) }
      }
    }
  }
}

// Lets each path go on by one of the edges and then one of `seconds`, as often as the limit allows.
fn continued(
  take paths: Distances,
  edges: [Edge<Int, Int>],
  seconds: Distances,
  limit: Int? = none,
) -> Distances {
  var distances = paths, times = 0
  while limit != times {
    known = copy distances
    extend(edit distances, known, edges, seconds)
    if distances == known { break }
    times += 1
  }

  distances
}

// Walks a path with a stack of open tags, and returns the node where it ends.
fn walk<Name: Key + Copy + Owned, Tag: Key + Copy + Owned>(
  edges: [Edge<Name, Tag>],
  from: Name,
  path: [Edge<Name, Tag>],
  rule: Rule,
) -> Name {
  var at = from, unclosed = List<Tag>(), has_jumped = false
  for edge in path {
    expect edges.has(edge) and edge.from == at
    at = edge.to
    match edge.kind {
      :plain => {}
      :open(tag) => unclosed.push(tag)
      :close(tag) => match unclosed.pop() {
        some(opened) => expect opened == tag
        none => expect rule == :partial or has_jumped
      }
      :jump => {
        unclosed.clear()
        has_jumped = true
      }
    }
  }

  expect unclosed.is_empty() or rule != :balanced
  at
}

fn query_distances(
  node_count: Size,
  edges: [Edge<Int, Int>],
  rule: Rule,
  jumps: Jumps,
) -> Distances {
  match jumps {
    :followed => rule_distances(node_count, edges, rule)
    :left_out => rule_distances(node_count, edges.filter(edge => edge.kind is not :jump), rule)
    :at_most(limit) => rule_distances(node_count, edges, rule, limit)
  }
}

const tag_count = 200

const all_or_none: List<Jumps> = [:followed, :left_out]

fn expect_agreement(node_count: Size, edges: [Edge<Int, Int>], choices: [Jumps] = all_or_none) {
  expect_agreement_as(
    List.filled_by(node_count, node => node),
    List.filled_by(tag_count, tag => tag),
    edges,
    choices,
  )
}

// The model sees the edges' numbers, and the package sees the nodes and tags at those positions.
pub fn expect_agreement_as<Name: Key + Copy + Owned, Tag: Key + Copy + Owned>(
  nodes: [Name],
  tags: [Tag],
  edges: [Edge<Int, Int>],
  choices: [Jumps] = all_or_none,
) {
  named = edges.map(edge => {
    kind: Kind<Tag> = match edge.kind {
      :plain => :plain
      :open(tag) => :open(tags[tag])
      :close(tag) => :close(tags[tag])
      :jump => :jump
    }

    Edge<Name, Tag> { from: nodes[edge.from], to: nodes[edge.to], kind }
  })

  for rule in Rule.all {
    for jumps in choices {
      expect_distances(nodes, named, rule, jumps, query_distances(nodes.size, edges, rule, jumps))
    }
  }
}

fn expect_distances<Name: Key + Copy + Owned, Tag: Key + Copy + Owned>(
  nodes: [Name],
  edges: [Edge<Name, Tag>],
  rule: Rule,
  jumps: Jumps,
  distances: Distances,
) {
  var graph = Graph<Name, Tag>.new()
  for edge in edges { graph.add(edge) }
  for node in nodes { graph.add_node(node) }
  summaries = graph.summarize()
  backward_slices = nodes.map(to => summaries.backward_slice([to], rule, jumps))
  for start, from in nodes {
    slice = summaries.forward_slice([from], rule, jumps)
    listed = slice.nodes()
    for end, to in nodes {
      distance = distances.get((start, end))
      expect summaries.reaches(from, to, rule, jumps) == (distance is not none)
      expect slice.has(to) == (distance is not none)
      expect listed.count(node => node == to) == if distance is none { 0 } else { 1 }
      backward = backward_slices[end]
      expect backward.has(from) == (distance is not none)
      for found in [
        summaries.path(from, to, rule, jumps),
        slice.witness(to),
        backward.witness(from),
      ] {
        expect (found is none) == (distance is none)
        witness = found else continue
        path = witness.edges()
        expect witness.length == distance and path.size == distance
        expect walk(edges, from, path, rule) == to
        jump_count = path.count(edge => edge.kind is :jump)
        if jumps is :left_out { expect jump_count == 0 }
        if jumps is :at_most(limit) { expect jump_count <= limit }
      }
    }
  }
}

const kinds: List<Kind<Int>> = [:plain, :open(0), :close(0), :open(1), :close(1)]

type Node = Int where 0 <= it < 5
type KindNumber = Int where 0 <= it < 5

test "generated graphs agree with the model" (edges: List<(Node, Node, KindNumber)>) {
  expect_agreement(5, edges.map(((from, to, kind)) => Edge<Int, Int> {
    from,
    to,
    kind: kinds[kind],
  }))
}

test "generated graphs with jumps agree with the model" (
  edges: List<(Node, Node, KindNumber)>,
  jumps: List<(Node, Node)>,
) {
  others = edges.map(((from, to, kind)) => Edge<Int, Int> { from, to, kind: kinds[kind] })
  expect_agreement(5, others + jumps.map(((from, to)) => Edge<Int, Int> { from, to, kind: :jump }))
}

// Generated graphs tend to be dense, and it's in sparse ones that paths get long.
pub fn sparse_edges(seed: u64) -> List<Edge<Int, Int>> {
  var rng = random.new(seed)
  List.filled_by(12 + rng.below(20), _ => {
    Edge<Int, Int> { from: rng.below(10), to: rng.below(10), kind: kinds[rng.below(kinds.size)] }
  })
}

test "sparse graphs agree with the model" (seed: u64) { expect_agreement(10, sparse_edges(seed)) }

// Mixes up to four jumps in among the edges. With many more, the brackets would hardly matter.
pub fn with_jumps(
  take edges: List<Edge<Int, Int>>,
  node_count: Size,
  seed: u64,
) -> List<Edge<Int, Int>> {
  var rng = random.new(~seed), mixed = edges
  for _ in 0..=rng.below(4) {
    jump = Edge<Int, Int> { from: rng.below(node_count), to: rng.below(node_count), kind: :jump }
    mixed.insert(rng.below(mixed.size + 1), jump)
  }

  mixed
}

test "sparse graphs with jumps agree with the model" (seed: u64) {
  expect_agreement(10, with_jumps(sparse_edges(seed), 10, seed))
}

type SmallLimit = Int where 0 <= it <= 4

// A chain whose shortcuts are jumps, so that each limit has shortest paths of its own.
fn edges_with_shortcuts(seed: u64) -> List<Edge<Int, Int>> {
  var rng = random.new(~seed), edges = copy sparse_edges(seed)[..8]
  for from in 0..9 {
    edges.push(Edge { from, to: from + 1, kind: if rng.below(4) == 0 { :jump } else { :plain } })
    if rng.below(2) == 0 { edges.push(Edge { from, to: min(from + 2, 9), kind: :jump }) }
  }

  edges
}

test "queries with a jump limit agree with the model" (seed: u64, limit: SmallLimit) {
  edges = if each(false, true) {
    with_jumps(sparse_edges(seed), 10, seed)
  } else {
    edges_with_shortcuts(seed)
  }

  expect_agreement(10, edges, [:at_most(limit)])
}

test "a limit of any size agrees with the model" (
  edges: List<(Node, Node, KindNumber)>,
  jumps: List<(Node, Node)>,
  limit: JumpLimit,
) {
  others = edges.map(((from, to, kind)) => Edge<Int, Int> { from, to, kind: kinds[kind] })
  all = others + jumps.map(((from, to)) => Edge<Int, Int> { from, to, kind: :jump })
  expect_agreement(5, all, [:at_most(limit)])
}

const routine_count = 8
const routine_size = 6

// Each step of a routine is plain, or else calls one or two routines, which are usually later ones.
// So paths nest deeply, and the way with the fewest calls often isn't the shortest.
fn program_edges(seed: u64) -> List<Edge<Int, Int>> {
  var rng = random.new(seed), edges = List<Edge<Int, Int>>()
  for from in 0..routine_count * routine_size {
    if from % routine_size == routine_size - 1 { continue }
    later_count = routine_count - 1 - from / routine_size
    call_count = if later_count == 0 { 0 } else { rng.below(3) }
    if call_count == 0 { edges.push(Edge { from, to: from + 1, kind: :plain }) }
    for _ in 0..call_count {
      choices = if rng.below(8) == 0 { routine_count } else { later_count }
      entry = (routine_count - 1 - rng.below(choices)) * routine_size
      tag = rng.below(tag_count)
      edges.push(Edge { from, to: entry, kind: :open(tag) })
      edges.push(Edge { from: entry + routine_size - 1, to: from + 1, kind: :close(tag) })
    }
  }

  rng.shuffle(edit edges)
  edges
}

test "programs of 48 nodes agree with the model" {
  set_time_limit(120s)
  expect_agreement(routine_count * routine_size, program_edges(u64(each(0..6))))
}

test "programs of 48 nodes with jumps agree with the model" {
  set_time_limit(120s)
  seed = u64(each(0..6))
  node_count = routine_count * routine_size
  expect_agreement(node_count, with_jumps(program_edges(seed), node_count, seed))
}

test "programs of 48 nodes agree with the model under a jump limit" {
  set_time_limit(120s)
  seed = u64(each(0..3))
  node_count = routine_count * routine_size
  edges = with_jumps(program_edges(seed), node_count, seed)
  expect_agreement(node_count, edges, [:at_most(1), :at_most(2)])
}

test "a slice from several nodes goes by the distance to the nearest" (
  seed: u64,
  starts: List<Node>,
  rule: Rule,
  limit: SmallLimit,
  is_forward: Bool,
) {
  jumps = each(Jumps.followed, Jumps.left_out, Jumps.at_most(limit))
  edges = if each(false, true) {
    with_jumps(sparse_edges(seed), 10, seed)
  } else {
    sparse_edges(seed)
  }

  summaries = summarize(10, edges)
  slice = if is_forward {
    summaries.forward_slice(starts, rule, jumps)
  } else {
    summaries.backward_slice(starts, rule, jumps)
  }

  distances = query_distances(10, edges, rule, jumps)
  var nearest = Map<Int, Int>()
  for node in 0..10 {
    ends = starts.map(start => if is_forward { (Int(start), node) } else { (node, Int(start)) })
    nearest[node] = ends.filter_map(pair => distances.get(pair)).min() else continue
    expect (try slice.witness(node)).length == nearest[node]
  }

  expect slice.nodes().sorted() == nearest.keys()
  expect slice.nodes().map(node => nearest[node]).is_sorted()
}
