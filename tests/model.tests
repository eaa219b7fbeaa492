// A slow model of which paths a query allows. It's written from SPEC.md, README.md and NOTES.md,
// and shares no code with the package.

import matched { Edge, Jumps, Rule }

// For each pair of nodes that's connected, the number of edges on the shortest path.
pub type Distances = Map<(Int, Int), Int>

pub fn query_distances(
  node_count: Size,
  edges: [Edge<Int, Int>],
  rule: Rule,
  jumps: Jumps,
) -> Distances {
  match jumps {
    :followed => rule_distances(node_count, edges, rule)
    :left_out => rule_distances(node_count, edges.filter(edge => edge.kind is not :jump), rule)
    :at_most(limit) => rule_distances(node_count, edges, rule, limit)
  }
}

// Joins balanced paths with the closings, and then the openings, that a rule lets go unmatched. A
// path that jumps is several of those in a row.
fn rule_distances(
  node_count: Size,
  edges: [Edge<Int, Int>],
  rule: Rule,
  limit: Int? = none,
) -> Distances {
  balanced = balanced_distances(node_count, edges)
  openings = edges.filter(edge => edge.kind is :open(_))
  closings = edges.filter(edge => edge.kind is :close(_))
  jumps = edges.filter(edge => edge.kind is :jump)
  unfinished = continued(balanced, openings, balanced)
  returning = continued(balanced, closings, balanced)
  partial = continued(returning, openings, balanced)

  // A jump abandons what's open before it, and lets closings go unmatched after it.
  (direct, before_first_jump, after_last_jump) = match rule {
    :balanced => (balanced, unfinished, returning)
    :unfinished => (unfinished, unfinished, partial)
    :partial => (partial, partial, partial)
  }

  var distances = direct
  if limit == 0 { return distances }
  before_last_jump = continued(before_first_jump, jumps, partial, limit.map(most => most - 1))
  extend(edit distances, before_last_jump, jumps, after_last_jump)
  distances
}

// A balanced path is empty, a plain edge, two balanced paths in a row, or one between an opening
// edge and a closing edge with the same tag.
fn balanced_distances(node_count: Size, edges: [Edge<Int, Int>]) -> Distances {
  var distances = Distances()
  for node in 0..node_count { distances[(node, node)] = 0 }
  for edge in edges {
    if edge.kind is :plain { shorten(edit distances, edge.from, edge.to, 1) }
  }

  loop {
    known = copy distances
    for (from, middle), first in known {
      for to in 0..node_count {
        second = known.get((middle, to)) else continue
        shorten(edit distances, from, to, first + second)
      }
    }

    for opening in edges {
      :open(tag) = opening.kind else continue
      for closing in edges.filter(edge => edge.kind == :close(tag)) {
        inside = known.get((opening.to, closing.from)) else continue
        shorten(edit distances, opening.from, closing.to, inside + 2)
      }
    }

    if distances == known { return distances }
  }
}

// Adds each path that's made of one of `firsts`, one of the edges, and one of `seconds`.
fn extend(
  edit distances: Distances,
  firsts: Distances,
  edges: [Edge<Int, Int>],
  seconds: Distances,
) {
  for (from, middle), first in firsts {
    for edge in edges.filter(edge => edge.from == middle) {
      for (resumed, to), second in seconds {
        if resumed == edge.to { shorten(edit distances, from, to, first + 1 + second) }
      }
    }
  }
}

// Lets each path go on by one of the edges and then one of `seconds`, as often as the limit allows.
fn continued(
  take paths: Distances,
  edges: [Edge<Int, Int>],
  seconds: Distances,
  limit: Int? = none,
) -> Distances {
  var distances = paths, times = 0
  while limit != times {
    known = copy distances
    extend(edit distances, known, edges, seconds)
    if distances == known { break }
    times += 1
  }

  distances
}

fn shorten(edit distances: Distances, from: Int, to: Int, length: Int) {
  if length < (distances.get((from, to)) else Int.max_value()) { distances[(from, to)] = length }
}

// Walks a path with a stack of open tags, and returns the node where it ends.
pub fn walk<Name: Key + Copy + Owned, Tag: Key + Copy + Owned>(
  edges: [Edge<Name, Tag>],
  from: Name,
  path: [Edge<Name, Tag>],
  rule: Rule,
) -> Name {
  var at = from, unclosed = List<Tag>(), has_jumped = false
  for edge in path {
    expect edges.has(edge) and edge.from == at
    at = edge.to
    match edge.kind {
      :plain => {}
      :open(tag) => unclosed.push(tag)
      :close(tag) => match unclosed.pop() {
        some(opened) => expect opened == tag
        none => expect rule == :partial or has_jumped
      }
      :jump => {
        unclosed.clear()
        has_jumped = true
      }
    }
  }

  expect unclosed.is_empty() or rule != :balanced
  at
}
