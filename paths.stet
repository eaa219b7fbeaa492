// Edges, and what makes a list of them a path.

part proofs/paths

// An opening edge enters a section, and a closing edge with an equal tag leaves it. A jump is flow
// through shared state, which outlives the sections that a path is in.
pub type Kind<Tag> = plain | open(Tag) | close(Tag) | jump

pub data Edge<Node, Tag> { from: Node, to: Node, kind: Kind<Tag> }

pub Edge<Node: Shown, Tag: Shown> is Shown {
  fn text(self) -> Text {
    match @kind {
      :plain => "{@from} -> {@to}"
      :open(tag) => "{@from} -> {@to} (open {tag})"
      :close(tag) => "{@from} -> {@to} (close {tag})"
      :jump => "{@from} -> {@to} (jump)"
    }
  }
}

// Inside the package, nodes and tags are numbered from 0.
pub type NumberedEdge = Edge<Size, Size>

// Which paths count. Under every rule, a closing edge has to match the most recent unclosed
// opening.
// - balanced: every opening is closed.
// - unfinished: a path may end inside sections that it has entered.
// - partial: a path may also begin inside sections, and leave them by any closing edge while it has
//   nothing open, since nothing says who had entered them.
//
// A jump abandons the path's unclosed openings, so they no longer count as open. From then on,
// under every rule, the path may take any closing edge while it has nothing open.
pub table Rule | may_end_inside: Bool | may_begin_inside: Bool {
  balanced     | false                | false
  unfinished   | true                 | false
  partial      | true                 | true
}

// How many jumps each of a query's paths may take: any number, none, or up to a limit.
pub type Jumps = followed | left_out | at_most(JumpLimit)

pub type JumpLimit = Int where it >= 0

// The definitions below are what the package's claims mean by a path. They're never compiled.

// Where a walker is, and the tags of the openings that it has neither closed nor abandoned, with
// the most recent last.
pub spec data Position<Node, Tag> { node: Node, unclosed: List<Tag> = [], has_jumped: Bool = false }

// Returns none if the walker can't take the edge.
pub spec fn after_edge<Node: Equal, Tag: Equal>(
  at: Position<Node, Tag>,
  edge: Edge<Node, Tag>,
  may_begin_inside: Bool,
) -> Position<Node, Tag>? {
  if edge.from != at.node { return none }
  match edge.kind {
    :plain => Position { ..at, node: edge.to }
    :open(tag) => Position { ..at, node: edge.to, unclosed: at.unclosed + [tag] }
    :close(tag) => {
      depth = at.unclosed.size
      if depth == 0 {
        return if may_begin_inside or at.has_jumped {
          Position { ..at, node: edge.to }
        } else {
          none
        }
      }

      if at.unclosed[depth - 1] != tag { return none }
      Position { ..at, node: edge.to, unclosed: at.unclosed[..depth - 1] }
    }
    :jump => Position { node: edge.to, has_jumped: true }
  }
}

pub spec fn after_path<Node: Equal, Tag: Equal>(
  at: Position<Node, Tag>,
  path: [Edge<Node, Tag>],
  may_begin_inside: Bool,
) -> Position<Node, Tag>? {
  last = path.last() else return at
  after_edge(try after_path(at, path[..path.size - 1], may_begin_inside), last, may_begin_inside)
}

// The path is made of the graph's edges, leads from one node to the other, and obeys the rule.
pub spec fn is_path<Node: Equal, Tag: Equal>(
  graph: [Edge<Node, Tag>],
  path: [Edge<Node, Tag>],
  from: Node,
  to: Node,
  rule: Rule,
) -> Bool {
  (every edge in path { graph.has(edge) })
    and after_path(Position<Node, Tag> { node: from }, path, rule is :partial) is some(end)
    and end.node == to
    and (rule is not :balanced or end.unclosed.size == 0)
}

pub spec fn has_jump<Node: Equal, Tag: Equal>(path: [Edge<Node, Tag>]) -> Bool {
  any edge in path { edge.kind is :jump }
}

pub spec fn jump_count<Node: Equal, Tag: Equal>(path: [Edge<Node, Tag>]) -> Int {
  path.count(edge => edge.kind is :jump)
}

// Whether a query's choice of jumps lets a path take this many.
pub spec fn allows_jumps(jumps: Jumps, count: Int) -> Bool {
  match jumps {
    :followed => true
    :left_out => count == 0
    :at_most(limit) => count <= limit
  }
}

// The paths that a query allows. Every query's claims are about these.
pub spec fn is_allowed_path<Node: Equal, Tag: Equal>(
  graph: [Edge<Node, Tag>],
  path: [Edge<Node, Tag>],
  from: Node,
  to: Node,
  rule: Rule,
  jumps: Jumps,
) -> Bool {
  is_path(graph, path, from, to, rule) and allows_jumps(jumps, jump_count(path))
}

// Unlike a List, this can be any length.
pub spec data Path<Node, Tag> { edges: List<Edge<Node, Tag>> }

pub spec fn is_connected<Node: Equal, Tag: Equal>(
  graph: [Edge<Node, Tag>],
  from: Node,
  to: Node,
  rule: Rule,
  jumps: Jumps,
) -> Bool {
  any path: Path<Node, Tag> { is_allowed_path(graph, path.edges, from, to, rule, jumps) }
}
