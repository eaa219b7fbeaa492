// Edges, and what makes a list of them a path.

// An opening edge enters a section, and a closing edge with an equal tag leaves it.
pub type Kind<Tag> = plain | open(Tag) | close(Tag)

pub data Edge<Node, Tag> { from: Node, to: Node, kind: Kind<Tag> }

// Inside the package, nodes and tags are numbered from 0.
pub type NumberedEdge = Edge<Size, Size>

// Which paths count. Under every rule, a closing edge has to match the most recent unclosed
// opening.
// - balanced: every opening is closed.
// - unfinished: a path may end inside sections that it has entered.
// - partial: a path may also begin inside sections, and leave them by any closing edge while it has
//   nothing open, since nothing says who had entered them.
pub table Rule | may_end_inside: Bool | may_begin_inside: Bool {
  balanced     | false                | false
  unfinished   | true                 | false
  partial      | true                 | true
}
