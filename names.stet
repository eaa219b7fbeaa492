// Translates between the user's nodes and tags and the numbers that stand for them.

part proofs/names

import ./paths {
  Edge, Kind, NumberedEdge, NumberedPosition, Position, Rule, after_edge, after_path, is_path,
  jump_count,
}

// A node's or a tag's number is its position in its set.
pub type Names<Node: Key + Copy + Owned, Tag: Key + Copy + Owned> {
  pub readonly nodes: Set<Node>,
  pub readonly tags: Set<Tag>,
}

pub fn Names.new() -> Names<Node, Tag> {
  claim result.nodes.size == 0

  Names { nodes: Set(), tags: Set() }
}

pub fn Names.add_node(edit self, node: Node) {
  claim @extends(old self)
  claim every other: Node {
    @nodes.has(other) == ((old @nodes).has(other) or other == node)
  }

  _ = number_of(edit @nodes, node)
}

// Numbers an edge, and adds any of its names that are new.
pub fn Names.add_edge(edit self, edge: Edge<Node, Tag>) -> NumberedEdge {
  claim @extends(old self) and @covers(result) and @with_names(result) == edge
  claim every other: Node {
    @nodes.has(other) == ((old @nodes).has(other) or other == edge.from or other == edge.to)
  }

  from = number_of(edit @nodes, edge.from)
  to = number_of(edit @nodes, edge.to)
  kind: Kind<Size> = match edge.kind {
    :plain => :plain
    :open(tag) => :open(number_of(edit @tags, tag))
    :close(tag) => :close(number_of(edit @tags, tag))
    :jump => :jump
  }

  Edge { from, to, kind }
}

// Returns a name's position, after adding it if it's new.
fn number_of<Name: Key + Copy + Owned>(edit names: Set<Name>, name: Name) -> Size {
  claim result < names.size and names.key_at(result) == name and keeps_numbers(old names, names)
  claim every other: Name {
    names.has(other) == ((old names).has(other) or other == name)
  }

  if names.position(name) is some(number) { return number }
  names.add(name)
  names.size - 1
}

// Whether the edge's numbers all stand for names.
pub fn Names.covers(self, edge: NumberedEdge) -> Bool {
  edge.from < @nodes.size and edge.to < @nodes.size and match edge.kind {
    :plain | :jump => true
    :open(tag) | :close(tag) => tag < @tags.size
  }
}

pub fn Names.named(self, edge: NumberedEdge) -> Edge<Node, Tag> {
  // This can't be a `proved require`, since it calls a Set's `size`, as the code does. An importer
  // that says `must terminate` or `must not panic` would then be refused.
  require @covers(edge)
  claim result == @with_names(edge)

  kind: Kind<Tag> = match edge.kind {
    :plain => :plain
    :open(tag) => :open(@tags.key_at(tag))
    :close(tag) => :close(@tags.key_at(tag))
    :jump => :jump
  }

  Edge { from: @nodes.key_at(edge.from), to: @nodes.key_at(edge.to), kind }
}
