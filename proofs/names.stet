// Shows that a path is the same thing whether it's written with names or with numbers.

part of names

// Each of the edge's numbers has a name.
pub spec fn Names.covers_all(self, edges: [NumberedEdge]) -> Bool {
  every edge in edges { @covers(edge) }
}

// This repeats `Names.named` on purpose, since it's what that is checked against.
pub spec fn Names.with_names(self, edge: NumberedEdge) -> Edge<Node, Tag> {
  require @covers(edge)

  kind: Kind<Tag> = match edge.kind {
    :plain => :plain
    :open(tag) => :open(@tags.key_at(tag))
    :close(tag) => :close(@tags.key_at(tag))
    :jump => :jump
  }

  Edge { from: @nodes.key_at(edge.from), to: @nodes.key_at(edge.to), kind }
}

pub spec fn Names.all_named(self, edges: [NumberedEdge]) -> [Edge<Node, Tag>] {
  claim if @covers_all(edges) {
    result.size == edges.size and every at, edge in edges { result[at] == @with_names(edge) }
  }

  last = edges.last() else return []
  if @covers(last) { @all_named(edges[..edges.size - 1]) + [@with_names(last)] } else { [] }
}

spec fn keeps_numbers<Name: Key + Copy + Owned>(before: Set<Name>, after: Set<Name>) -> Bool {
  before.size <= after.size and every at in 0..before.size { after.key_at(at) == before.key_at(at) }
}

pub spec fn Names.extends(self, before: Names<Node, Tag>) -> Bool {
  keeps_numbers(before.nodes, @nodes) and keeps_numbers(before.tags, @tags)
}

// The named position is the numbered one.
spec fn Names.are_alike(self, numbered: NumberedPosition?, named: Position<Node, Tag>?) -> Bool {
  at = numbered else return named is none
  named is some(other)
    and at.node < @nodes.size
    and @nodes.key_at(at.node) == other.node
    and at.has_jumped == other.has_jumped
    and at.unclosed.size == other.unclosed.size
    and every depth, tag in at.unclosed {
      tag < @tags.size and @tags.key_at(tag) == other.unclosed[depth]
    }
}

proof fn Names.steps_alike(
  self,
  numbered: NumberedPosition,
  named: Position<Node, Tag>,
  edge: NumberedEdge,
  may_begin_inside: Bool,
) {
  require @covers(edge), @are_alike(numbered, named)
  claim @are_alike(
    after_edge(numbered, edge, may_begin_inside),
    after_edge(named, @with_names(edge), may_begin_inside),
  )
}

proof fn Names.walks_alike(self, from: Size, path: [NumberedEdge], may_begin_inside: Bool) {
  require @covers_all(path), from < @nodes.size
  claim @are_alike(
    after_path(NumberedPosition { node: from }, path, may_begin_inside),
    after_path(
      Position<Node, Tag> { node: @nodes.key_at(from) },
      @all_named(path),
      may_begin_inside,
    ),
  )

  if path.last() is some(edge) {
    before = path[..path.size - 1]
    @walks_alike(from, before, may_begin_inside)
    if after_path(NumberedPosition { node: from }, before, may_begin_inside) is some(numbered)
        and after_path(
          Position<Node, Tag> { node: @nodes.key_at(from) },
          @all_named(before),
          may_begin_inside,
        ) is some(named) {
      @steps_alike(numbered, named, edge, may_begin_inside)
    }
  }
}

proof fn Names.jumps_alike(self, path: [NumberedEdge]) {
  require @covers_all(path)
  claim jump_count(path) == jump_count(@all_named(path))

  if path.size > 0 { @jumps_alike(path[..path.size - 1]) }
}

pub proof fn Names.paths_alike(
  self,
  graph: [NumberedEdge],
  path: [NumberedEdge],
  from: Size,
  to: Size,
  rule: Rule,
) {
  require @covers_all(graph), every edge in path { graph.has(edge) }
  require from < @nodes.size, to < @nodes.size
  claim is_path(graph, path, from, to, rule)
    == is_path(@all_named(graph), @all_named(path), @nodes.key_at(from), @nodes.key_at(to), rule)
  claim jump_count(path) == jump_count(@all_named(path))

  @walks_alike(from, path, rule is :partial)
  @jumps_alike(path)
}

// Finds each of a path's edges among the graph's numbered ones.
pub spec fn Names.all_numbered(
  self,
  graph: [NumberedEdge],
  path: [Edge<Node, Tag>],
) -> [NumberedEdge] {
  claim every edge in result { graph.has(edge) }
  claim if @covers_all(graph) and every edge in path { @all_named(graph).has(edge) } {
    @all_named(result) == path
  }

  last = path.last() else return []
  at = @all_named(graph).find(last) else return []
  edge = graph.get(at) else return []
  @all_numbered(graph, path[..path.size - 1]) + [edge]
}

// No path joins a node that has a number to one that hasn't.
pub proof fn Names.paths_stay_inside(
  self,
  graph: [NumberedEdge],
  path: [Edge<Node, Tag>],
  from: Node,
  may_begin_inside: Bool,
) {
  require @covers_all(graph), every edge in path { @all_named(graph).has(edge) }
  claim if after_path(Position<Node, Tag> { node: from }, path, may_begin_inside) is some(end) {
    @nodes.has(from) == @nodes.has(end.node)
  }

  if path.size > 0 {
    @paths_stay_inside(graph, path[..path.size - 1], from, may_begin_inside)
  }
}
