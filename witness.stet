// The paths that queries give as evidence.

part of matched

// A path. Its edges are worked out on demand, since even a shortest path can be exponentially
// longer than its graph is large.
pub type Witness<Node: Key + Copy + Owned, Tag: Key + Copy + Owned> {
  // The number of edges, or none if that's 2^63 - 1 or more.
  pub readonly length: Int?,
  tables: Frozen<Tables<Node, Tag>>,
  links: List<Link>,
}
  claim if @length is some(count) {
    count == @edge_list().size and count < Int.max_value()
  } else {
    @edge_list().size >= Int.max_value()
  }
  claim every link in @links { @tables.network.links.has(link) }
  claim @tables.names.covers_all(route_edges(@tables.network, @links))

// Returns a shortest path between the query's starts and the node, if the query found the node.
fn Answer.witness(self, node: Size) -> Witness<Node, Tag>? {
  require node < @tables.names.nodes.size
  claim (result is not none) == @found.arrivals.has(node)
  claim if result is some(witness) {
    @tables.explains(@found.query, witness.edge_list(), @tables.names.nodes.key_at(node))
  }

  claim if result is some(witness) {
    @found.distance(node) is some(distance) and distance == capped(witness.edge_list().size)
  }

  claim if result is some(witness) {
    every path: Path<Node, Tag> {
      if @tables.explains(@found.query, path.edges, @tables.names.nodes.key_at(node)) {
        witness.is_no_longer_than(path.edges)
      }
    }
  }

  route = try @found.route(@tables.network, node)
  proof @tables.route_explains(@found.query, route.links, route.start, node)
  proof @tables.finds_the_shortest(@found, @tables.names.nodes.key_at(node))
  proof route_is_measured(@tables.network, route.links)
  length = if route.length == too_long { none } else { route.length }
  Witness { length, tables: @tables, links: route.links }
}

// Lists the edges in order. If the graph isn't your own, look at `length` first, or use `iter`.
pub fn Witness.edges(self) -> List<Edge<Node, Tag>> {
  claim result == @edge_list()

  @iter().list()
}

// Gives the edges one at a time, in memory that's bounded by the size of the summaries.
pub fn Witness.iter(self) -> Edges<Node, Tag> {
  claim result.remaining() == @edge_list()

  Edges { tables: @tables, unfolding: Unfolding(proof_only(@tables.network), @links) }
}

pub type Edges<Node: Key + Copy + Owned, Tag: Key + Copy + Owned> {
  tables: Frozen<Tables<Node, Tag>>,
  unfolding: Unfolding,
}
  claim @unfolding.fits(@tables.network)
    and @tables.names.covers_all(@unfolding.remaining(@tables.network))

pub Edges<Node, Tag> is Iterator {
  fn next(edit self) -> Edge<Node, Tag>? {
    claim if result is some(edge) {
      (old self).remaining() == [edge] + @remaining()
    } else {
      (old self).remaining().size == 0 and @remaining().size == 0
    }

    @tables.names.named(try @unfolding.next(@tables.network))
  }
}

// All of the path's edges, however many there are.
pub spec fn Witness.edge_list(self) -> [Edge<Node, Tag>] {
  @tables.names.all_named(route_edges(@tables.network, @links))
}

// Lengths of 2^63 - 1 edges or more all count as equal.
pub spec fn Witness.is_no_longer_than(self, path: [Edge<Node, Tag>]) -> Bool {
  @edge_list().size <= path.size or path.size >= Int.max_value()
}

// No path between the two nodes that the query allows is shorter than the witness.
pub spec fn Witness.is_shortest(
  self,
  graph: [Edge<Node, Tag>],
  from: Node,
  to: Node,
  rule: Rule,
  jumps: Jumps,
) -> Bool {
  every path: Path<Node, Tag> {
    if is_allowed_path(graph, path.edges, from, to, rule, jumps) { @is_no_longer_than(path.edges) }
  }
}

pub spec fn Edges.remaining(self) -> [Edge<Node, Tag>] {
  @tables.names.all_named(@unfolding.remaining(@tables.network))
}

// The package doesn't use the last two definitions. They're here for importers' claims, so they
// have to keep their meanings. To leave jumps out, give them a graph from `Summaries.edges_for`.

// No path between the two nodes is shorter than the witness.
pub spec fn Witness.is_unbeaten(
  self,
  graph: [Edge<Node, Tag>],
  from: Node,
  to: Node,
  rule: Rule,
) -> Bool {
  @is_shortest(graph, from, to, rule, :followed)
}

// The same, among the paths that keep to the jump limit, if there is one.
pub spec fn Witness.is_unbeaten_within(
  self,
  graph: [Edge<Node, Tag>],
  from: Node,
  to: Node,
  rule: Rule,
  jumps: Jumps,
) -> Bool {
  if jumps is :at_most(_) {
    @is_shortest(graph, from, to, rule, jumps)
  } else {
    @is_unbeaten(graph, from, to, rule)
  }
}
