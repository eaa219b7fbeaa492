// Puts the other proofs together, to say what a query finds in terms of the user's own graph.

part of matched

spec fn Tables.edge_list(self) -> [Edge<Node, Tag>] { @names.all_named(@network.edges) }

// The query is the numbered form of this question.
spec fn Tables.asks(
  self,
  query: Query,
  starts: [Node],
  direction: Direction,
  rule: Rule,
  jumps: Jumps,
) -> Bool {
  query.direction == direction
    and query.rule == rule
    and query.jumps == jumps
    and query.starts.size == starts.size
    and every at, start in query.starts {
      start < @names.nodes.size and @names.nodes.key_at(start) == starts[at]
    }
}

// The path joins one of the query's starts to the node, in the query's direction.
spec fn Tables.explains(self, query: Query, path: [Edge<Node, Tag>], node: Node) -> Bool {
  any start in query.starts {
    start < @names.nodes.size and @joins(query, path, @names.nodes.key_at(start), node)
  }
}

spec fn Tables.joins(self, query: Query, path: [Edge<Node, Tag>], start: Node, node: Node) -> Bool {
  if query.direction is :forward {
    is_allowed_path(@edge_list(), path, start, node, query.rule, query.jumps)
  } else {
    is_allowed_path(@edge_list(), path, node, start, query.rule, query.jumps)
  }
}

spec fn Tables.asks_about(self, query: Query, node: Node) -> Bool {
  query.goal is none or query.goal == @names.nodes.position(node)
}

spec fn Tables.should_find(self, query: Query, node: Node) -> Bool {
  any path: Path<Node, Tag> { @explains(query, path.edges, node) }
}

spec fn Tables.has_found(self, found: Found, node: Node) -> Bool {
  @names.nodes.position(node) is some(number) and found.arrivals.has(number)
}

spec fn Tables.distance(self, found: Found, node: Node) -> Length? {
  found.distance(try @names.nodes.position(node))
}

proof fn Tables.route_explains(self, query: Query, links: [Link], start: Size, node: Size) {
  require start < @names.nodes.size, node < @names.nodes.size, query.starts.has(start)
  require query.connects(@network, links, start, node)
  claim @explains(query, @names.all_named(route_edges(@network, links)), @names.nodes.key_at(node))
  claim @should_find(query, @names.nodes.key_at(node))
  claim @names.covers_all(route_edges(@network, links))

  from = if query.direction is :forward { start } else { node }
  to = if query.direction is :forward { node } else { start }
  route_is_path(@network, links, from, to, query.rule)
  @names.paths_alike(@network.edges, route_edges(@network, links), from, to, query.rule)

  // Without these steps, the proof takes a long search.
  path = @names.all_named(route_edges(@network, links))
  prove @joins(query, path, @names.nodes.key_at(start), @names.nodes.key_at(node))
}

proof fn Tables.path_is_found(
  self,
  found: Found,
  path: [Edge<Node, Tag>],
  start: Size,
  node: Node,
) {
  require found.is_about(@network), found.is_complete(@network), found.query.starts.has(start)
  require start < @names.nodes.size, @joins(found.query, path, @names.nodes.key_at(start), node)
  claim if @distance(found, node) is some(distance) {
    distance <= path.size
  } else {
    not @asks_about(found.query, node)
  }

  direction = found.query.direction
  rule = found.query.rule
  named_start = @names.nodes.key_at(start)
  @names.paths_stay_inside(
    @network.edges,
    path,
    if direction is :forward { named_start } else { node },
    rule is :partial,
  )
  if @names.nodes.position(node) is some(number) {
    from = if direction is :forward { start } else { number }
    to = if direction is :forward { number } else { start }
    numbered = @names.all_numbered(@network.edges, path)
    @names.paths_alike(@network.edges, numbered, from, to, rule)
    path_has_route(@network, numbered, from, to, rule)
    found.has_route_end(@network, route_for(@network, numbered), start, number)
  }
}

proof fn Tables.finds_what_is_connected(self, found: Found, node: Node) {
  require found.is_about(@network), found.is_complete(@network)
  require @asks_about(found.query, node)
  claim @has_found(found, node) == @should_find(found.query, node)

  if @names.nodes.position(node) is some(number) and found.route(@network, number) is some(route) {
    @route_explains(found.query, route.links, route.start, number)
  }

  if not @has_found(found, node) {
    prove every path: Path<Node, Tag> {
      every start in found.query.starts {
        not @joins(found.query, path.edges, @names.nodes.key_at(start), node)
      }
    } by {
      @path_is_found(found, path.edges, start, node)
    }
  }
}

proof fn Tables.finds_the_shortest(self, found: Found, node: Node) {
  require found.is_about(@network), found.is_complete(@network)
  claim if @distance(found, node) is some(distance) {
    every path: Path<Node, Tag> {
      not @explains(found.query, path.edges, node) or distance <= path.edges.size
    }
  }

  if @distance(found, node) is some(distance) {
    prove every path: Path<Node, Tag> {
      every start in found.query.starts {
        not @joins(found.query, path.edges, @names.nodes.key_at(start), node)
          or distance <= path.edges.size
      }
    } by {
      @path_is_found(found, path.edges, start, node)
    }
  }
}
