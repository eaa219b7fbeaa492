// Reachability in graphs whose opening and closing edges have to pair up like brackets, so that a
// path that enters a shared section from one caller never returns to another.
//
// Build a Graph, call `summarize` once, and ask the Summaries as many questions as you like.

pub module

part witness, proofs/answers

must terminate

import ./names { Names }
import ./network { Direction, Link, Network }
import ./paths { NumberedEdge, Path, is_allowed_path, is_connected, jump_count }
import ./proofs/routes { path_has_route, route_edges, route_for, route_is_measured, route_is_path }
import ./query { Found, Query }
import ./search { Length, capped, too_long }
import ./unfolding { Unfolding }

pub type Kind<Tag> = paths.Kind<Tag>
pub type Edge<Node, Tag> = paths.Edge<Node, Tag>
pub type Rule = paths.Rule
pub type Jumps = paths.Jumps
pub type JumpLimit = paths.JumpLimit

// A query named a node that the graph doesn't have. Answering "unreachable" would hide a misspelled
// name. `position` is the node's place among those that the call was given, counting from 0. It
// doesn't hold the node itself, so that one function can query graphs of different types.
pub data UnknownNode { position: Size }

pub UnknownNode is Shown {
  fn text(self) -> LogLine {
    "the query's node at position {@position} isn't in the graph"
  }
}

// A directed graph. Nodes and tags can be of any type that can be a Map's key.
pub type Graph<Node: Key + Copy + Owned, Tag: Key + Copy + Owned> {
  names: Names<Node, Tag>,
  edges: List<NumberedEdge>,
}
  claim @names.covers_all(@edges)

pub fn Graph.new() -> Graph<Node, Tag> {
  claim result.edge_list().size == 0 and result.node_set().size == 0

  Graph { names: Names(), edges: [] }
}

// Adding an edge adds its ends too, so only a node that has no edges needs this.
pub fn Graph.add_node(edit self, node: Node) {
  claim @edge_list() == (old self).edge_list()
  claim every other: Node {
    @node_set().has(other) == ((old self).node_set().has(other) or other == node)
  }

  @names.add_node(node)
}

pub fn Graph.add_plain(edit self, from: Node, to: Node) {
  claim @has_added(old self, Edge { from, to, kind: :plain })

  @add(Edge { from, to, kind: :plain })
}

// Adds an edge that enters a section. The tag says who is entering, as a call site does.
pub fn Graph.add_open(edit self, from: Node, to: Node, tag: Tag) {
  claim @has_added(old self, Edge { from, to, kind: :open(tag) })

  @add(Edge { from, to, kind: :open(tag) })
}

// Adds an edge that leaves a section, for paths whose most recent unclosed opening has this tag.
pub fn Graph.add_close(edit self, from: Node, to: Node, tag: Tag) {
  claim @has_added(old self, Edge { from, to, kind: :close(tag) })

  @add(Edge { from, to, kind: :close(tag) })
}

// Adds an edge into or out of shared state, such as a global. A path that takes it abandons its
// unclosed openings, and may then leave the section that it lands in by any closing edge.
pub fn Graph.add_jump(edit self, from: Node, to: Node) {
  claim @has_added(old self, Edge { from, to, kind: :jump })

  @add(Edge { from, to, kind: :jump })
}

pub fn Graph.add(edit self, edge: Edge<Node, Tag>) {
  claim @has_added(old self, edge)

  @edges.push(@names.add_edge(edge))
}

// Does the work that all queries share. The result describes the graph as it is now, so summarize
// again after adding to it.
pub fn Graph.summarize(take self) -> Summaries<Node, Tag> {
  claim result.edge_list() == (old self).edge_list() and result.node_set() == (old self).node_set()

  network = Network(@names.nodes.size, @edges)
  Summaries { tables: Frozen.of(Tables { names: @names, network }) }
}

// A graph that's ready for queries. It never changes, and is cheap to copy.
pub type Summaries<Node: Key + Copy + Owned, Tag: Key + Copy + Owned> {
  tables: Frozen<Tables<Node, Tag>>,
}

type Tables<Node: Key + Copy + Owned, Tag: Key + Copy + Owned> {
  names: Names<Node, Tag>,
  network: Network,
}
  claim @network.node_count == @names.nodes.size and @names.covers_all(@network.edges)
  claim @network.is_sound() and @network.is_complete() and @network.is_finished

fn Tables.number(self, node: Node, position: Size) -> Size {
  @names.nodes.position(node) else fail UnknownNode { position }
}

// Says whether a path leads from one node to the other. Every node reaches itself.
pub fn Summaries.reaches(
  self,
  from: Node,
  to: Node,
  rule: Rule = :balanced,
  jumps: Jumps = :followed,
) -> Bool fails UnknownNode {
  claim succeeds == @has_nodes([from, to])
  claim if fails UnknownNode { position } { @is_first_unknown([from, to], position) }
  claim if succeeds { result == is_connected(@edge_list(), from, to, rule, jumps) }

  @path(from, to, rule, jumps) is not none
}

// Returns a shortest path from one node to the other, if there is one.
pub fn Summaries.path(
  self,
  from: Node,
  to: Node,
  rule: Rule = :balanced,
  jumps: Jumps = :followed,
) -> Witness<Node, Tag>? fails UnknownNode {
  claim succeeds == @has_nodes([from, to])
  claim if fails UnknownNode { position } { @is_first_unknown([from, to], position) }
  claim if succeeds {
    (result is not none) == is_connected(@edge_list(), from, to, rule, jumps)
  }

  claim if succeeds and result is some(witness) {
    is_allowed_path(@edge_list(), witness.edge_list(), from, to, rule, jumps)
      and witness.is_shortest(@edge_list(), from, to, rule, jumps)
  }

  start = @tables.number(from, 0)
  goal = @tables.number(to, 1)
  found = Query { starts: [start], direction: :forward, rule, jumps, goal }.run(@tables.network)
  proof @tables.finds_what_is_connected(found, to)
  Answer { tables: @tables, found }.witness(goal)
}

// Returns everything that any of the given nodes affects, including themselves.
pub fn Summaries.forward_slice(
  self,
  from: [Node],
  rule: Rule = :balanced,
  jumps: Jumps = :followed,
) -> Slice<Node, Tag> fails UnknownNode {
  claim succeeds == @has_nodes(from)
  claim if fails UnknownNode { position } { @is_first_unknown(from, position) }
  claim if succeeds {
    every node: Node {
      result.has(node) == any start in from { is_connected(@edge_list(), start, node, rule, jumps) }
    }
  }

  claim if succeeds {
    every node: Node {
      if result.witness(node) is some(witness) {
        any start in from {
          is_allowed_path(@edge_list(), witness.edge_list(), start, node, rule, jumps)
        }
      }
    }
  }

  claim if succeeds {
    every node: Node {
      if result.witness(node) is some(witness) {
        every start in from { witness.is_shortest(@edge_list(), start, node, rule, jumps) }
      }
    }
  }

  @slice(from, :forward, rule, jumps)
}

// Returns everything that any of the given nodes depends on, including themselves.
pub fn Summaries.backward_slice(
  self,
  to: [Node],
  rule: Rule = :balanced,
  jumps: Jumps = :followed,
) -> Slice<Node, Tag> fails UnknownNode {
  claim succeeds == @has_nodes(to)
  claim if fails UnknownNode { position } { @is_first_unknown(to, position) }
  claim if succeeds {
    every node: Node {
      result.has(node) == any end in to { is_connected(@edge_list(), node, end, rule, jumps) }
    }
  }

  claim if succeeds {
    every node: Node {
      if result.witness(node) is some(witness) {
        any end in to {
          is_allowed_path(@edge_list(), witness.edge_list(), node, end, rule, jumps)
        }
      }
    }
  }

  claim if succeeds {
    every node: Node {
      if result.witness(node) is some(witness) {
        every end in to { witness.is_shortest(@edge_list(), node, end, rule, jumps) }
      }
    }
  }

  @slice(to, :backward, rule, jumps)
}

fn Summaries.slice(
  self,
  nodes: [Node],
  direction: Direction,
  rule: Rule,
  jumps: Jumps,
) -> Slice<Node, Tag> {
  claim succeeds == @has_nodes(nodes)
  claim if fails UnknownNode { position } { @is_first_unknown(nodes, position) }
  claim if succeeds {
    identical(result.answer.tables, @tables)
      and @tables.asks(result.answer.found.query, nodes, direction, rule, jumps)
  }

  starts = List.filled_by(nodes.size, at => @tables.number(nodes[at], at))
  found = Query { starts, direction, rule, jumps }.run(@tables.network)
  Slice { answer: Answer { tables: @tables, found } }
}

// What a query found, and the tables that it searched. If `witness` had this type's claim as a
// `proved require`, an importer that never calls it couldn't rely on the claims of `reaches`.
type Answer<Node: Key + Copy + Owned, Tag: Key + Copy + Owned> {
  tables: Frozen<Tables<Node, Tag>>,
  found: Found,
}
  claim @found.is_about(@tables.network) and @found.is_complete(@tables.network)

// The nodes that a query found.
pub type Slice<Node: Key + Copy + Owned, Tag: Key + Copy + Owned> { answer: Answer<Node, Tag> }
  claim @answer.found.query.goal is none

pub fn Slice.has(self, node: Node) -> Bool {
  claim result == @answer.tables.should_find(@answer.found.query, node)

  proof @answer.tables.finds_what_is_connected(@answer.found, node)
  @answer.tables.names.nodes.position(node) is some(number) and @answer.found.arrivals.has(number)
}

// Lists each of the slice's nodes once, nearest first.
pub fn Slice.nodes(self) -> List<Node> {
  claim every node: Node { result.has(node) == @has(node) }
  claim result.all_distinct(node => node)
  claim every later in 0..result.size {
    every earlier in 0..later {
      @witness(result[earlier]) is some(near)
        and @witness(result[later]) is some(far)
        and near.is_no_longer_than(far.edge_list())
    }
  }

  @answer.found.arrivals.map((number, _) => copy @answer.tables.names.nodes.key_at(number))
}

// Returns a shortest path that shows why a node is in the slice, or none if it isn't. It follows
// the edges' own direction, so it ends at the node in a forward slice, and begins there in a
// backward one.
pub fn Slice.witness(self, node: Node) -> Witness<Node, Tag>? {
  claim (result is not none) == @has(node)
  claim if result is some(witness) {
    @answer.tables.explains(@answer.found.query, witness.edge_list(), node)
  }

  claim if result is some(witness) {
    @answer.tables.distance(@answer.found, node) is some(distance)
      and distance == capped(witness.edge_list().size)
  }

  claim if result is some(witness) {
    every path: Path<Node, Tag> {
      if @answer.tables.explains(@answer.found.query, path.edges, node) {
        witness.is_no_longer_than(path.edges)
      }
    }
  }

  @answer.witness(try @answer.tables.names.nodes.position(node))
}

// The claims above are written in terms of these definitions, and of those in paths.stet. None of
// them is compiled.

// The edges, as they were added.
pub spec fn Graph.edge_list(self) -> [Edge<Node, Tag>] { @names.all_named(@edges) }

pub spec fn Graph.node_set(self) -> Set<Node> { @names.nodes }

pub spec fn Graph.has_added(self, before: Graph<Node, Tag>, edge: Edge<Node, Tag>) -> Bool {
  @edge_list() == before.edge_list() + [edge] and every node: Node {
    @node_set().has(node) == (before.node_set().has(node) or node == edge.from or node == edge.to)
  }
}

pub spec fn Summaries.edge_list(self) -> [Edge<Node, Tag>] { @tables.edge_list() }

// All of the edges, or all but the jumps. This is for importers' claims, which can pass it to
// `Witness.is_unbeaten` and `is_unbeaten_within`.
pub spec fn Summaries.edges_for(self, jumps: Jumps) -> [Edge<Node, Tag>] {
  // Without this, an importer's claim that a slice's witness is unbeaten among these is refused.
  claim every path: Path<Node, Tag> {
    if every edge in path.edges { result.has(edge) } {
      (every edge in path.edges { @edge_list().has(edge) })
        and (jumps is not :left_out or jump_count(path.edges) == 0)
    }
  }

  if jumps is :left_out {
    @edge_list().filter(edge => edge.kind is not :jump)
  } else {
    @edge_list()
  }
}

pub spec fn Summaries.node_set(self) -> Set<Node> { @tables.names.nodes }

pub spec fn Summaries.has_nodes(self, nodes: [Node]) -> Bool {
  every node in nodes { @node_set().has(node) }
}

pub spec fn Summaries.is_first_unknown(self, nodes: [Node], position: Int) -> Bool {
  0 <= position < nodes.size
    and @has_nodes(nodes[..position])
    and not @node_set().has(nodes[position])
}
