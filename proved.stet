// The package's claims rest on `is_path`, which walks a path with a stack. These laws say what that
// means in other words, so that a slip in the definition wouldn't go unnoticed.

// This covers the whole package. In matched.stet, it would make every importer prove it again for
// their own types, and refuse their release if that search failed.
must not panic

import ./matched { Graph, JumpLimit, Summaries, Witness }
import ./paths {
  NumberedEdge, NumberedPosition, Path, Rule, after_path, has_jump, is_allowed_path, is_path,
  jumps_are_remembered, walks_inside, walks_join,
}

// The edges are the graph's, and are joined end to end. Their kinds don't matter.
pub spec fn is_ordinary_path(
  graph: [NumberedEdge],
  path: [NumberedEdge],
  from: Size,
  to: Size,
) -> Bool {
  (every edge in path { graph.has(edge) }) and is_joined(path, from, to)
}

spec fn is_joined(path: [NumberedEdge], from: Size, to: Size) -> Bool {
  if path.size == 0 { return from == to }
  path[0].from == from
    and path[path.size - 1].to == to
    and every at in 1..path.size { path[at - 1].to == path[at].from }
}

// Every path is an ordinary one, and with only plain edges every ordinary one is a path.
pub proof fn plain_paths_are_ordinary(
  graph: [NumberedEdge],
  path: [NumberedEdge],
  from: Size,
  to: Size,
  rule: Rule,
) {
  claim if is_path(graph, path, from, to, rule) { is_ordinary_path(graph, path, from, to) }
  claim if every edge in graph { edge.kind is :plain } {
    is_path(graph, path, from, to, rule) == is_ordinary_path(graph, path, from, to)
  }

  walks_are_joined(path, from, to, rule is :partial)
}

proof fn walks_are_joined(path: [NumberedEdge], from: Size, to: Size, may_begin_inside: Bool) {
  spec end = after_path(NumberedPosition { node: from }, path, may_begin_inside)
  claim if end is some(at) and at.node == to { is_joined(path, from, to) }
  claim if is_joined(path, from, to) and every edge in path { edge.kind is :plain } {
    end == some(NumberedPosition { node: to })
  }

  if path.last() is some(edge) {
    walks_are_joined(path[..path.size - 1], from, edge.from, may_begin_inside)
  }
}

// How many more openings than closings there are.
pub spec fn depth(path: [NumberedEdge]) -> Int {
  path.count(edge => edge.kind is :open(_)) - path.count(edge => edge.kind is :close(_))
}

// Counting brackets, and ignoring their tags, the section that opens at `entry` is still open at
// `exit`. A jump in between would have abandoned it.
pub spec fn stays_inside(path: [NumberedEdge], entry: Int, exit: Int) -> Bool {
  0 <= entry < exit <= path.size
    and (every at in entry + 1..exit { path[at].kind is not :jump })
    and every at in entry + 1..=exit { depth(path[..at]) >= depth(path[..entry + 1]) }
}

// Counting brackets, each closing edge before the first jump comes while some opening is still
// unclosed.
pub spec fn closes_only_what_is_open(path: [NumberedEdge]) -> Bool {
  every at, edge in path {
    edge.kind is not :close(_) or depth(path[..at]) > 0 or has_jump(path[..at])
  }
}

// Counting brackets, each opening is closed or abandoned by the end.
pub spec fn ends_outside(path: [NumberedEdge]) -> Bool {
  every entry, edge in path {
    edge.kind is not :open(_) or not stays_inside(path, entry, path.size)
  }
}

// Until it jumps, only a partial path leaves a section that it didn't enter. A balanced one ends
// with nothing open.
pub proof fn brackets_add_up(
  graph: [NumberedEdge],
  path: [NumberedEdge],
  from: Size,
  to: Size,
  rule: Rule,
) {
  require is_path(graph, path, from, to, rule)
  claim if rule is :balanced | :unfinished { closes_only_what_is_open(path) }
  claim if rule is :balanced { ends_outside(path) and (has_jump(path) or depth(path) == 0) }

  depth_is_unclosed(path, from)
  if rule is :balanced {
    prove every entry in 0..path.size {
      path[entry].kind is not :open(_) or not stays_inside(path, entry, path.size)
    } by {
      if path[entry].kind is :open(tag) and stays_inside(path, entry, path.size) {
        tag_stays_open(path, from, false, entry, path.size, tag)
      }
    }
  }
}

proof fn depth_is_unclosed(path: [NumberedEdge], from: Size) {
  claim if after_path(NumberedPosition { node: from }, path, false) is some(end) {
    end.has_jumped == has_jump(path)
      and (end.has_jumped or end.unclosed.size == depth(path))
      and closes_only_what_is_open(path)
  }

  if path.size > 0 { depth_is_unclosed(path[..path.size - 1], from) }
}

// Counting brackets, the edge at `exit` is where the section that opens at `entry` could end.
pub spec fn is_pair(path: [NumberedEdge], entry: Int, exit: Int) -> Bool {
  exit < path.size
    and stays_inside(path, entry, exit)
    and depth(path[..exit]) == depth(path[..entry + 1])
}

pub spec fn tags_agree(opening: NumberedEdge, closing: NumberedEdge) -> Bool {
  if opening.kind is :open(opened) and closing.kind is :close(closed) {
    opened == closed
  } else {
    true
  }
}

// Under every rule, the edge that ends a section has the tag of the edge that began it, whatever
// jumps the graph has, or the path takes before or after that section.
pub proof fn no_wrong_door(
  graph: [NumberedEdge],
  path: [NumberedEdge],
  from: Size,
  to: Size,
  rule: Rule,
  entry: Int,
  exit: Int,
) {
  require is_path(graph, path, from, to, rule), is_pair(path, entry, exit)
  claim tags_agree(path[entry], path[exit])

  beginnings_are_walked(path, from, rule is :partial, exit + 1)
  if path[entry].kind is :open(tag) {
    tag_stays_open(path, from, rule is :partial, entry, exit, tag)
  }
}

proof fn beginnings_are_walked(
  path: [NumberedEdge],
  from: Size,
  may_begin_inside: Bool,
  size: Int,
) {
  require 0 <= size <= path.size,
    after_path(NumberedPosition { node: from }, path, may_begin_inside) is not none
  claim after_path(NumberedPosition { node: from }, path[..size], may_begin_inside) is not none

  if size < path.size {
    beginnings_are_walked(path[..path.size - 1], from, may_begin_inside, size)
  }
}

proof fn tag_stays_open(
  path: [NumberedEdge],
  from: Size,
  may_begin_inside: Bool,
  entry: Int,
  exit: Int,
  tag: Size,
) {
  require stays_inside(path, entry, exit), path[entry].kind == :open(tag)
  decreases exit
  claim if after_path(NumberedPosition { node: from }, path[..exit], may_begin_inside) is some(at) {
    at.unclosed.get(at.unclosed.size - 1 - (depth(path[..exit]) - depth(path[..entry + 1]))) == tag
  }

  if exit > entry + 1 {
    tag_stays_open(path, from, may_begin_inside, entry, exit - 1, tag)
  }
}

// The laws above are all that's asked of a path. Whatever keeps them is allowed.
pub proof fn well_matched_paths_are_allowed(
  graph: [NumberedEdge],
  path: [NumberedEdge],
  from: Size,
  to: Size,
  rule: Rule,
) {
  require is_ordinary_path(graph, path, from, to), pairs_agree(path)
  require rule is :partial or closes_only_what_is_open(path)
  require rule is not :balanced or ends_outside(path) or (not has_jump(path) and depth(path) == 0)
  claim is_path(graph, path, from, to, rule)

  well_matched_is_walked(path, from, to, rule is :partial, path.size)
  open_tag_has_entry(path, from, rule is :partial, path.size, 0)
  depth_is_unclosed(path, from)
}

pub spec fn pairs_agree(path: [NumberedEdge]) -> Bool {
  every exit in 0..path.size {
    every entry in 0..exit {
      not is_pair(path, entry, exit) or tags_agree(path[entry], path[exit])
    }
  }
}

proof fn well_matched_is_walked(
  path: [NumberedEdge],
  from: Size,
  to: Size,
  may_begin_inside: Bool,
  size: Int,
) {
  require 0 <= size <= path.size, is_joined(path, from, to), pairs_agree(path)
  require may_begin_inside or closes_only_what_is_open(path)
  decreases size
  claim after_path(NumberedPosition { node: from }, path[..size], may_begin_inside) is some(at)
    and at.node == if size == 0 { from } else { path[size - 1].to }

  if size > 0 {
    well_matched_is_walked(path, from, to, may_begin_inside, size - 1)
    depth_is_unclosed(path[..size - 1], from)
    open_tag_has_entry(path, from, may_begin_inside, size - 1, 0)
  }
}

// The tag that's `below` places under the top of the walker's stack came from an opening edge whose
// section is still open.
proof fn open_tag_has_entry(
  path: [NumberedEdge],
  from: Size,
  may_begin_inside: Bool,
  exit: Int,
  below: Int,
) {
  require 0 <= exit <= path.size, below >= 0
  decreases exit
  claim if after_path(NumberedPosition { node: from }, path[..exit], may_begin_inside) is some(at)
      and at.unclosed.get(at.unclosed.size - 1 - below) is some(tag) {
    any entry in 0..exit {
      path[entry].kind == :open(tag)
        and stays_inside(path, entry, exit)
        and depth(path[..exit]) == depth(path[..entry + 1]) + below
    }
  }

  if exit > 0 {
    earlier = match path[exit - 1].kind {
      :plain => below
      :open(_) => below - 1
      :close(_) => below + 1
      :jump => -1
    }

    if earlier >= 0 {
      open_tag_has_entry(path, from, may_begin_inside, exit - 1, earlier)
    }
  }
}

// Without counting anything: a balanced path between an opening and a closing edge makes a path,
// under every rule, exactly if their tags are equal or it jumps.
pub proof fn sections_can_be_crossed(
  graph: [NumberedEdge],
  opening: NumberedEdge,
  inside: [NumberedEdge],
  closing: NumberedEdge,
  rule: Rule,
) {
  require graph.has(opening),
    opening.kind is :open(_),
    graph.has(closing),
    closing.kind is :close(_)
  require is_path(graph, inside, opening.to, closing.from, :balanced)
  claim is_path(graph, [opening] + inside + [closing], opening.from, closing.to, rule)
    == (tags_agree(opening, closing) or has_jump(inside))

  walks_join(NumberedPosition { node: opening.from }, [opening], inside, rule is :partial)
  if opening.kind is :open(tag) {
    walks_inside(NumberedPosition { node: opening.to, unclosed: [tag] }, inside, rule is :partial)
    jumps_are_remembered(NumberedPosition { node: opening.to }, inside, false)
  }
}

// The next laws are about jump limits, in terms of the queries themselves.

spec fn has_at_most(found: Witness<Int, Int>?, limit: Int) -> Bool {
  witness = found else return true
  witness.edge_list().count(edge => edge.kind is :jump) <= limit
}

pub proof fn no_witness_is_over_its_limit(
  summaries: Summaries<Int, Int>,
  nodes: [Int],
  node: Int,
  other: Int,
  rule: Rule,
  limit: JumpLimit,
) {
  require summaries.has_nodes(nodes), summaries.has_nodes([node, other])
  claim has_at_most(summaries.path(node, other, rule, :at_most(limit)), limit)
  claim has_at_most(summaries.forward_slice(nodes, rule, :at_most(limit)).witness(node), limit)
  claim has_at_most(summaries.backward_slice(nodes, rule, :at_most(limit)).witness(node), limit)
}

// Neither is there, or both are and have the same length.
spec fn are_as_long(first: Witness<Int, Int>?, second: Witness<Int, Int>?) -> Bool {
  one = first else return second is none
  second is some(other) and one.length == other.length
}

// A limit of 0 finds the same nodes as leaving jumps out, with witnesses of the same lengths.
pub proof fn zero_is_left_out_in_paths(
  summaries: Summaries<Int, Int>,
  from: Int,
  to: Int,
  rule: Rule,
) {
  require summaries.has_nodes([from, to])
  claim are_as_long(
    summaries.path(from, to, rule, :at_most(0)),
    summaries.path(from, to, rule, :left_out),
  )
}

pub proof fn zero_is_left_out_forward(
  summaries: Summaries<Int, Int>,
  nodes: [Int],
  node: Int,
  rule: Rule,
) {
  require summaries.has_nodes(nodes)
  claim are_as_long(
    summaries.forward_slice(nodes, rule, :at_most(0)).witness(node),
    summaries.forward_slice(nodes, rule, :left_out).witness(node),
  )

  zero = summaries.forward_slice(nodes, rule, :at_most(0))
  left_out = summaries.forward_slice(nodes, rule, :left_out)
  if zero.witness(node) is some(one) and left_out.witness(node) is some(other) {
    prove one.is_no_longer_than(other.edge_list())
    prove other.is_no_longer_than(one.edge_list())
  }
}

pub proof fn zero_is_left_out_backward(
  summaries: Summaries<Int, Int>,
  nodes: [Int],
  node: Int,
  rule: Rule,
) {
  require summaries.has_nodes(nodes)
  claim are_as_long(
    summaries.backward_slice(nodes, rule, :at_most(0)).witness(node),
    summaries.backward_slice(nodes, rule, :left_out).witness(node),
  )

  zero = summaries.backward_slice(nodes, rule, :at_most(0))
  left_out = summaries.backward_slice(nodes, rule, :left_out)
  if zero.witness(node) is some(one) and left_out.witness(node) is some(other) {
    prove one.is_no_longer_than(other.edge_list())
    prove other.is_no_longer_than(one.edge_list())
  }
}

// Leaving jumps out allows just the paths of the graph that has all of the other edges.
pub proof fn left_out_is_never_added(
  summaries: Summaries<Int, Int>,
  path: Path<Int, Int>,
  from: Int,
  to: Int,
  rule: Rule,
) {
  claim is_allowed_path(summaries.edge_list(), path.edges, from, to, rule, :left_out)
    == is_path(summaries.edges_for(:left_out), path.edges, from, to, rule)
}

// A leak that's been reported never goes away when the limit is raised or dropped.
pub proof fn a_higher_limit_loses_nothing(
  summaries: Summaries<Int, Int>,
  from: Int,
  to: Int,
  rule: Rule,
  limit: JumpLimit,
  higher: JumpLimit,
) {
  require summaries.has_nodes([from, to]), limit <= higher
  claim if summaries.reaches(from, to, rule, :at_most(limit)) {
    summaries.reaches(from, to, rule, :at_most(higher)) and summaries.reaches(from, to, rule)
  }
}

// A generic function is only proved for the types that it's called with. These calls have all the
// package's claims proved for each kind of type that README.md names, as nodes and as tags.

pub data Site { file: Text, line: Int }
pub type Value = unknown | local(Text) | result_of(Site)

pub fn with_numbers(node: Int, tag: Int) { make_every_call(node, tag) }
pub fn with_texts(node: Text, tag: Text) { make_every_call(node, tag) }
pub fn with_tuples(node: (Text, Int), tag: (Text, Int)) { make_every_call(node, tag) }
pub fn with_records(node: Site, tag: Site) { make_every_call(node, tag) }
pub fn with_variants(node: Value, tag: Value) { make_every_call(node, tag) }

fn make_every_call<Node: Key + Copy + Owned, Tag: Key + Copy + Owned>(node: Node, tag: Tag) {
  var graph = Graph<Node, Tag>.new()
  graph.add_node(node)
  graph.add_plain(node, node)
  graph.add_open(node, node, tag)
  graph.add_close(node, node, tag)
  graph.add_jump(node, node)

  summaries = graph.summarize()
  _ = summaries.reaches(node, node)
  _ = summaries.backward_slice([node]).nodes()
  slice = summaries.forward_slice([node])
  _ = slice.has(node)
  if slice.witness(node) is some(witness) { _ = witness.edges() }
}
