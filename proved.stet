// The package's claims rest on `is_path`, which walks a path with a stack. These laws say what that
// means in other words, so that a slip in the definition wouldn't go unnoticed.

// This covers the whole package. In matched.stet, it would make every importer prove it again for
// their own types, and refuse their release if that search failed.
must only panic explicitly

import ./matched
import ./paths { NumberedEdge, NumberedPosition, Rule, after_path, is_path }

// The edges are the graph's, and are joined end to end. Their kinds don't matter.
pub spec fn is_ordinary_path(
  graph: [NumberedEdge],
  path: [NumberedEdge],
  from: Size,
  to: Size,
) -> Bool {
  (every edge in path { graph.has(edge) }) and is_joined(path, from, to)
}

spec fn is_joined(path: [NumberedEdge], from: Size, to: Size) -> Bool {
  if path.size == 0 { return from == to }
  path[0].from == from
    and path[path.size - 1].to == to
    and every at in 1..path.size { path[at - 1].to == path[at].from }
}

// Every path is an ordinary one, and with only plain edges every ordinary one is a path.
pub proof fn plain_paths_are_ordinary(
  graph: [NumberedEdge],
  path: [NumberedEdge],
  from: Size,
  to: Size,
  rule: Rule,
) {
  claim if is_path(graph, path, from, to, rule) { is_ordinary_path(graph, path, from, to) }
  claim if every edge in graph { edge.kind is :plain } {
    is_path(graph, path, from, to, rule) == is_ordinary_path(graph, path, from, to)
  }

  walks_are_joined(path, from, to, rule is :partial)
}

proof fn walks_are_joined(path: [NumberedEdge], from: Size, to: Size, lenient: Bool) {
  spec end = after_path(NumberedPosition { node: from }, path, lenient)
  claim if end is some(at) and at.node == to { is_joined(path, from, to) }
  claim if is_joined(path, from, to) and every edge in path { edge.kind is :plain } {
    end == some(NumberedPosition { node: to })
  }

  if path.last() is some(edge) {
    walks_are_joined(path[..path.size - 1], from, edge.from, lenient)
  }
}

// How many more openings than closings there are.
pub spec fn depth(path: [NumberedEdge]) -> Int {
  path.count(edge => edge.kind is :open(_)) - path.count(edge => edge.kind is :close(_))
}

// Counting brackets, and ignoring their tags, the section that opens at `entry` is still open at
// `exit`.
pub spec fn stays_inside(path: [NumberedEdge], entry: Int, exit: Int) -> Bool {
  0 <= entry < exit <= path.size
    and every at in entry + 1..=exit { depth(path[..at]) >= depth(path[..entry + 1]) }
}

// Counting brackets, each closing edge comes while some opening is still unclosed.
pub spec fn closes_only_what_is_open(path: [NumberedEdge]) -> Bool {
  every at, edge in path { edge.kind is not :close(_) or depth(path[..at]) > 0 }
}

// Only a partial path leaves a section that it didn't enter, and a balanced one leaves them all.
pub proof fn brackets_add_up(
  graph: [NumberedEdge],
  path: [NumberedEdge],
  from: Size,
  to: Size,
  rule: Rule,
) {
  require is_path(graph, path, from, to, rule)
  claim if rule is :balanced | :unfinished { closes_only_what_is_open(path) }
  claim if rule is :balanced { depth(path) == 0 }

  depth_is_unclosed(path, from)
}

proof fn depth_is_unclosed(path: [NumberedEdge], from: Size) {
  claim if after_path(NumberedPosition { node: from }, path, false) is some(end) {
    end.unclosed.size == depth(path) and closes_only_what_is_open(path)
  }

  if path.size > 0 { depth_is_unclosed(path[..path.size - 1], from) }
}

// Under every rule, the edge that ends a section has the tag of the edge that began it.
pub proof fn no_wrong_door(
  graph: [NumberedEdge],
  path: [NumberedEdge],
  from: Size,
  to: Size,
  rule: Rule,
  entry: Int,
  exit: Int,
) {
  require is_path(graph, path, from, to, rule), exit < path.size
  require stays_inside(path, entry, exit), depth(path[..exit]) == depth(path[..entry + 1])
  claim if path[entry].kind is :open(opened) and path[exit].kind is :close(closed) {
    opened == closed
  }

  beginnings_are_walked(path, from, rule is :partial, exit + 1)
  if path[entry].kind is :open(tag) {
    tag_stays_open(path, from, rule is :partial, entry, exit, tag)
  }
}

proof fn beginnings_are_walked(path: [NumberedEdge], from: Size, lenient: Bool, size: Int) {
  require 0 <= size <= path.size,
    after_path(NumberedPosition { node: from }, path, lenient) is not none
  claim after_path(NumberedPosition { node: from }, path[..size], lenient) is not none

  if size < path.size {
    beginnings_are_walked(path[..path.size - 1], from, lenient, size)
  }
}

proof fn tag_stays_open(
  path: [NumberedEdge],
  from: Size,
  lenient: Bool,
  entry: Int,
  exit: Int,
  tag: Size,
) {
  require stays_inside(path, entry, exit), path[entry].kind == :open(tag)
  decreases exit
  claim if after_path(NumberedPosition { node: from }, path[..exit], lenient) is some(at) {
    at.unclosed.get(at.unclosed.size - 1 - (depth(path[..exit]) - depth(path[..entry + 1]))) == tag
  }

  if exit > entry + 1 { tag_stays_open(path, from, lenient, entry, exit - 1, tag) }
}
