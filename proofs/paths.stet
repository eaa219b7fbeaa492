// Lemmas about walking along paths.

part of paths

pub type NumberedPosition = Position<Size, Size>

// Walking two paths in a row is walking the second from where the first ends.
pub proof fn walks_join(
  at: NumberedPosition,
  first: [NumberedEdge],
  second: [NumberedEdge],
  lenient: Bool,
) {
  claim after_path(at, first + second, lenient) == match after_path(at, first, lenient) {
    some(middle) => after_path(middle, second, lenient)
    none => none
  }

  if second.size > 0 { walks_join(at, first, second[..second.size - 1], lenient) }
}

// A path that closes only its own openings can be walked whatever else is open around it.
pub proof fn walks_inside(
  outer: [Size],
  at: NumberedPosition,
  path: [NumberedEdge],
  lenient: Bool,
) {
  claim if after_path(at, path, false) is some(end) {
    after_path(Position { node: at.node, unclosed: outer + at.unclosed }, path, lenient)
      == some(Position { node: end.node, unclosed: outer + end.unclosed })
  }

  if path.size > 0 { walks_inside(outer, at, path[..path.size - 1], lenient) }
}
