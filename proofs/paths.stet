// Lemmas about walking along paths.

part of paths

pub type NumberedPosition = Position<Size, Size>

// Walking two paths in a row is walking the second from where the first ends.
pub proof fn walks_join(
  at: NumberedPosition,
  first: [NumberedEdge],
  second: [NumberedEdge],
  may_begin_inside: Bool,
) {
  claim after_path(at, first + second, may_begin_inside)
    == match after_path(at, first, may_begin_inside) {
      some(middle) => after_path(middle, second, may_begin_inside)
      none => none
    }

  if second.size > 0 {
    walks_join(at, first, second[..second.size - 1], may_begin_inside)
  }
}

pub proof fn jumps_are_remembered(
  at: NumberedPosition,
  path: [NumberedEdge],
  may_begin_inside: Bool,
) {
  claim if after_path(at, path, may_begin_inside) is some(end) {
    end.has_jumped == (at.has_jumped or has_jump(path))
  }

  if path.size > 0 {
    jumps_are_remembered(at, path[..path.size - 1], may_begin_inside)
  }
}

// A path that needs nothing to be open can be walked whatever is open around it. That stays open,
// unless the path jumps.
pub proof fn walks_inside(outer: NumberedPosition, path: [NumberedEdge], may_begin_inside: Bool) {
  claim if after_path(NumberedPosition { node: outer.node }, path, false) is some(end) {
    after_path(outer, path, may_begin_inside) == some(
      if end.has_jumped {
        end
      } else {
        Position { ..outer, node: end.node, unclosed: outer.unclosed + end.unclosed }
      }
    )
  }

  if path.size > 0 { walks_inside(outer, path[..path.size - 1], may_begin_inside) }
}
