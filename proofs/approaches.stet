// What it means for a network's approaches to be right.

part of network

spec fn Network.has_approaches(self) -> Bool {
  @are_approaches(@forward_approaches, :forward)
    and @are_approaches(@backward_approaches, :backward)
}

// They list every jump, and every link that leads to one of their stops without climbing.
pub spec fn Network.are_approaches(self, approaches: Approaches, direction: Direction) -> Bool {
  @are_sound_approaches(approaches, direction)
    and @has_approaches_to(approaches, approaches.size, direction)
}

spec fn Network.are_sound_approaches(self, approaches: Approaches, direction: Direction) -> Bool {
  every stop, groups in approaches {
    stop < @outgoing.size and groups.are_at(stop, @links, direction)
  }
}

// The jumps are listed, and so are the links that lead to the first `count` stops.
spec fn Network.has_approaches_to(
  self,
  approaches: Approaches,
  count: Int,
  direction: Direction,
) -> Bool {
  every at, link in @links {
    if link.role is :jump
        or (not climbs(link.role, direction)
          and approaches.position(link.far_end(direction)) is some(place)
          and place < count) {
      lists_approach(approaches, at, link, direction)
    }
  }
}

spec fn lists_approach(approaches: Approaches, at: Int, link: Link, direction: Direction) -> Bool {
  approaches.get(link.near_end(direction)) is some(groups)
    and any other in groups.group(link.role) { other == at }
}

// No stop has moved, and no link has been lost.
spec fn Network.keeps_approaches(
  self,
  before: Approaches,
  after: Approaches,
  direction: Direction,
) -> Bool {
  before.size <= after.size
    and (every at in 0..before.size { after.key_at(at) == before.key_at(at) })
    and every at, link in @links {
      not lists_approach(before, at, link, direction) or lists_approach(after, at, link, direction)
    }
}
