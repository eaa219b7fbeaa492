// What it means for a network's approaches to be right.

part of network

spec fn Network.has_approaches(self) -> Bool {
  @are_approaches(@forward_approaches, true) and @are_approaches(@backward_approaches, false)
}

// They list every jump, and every link that leads to one of their stops without climbing.
pub spec fn Network.are_approaches(self, approaches: Approaches, is_forward: Bool) -> Bool {
  @are_sound_approaches(approaches, is_forward)
    and @has_approaches_to(approaches, approaches.size, is_forward)
}

spec fn Network.are_sound_approaches(self, approaches: Approaches, is_forward: Bool) -> Bool {
  every stop, groups in approaches {
    stop < @outgoing.size and groups.are_at(stop, @links, is_forward)
  }
}

// The jumps are listed, and so are the links that lead to the first `count` stops.
spec fn Network.has_approaches_to(
  self,
  approaches: Approaches,
  count: Int,
  is_forward: Bool,
) -> Bool {
  every at, link in @links {
    if link.role is :jump
        or (not link.climbs(is_forward)
          and approaches.position(link.near_end(not is_forward)) is some(place)
          and place < count) {
      lists_approach(approaches, at, link, is_forward)
    }
  }
}

// The ends of a link, for a search that follows the edges or goes against them.
spec fn Link.near_end(self, is_forward: Bool) -> Size {
  if is_forward { @from } else { @to }
}

spec fn Link.climbs(self, is_forward: Bool) -> Bool {
  if is_forward { @role is :leave } else { @role is :enter }
}

spec fn lists_approach(approaches: Approaches, at: Int, link: Link, is_forward: Bool) -> Bool {
  approaches.get(link.near_end(is_forward)) is some(groups)
    and any other in groups.group(link.role) { other == at }
}

// No stop has moved, and no link has been lost.
spec fn Network.keeps_approaches(
  self,
  before: Approaches,
  after: Approaches,
  is_forward: Bool,
) -> Bool {
  before.size <= after.size
    and (every at in 0..before.size { after.key_at(at) == before.key_at(at) })
    and every at, link in @links {
      not lists_approach(before, at, link, is_forward)
        or lists_approach(after, at, link, is_forward)
    }
}
