// A route's turns are its `enter`, `leave` and `jump` links. Whether it obeys a rule depends only
// on their order.

part of routes

pub spec fn is_turn(link: Link) -> Bool { link.role is :enter | :leave | :jump }

// All that matters about a route's turns. They're in order unless a `leave` is the next turn after
// an `enter`.
pub spec data Turns {
  first: Role? = none,
  last: Role? = none,
  is_in_order: Bool = true,
  jump_count: Int = 0,
}

pub spec fn Turns.has_jump(self) -> Bool { @jump_count > 0 }

pub spec fn Turns.obeys(self, rule: Rule) -> Bool {
  @is_in_order
    and (rule is :partial or @first is not some(:leave))
    and (rule is not :balanced or @last is not some(:enter))
}

pub spec fn turn_of(link: Link) -> Turns {
  if not is_turn(link) { return Turns {} }
  Turns { first: link.role, last: link.role, jump_count: if link.role is :jump { 1 } else { 0 } }
}

// The turns of two routes in a row.
pub spec fn Turns.then(self, next: Turns) -> Turns {
  Turns {
    first: if @first is none { next.first } else { @first },
    last: if next.last is none { @last } else { next.last },
    is_in_order: @is_in_order
      and next.is_in_order
      and not (@last is some(:enter) and next.first is some(:leave)),
    jump_count: @jump_count + next.jump_count,
  }
}

pub spec fn turns(links: [Link]) -> Turns {
  claim result.is_possible() and 0 <= result.jump_count <= links.size

  link = links.last() else return Turns {}
  turns(links[..links.size - 1]).then(turn_of(link))
}

// If turns are in order, only a jump can end a run of entries.
pub spec fn Turns.is_possible(self) -> Bool {
  if @first is none { return self == Turns {} }
  @first is some(:enter | :leave | :jump)
    and @last is some(:enter | :leave | :jump)
    and (@has_jump() or (@first is not some(:jump) and @last is not some(:jump)))
    and (@has_jump() or not @is_in_order or @first is some(:leave) or @last is some(:enter))
}

pub proof fn turns_join(first: [Link], second: [Link]) {
  claim turns(first + second) == turns(first).then(turns(second))

  if second.size > 0 { turns_join(first, second[..second.size - 1]) }
}
