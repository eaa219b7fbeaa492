// What it means for a network to be right, once it's built and along the way.

part of network

// A search takes a link from its near end to its far end.

pub spec fn Link.near_end(self, direction: Direction) -> Size {
  if direction is :forward { @from } else { @to }
}

pub spec fn Link.far_end(self, direction: Direction) -> Size {
  if direction is :forward { @to } else { @from }
}

// Whether a link with this role takes a search out of a section, or into one.

pub spec fn climbs(role: Role?, direction: Direction) -> Bool {
  if direction is :forward { role is some(:leave) } else { role is some(:enter) }
}

pub spec fn descends(role: Role?, direction: Direction) -> Bool {
  if direction is :forward { role is some(:enter) } else { role is some(:leave) }
}

// Each link and each stretch follows from the graph's edges and from earlier ones.
pub spec fn Network.is_sound(self) -> Bool {
  (every link in @links { @is_sound_link(link, @stretches) }) and @are_sound_stretches(@stretches)
}

pub spec fn Network.is_sound_link(self, link: Link, stretches: [Visit]) -> Bool {
  edge = @edges.get(link.edge) else return false
  if link.role is not :summary(_) and link.length != 1 { return false }
  has_same_ends = link.from == edge.from and link.to == edge.to
  match (link.role, edge.kind) {
    (:level, :plain) | (:enter, :open(_)) | (:leave, :close(_)) | (:jump, :jump) => has_same_ends
    (:level, :open(tag)) => link.from == edge.from and @is_door(link.to, edge.to, tag)
    (:summary(at), :close(tag)) => stretches.get(at) is some(stretch)
      and @is_door(link.from, stretch.place.context, tag)
      and stretch.place.stop == edge.from
      and link.to == edge.to
      and link.length == capped(stretch.length + 1)
    else => false
  }
}

pub spec fn Network.is_door(self, stop: Int, entry: Int, tag: Int) -> Bool {
  @doors.get(stop - @node_count) is some(door) and door.entry == entry and door.tag == tag
}

pub spec fn Network.are_sound_stretches(self, stretches: [Visit]) -> Bool {
  every at, stretch in stretches { @is_sound_stretch(stretch, stretches, at) }
}

// A stretch is empty, or else it adds one link to another. It only relies on the first `count`.
pub spec fn Network.is_sound_stretch(self, stretch: Visit, stretches: [Visit], count: Int) -> Bool {
  Visit { place, length, last } = stretch
  if place.context >= @node_count { return false }
  step = last else return place.stop == place.context and length == 0
  earlier = stretches.get(step.visit) else return false
  link = @links.get(step.link) else return false
  step.visit < count
    and (link.role is :level or (link.role is :summary(inner) and inner < count))
    and earlier.place.context == place.context
    and earlier.place.stop == link.from
    and place.stop == link.to
    and length == capped(earlier.length + link.length)
}

spec fn Network.is_sound_so_far(self, search: Search) -> Bool {
  (every link in @links {
    link.role is :level | :summary(_) and @is_sound_link(link, search.visits)
  })
    and @are_sound_stretches(search.visits)
    and every offer in search.offers { @is_sound_stretch(offer, search.visits, search.visits.size) }
}

// Nothing that follows from the graph's edges is missing.
pub spec fn Network.is_complete(self) -> Bool {
  @has_level_links(@edges.size) and @has_unmatched_links(@edges.size) and @has_all_summaries()
}

pub spec fn Network.has_level_links(self, count: Int) -> Bool {
  every at, edge in @edges {
    at >= count
      or edge.kind is :close(_) | :jump
      or any link in @links { link.edge == at and link.role is :level }
  }
}

pub spec fn Network.has_unmatched_links(self, count: Int) -> Bool {
  every at, edge in @edges {
    at >= count
      or edge.kind is :plain
      or any link in @links { link.edge == at and link.role is :enter | :leave | :jump }
  }
}

// Stretches begin at every entry, go on by every link that they can, and make every summary. None
// could be shortened by doing so.
pub spec fn Network.has_all_summaries(self) -> Bool {
  (every door in @doors {
    has_place(@stretches, Place { context: door.entry, stop: door.entry }, 0)
  })
    and (every stretch in @stretches {
      every link in @links {
        link.from != stretch.place.stop
          or link.role is :enter | :leave | :jump
          or has_place(
            @stretches,
            Place { context: stretch.place.context, stop: link.to },
            stretch.length + link.length,
          )
      }
    })
    and every stretch in @stretches { @is_summarized(stretch) }
}

// Every closing edge at the stretch's end has a summary from the door that has its tag, which is no
// longer than the two together.
pub spec fn Network.is_summarized(self, stretch: Visit) -> Bool {
  every at, door in @doors {
    every edge in @edges {
      door.entry != stretch.place.context
        or edge.from != stretch.place.stop
        or edge.kind != :close(door.tag)
        or @has_link(@node_count + at, edge.to, stretch.length + 1)
    }
  }
}

pub spec fn Network.has_link(self, from: Int, to: Int, max_length: Int) -> Bool {
  any link in @links {
    link.from == from and link.to == to and link.length <= max_length
  }
}

// The search has been offered each link that leaves this stretch's end.
spec fn Network.is_extended(self, search: Search, stretch: Visit) -> Bool {
  every link in @links {
    link.from != stretch.place.stop or has_followed(search, stretch, link)
  }
}

spec fn has_followed(search: Search, stretch: Visit, link: Link) -> Bool {
  search.has_seen(
    Place { context: stretch.place.context, stop: link.to },
    stretch.length + link.length,
  )
}

// The work agrees with the network, and its first `count` stretches have been extended.
spec fn Network.is_consistent(self, work: Work, count: Int) -> Bool {
  not @is_finished
    and 0 <= count <= work.search.visits.size
    and @is_sound_so_far(work.search)
    and @lists_waiting(work.waiting, work.search.visits[..count])
    and (every ends in work.summarized {
      @has_link(ends.0, ends.1, radius(work.search.visits) + 1)
    })
    and every at in 0..count { @is_extended(work.search, work.search.visits[at]) }
}

spec fn Network.has_grown(self, before: Network) -> Bool {
  @has_same_graph(before) and @doors == before.doors and before.links.is_prefix_of(@links)
}

spec fn Network.has_begun(self, search: Search, entry_count: Int) -> Bool {
  every door in @doors {
    door.entry >= entry_count or search.has_seen(Place { context: door.entry, stop: door.entry }, 0)
  }
}

spec fn Network.has_same_graph(self, other: Network) -> Bool {
  @node_count == other.node_count and @edges == other.edges and @is_finished == other.is_finished
}

// The lookup tables hold what their names say.

spec fn Network.is_index(self, index: [LinkGroups], direction: Direction) -> Bool {
  (every stop, groups in index { groups.are_at(stop, @links, direction) })
    and every at, link in @links {
      index.get(link.near_end(direction)) is some(groups)
        and ((any other in groups.group(link.role) { other == at })
          or (direction is :forward and @is_finished and @is_blind_door(link.to)))
    }
}

// No link leaves the door.
pub spec fn Network.is_blind_door(self, stop: Int) -> Bool {
  stop >= @node_count and every link in @links { link.from != stop }
}

// Each position is that of a link at the stop, and is in its role's group.
pub spec fn LinkGroups.are_at(self, stop: Int, links: [Link], direction: Direction) -> Bool {
  (every at in @matched {
    at < links.size
      and links[at].near_end(direction) == stop
      and links[at].role is :level | :summary(_)
  })
    and (every at in @entering {
      at < links.size and links[at].near_end(direction) == stop and links[at].role is :enter
    })
    and (every at in @leaving {
      at < links.size and links[at].near_end(direction) == stop and links[at].role is :leave
    })
    and every at in @jumping {
      at < links.size and links[at].near_end(direction) == stop and links[at].role is :jump
    }
}

spec fn Network.lists_doors(self, doors: [Doors]) -> Bool {
  doors.size == @node_count
    and (every entry, here in doors {
      every tag, stop in here { @is_door(stop, entry, tag) }
    })
    and every at, door in @doors {
      doors.get(door.entry) is some(here)
        and here.get(door.tag) is some(stop)
        and stop == @node_count + at
    }
}

spec fn lists_closings(closings: [Closings], edges: [NumberedEdge], count: Int) -> Bool {
  (every node, here in closings {
    every tag, positions in here {
      every at in positions {
        at < edges.size and edges[at].from == node and edges[at].kind == :close(tag)
      }
    }
  })
    and every at, edge in edges {
      if at < count and edge.kind is :close(tag) {
        closings.get(edge.from) is some(here)
          and here.get(tag) is some(positions)
          and any other in positions { other == at }
      } else {
        true
      }
    }
}

spec fn is_matching_pair(doors: Doors, closings: Closings, pair: (Size, Size)) -> Bool {
  any tag, edges in closings { doors.get(tag) == pair.0 and edges.has(pair.1) }
}

spec fn has_pairs_for(tag: Size, doors: Doors, closings: Closings, pairs: [(Size, Size)]) -> Bool {
  door = doors.get(tag) else return true
  edges = closings.get(tag) else return true
  every edge in edges { pairs.has((door, edge)) }
}

spec fn Network.lists_waiting(self, waiting: [List<Size>], stretches: [Visit]) -> Bool {
  waiting.size == @outgoing.size and every door, positions in waiting {
    door < @node_count or lists_ends(positions, stretches, door)
  }
}

// The positions are those of just the stretches that end at the stop.
spec fn lists_ends(positions: [Size], stretches: [Visit], stop: Int) -> Bool {
  (every at in positions { at < stretches.size and stretches[at].place.stop == stop })
    and every at, stretch in stretches {
      stretch.place.stop != stop or any other in positions { other == at }
    }
}

// The prover can find this by itself, but it takes seconds, in each importer's release too.
proof fn Network.pairs_cover_closings(
  self,
  doors: [Doors],
  closings: [Closings],
  stretch: Visit,
  pairs: [(Size, Size)],
) {
  spec place = stretch.place

  require @lists_doors(doors),
    closings.size == @node_count,
    lists_closings(closings, @edges, @edges.size)
  require place.context < @node_count, place.stop < @node_count
  require every tag, _ in doors[place.context] {
    has_pairs_for(tag, doors[place.context], closings[place.stop], pairs)
  }

  require every pair in pairs {
    @edges.get(pair.1) is some(edge) and @has_link(pair.0, edge.to, stretch.length + 1)
  }

  claim @is_summarized(stretch)
}

proof fn Network.summaries_stay(self, before: Network, stretches: [Visit]) {
  require @has_grown(before), every stretch in stretches { before.is_summarized(stretch) }
  claim every stretch in stretches { @is_summarized(stretch) }
}

proof fn Network.level_links_stay(self, before: Network) {
  require @has_grown(before), before.has_level_links(@edges.size)
  claim @has_level_links(@edges.size)
}

proof fn Network.finished_work_is_closed(self, work: Work) {
  require @is_consistent(work, work.search.visits.size), @has_begun(work.search, @node_count)
  require every offer in work.search.offers {
    has_place(work.search.visits, offer.place, offer.length)
  }

  claim every stretch in work.search.visits {
    every link in @links {
      link.from != stretch.place.stop
        or has_place(
          work.search.visits,
          Place { context: stretch.place.context, stop: link.to },
          stretch.length + link.length,
        )
    }
  }
}
