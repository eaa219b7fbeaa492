// What it means for a query's findings to be right, and why a complete search misses no route and
// no shortcut.

part of query

// The links are a route from the start to the stop, or the other way if the query goes backward.
pub spec fn Query.connects(self, network: Network, links: [Link], start: Int, stop: Int) -> Bool {
  @can_take(network, links, start, stop) and turns(links).obeys(@rule)
}

// The same, except that the rule may not allow the first or the last turn.
spec fn Query.can_take(self, network: Network, links: [Link], start: Int, stop: Int) -> Bool {
  (if @direction is :forward {
    is_chain(network, links, start, stop)
  } else {
    is_chain(network, links, stop, start)
  })
    and turns(links).is_in_order
    and (@jumps is :followed or not turns(links).has_jump)
}

spec fn Query.near_end(self, link: Link) -> Size {
  if @direction is :forward { link.from } else { link.to }
}

// The first and the last turn that the search takes.

spec fn Query.near_turn(self, links: [Link]) -> Role? {
  if @direction is :forward { turns(links).first } else { turns(links).last }
}

spec fn Query.far_turn(self, links: [Link]) -> Role? {
  if @direction is :forward { turns(links).last } else { turns(links).first }
}

spec fn Query.climbs(self, turn: Role?) -> Bool {
  if @direction is :forward { turn is some(:leave) } else { turn is some(:enter) }
}

spec fn Query.descends(self, turn: Role?) -> Bool {
  if @direction is :forward { turn is some(:enter) } else { turn is some(:leave) }
}

// The search would need a jump to get from the place to an answer, and has no way to one.
spec fn Query.is_dead_end(self, network: Network, place: Place) -> Bool {
  @needs_jump(place.context) and (@jumps is :left_out or not @approaches(network).has(place.stop))
}

// Each visit is to a start, or follows an allowed link from an earlier visit.
pub spec fn Found.is_sound(self, network: Network) -> Bool {
  (every start in @query.starts { start < network.node_count })
    and is_nearest_first(@visits)
    and @query.lists_arrivals(network, @arrivals, @visits)
    and every at, visit in @visits { @query.is_sound_visit(network, visit, @visits, at) }
}

spec fn Query.is_sound_visit(
  self,
  network: Network,
  visit: Visit,
  visits: [Visit],
  count: Int,
) -> Bool {
  Visit { place, length, last } = visit
  if place.context > descending or place.stop >= network.outgoing.size { return false }
  step =
    last else return @starts.has(place.stop) and place.context == @first_context() and length == 0
  earlier = visits.get(step.visit) else return false
  link = network.links.get(step.link) else return false
  step.visit < count
    and @is_step(network, earlier.place, link, place)
    and length == capped(earlier.length + link.length)
}

spec fn Query.is_step(self, network: Network, from: Place, link: Link, to: Place) -> Bool {
  from.stop == @near_end(link)
    and to.stop == @far_end(link)
    and @context_after(network, from.context, link.role) == to.context
}

spec fn Query.is_sound_so_far(self, network: Network, search: Search) -> Bool {
  (every at, visit in search.visits { @is_sound_visit(network, visit, search.visits, at) })
    and every offer in search.offers {
      @is_sound_visit(network, offer, search.visits, search.visits.size)
    }
}

spec fn Query.lists_arrivals(
  self,
  network: Network,
  arrivals: Map<Size, Size>,
  visits: [Visit],
) -> Bool {
  (every node, at in arrivals {
    at < visits.size and @is_answer(network, visits[at].place) and visits[at].place.stop == node
  })
    and (every at, visit in visits {
      not @is_answer(network, visit.place)
        or (arrivals.get(visit.place.stop) is some(first) and first <= at)
    })
    and every later in 0..arrivals.size {
      every earlier in 0..later { arrivals.value_at(earlier) < arrivals.value_at(later) }
    }
}

// The length of the way by which the search first got to a node, if it did.
pub spec fn Found.distance(self, node: Size) -> Length? {
  (try @visits.get(try @arrivals.get(node))).length
}

// A search could have gone from the place to the node by these links, which are listed from the
// node's end.
spec fn Query.leads_on(self, network: Network, links: [Link], place: Place, node: Size) -> Bool {
  route = if @direction is :forward { links.reversed() } else { links }
  @can_take(network, route, place.stop, node)
    and (place.context == climbing or not @climbs(@near_turn(route)))
    and (@may_end_descending() or not @descends(@far_turn(route)))
    and (@far_turn(route) is not none or not @needs_jump(place.context))
}

proof fn Query.step_back(
  self,
  network: Network,
  links: [Link],
  from: Place,
  link: Link,
  to: Place,
  node: Size,
) {
  require @leads_on(network, links, to, node),
    network.links.has(link),
    @is_step(network, from, link, to)
  claim @leads_on(network, links + [link], from, node)

  if @direction is :forward {
    prove (links + [link]).reversed() == [link] + links.reversed()
    turns_join([link], links.reversed())
  }
}

// The search visited every start, and followed every link that it could, as far as it had to go.
pub spec fn Found.is_complete(self, network: Network) -> Bool {
  (every start in @query.starts {
    @has_reached(Place { context: @query.first_context(), stop: start }, 0)
  })
    and every visit in @visits {
      every link in network.links {
        @query.near_end(link) != visit.place.stop or @has_followed(network, visit, link)
      }
    }
}

// The search got to the place within the limit, unless it had met its goal by then.
spec fn Found.has_reached(self, place: Place, limit: Int) -> Bool {
  has_place(@visits, place, limit) or (@stopped_at_goal and limit >= radius(@visits))
}

spec fn Found.has_followed(self, network: Network, visit: Visit, link: Link) -> Bool {
  context = @query.context_after(network, visit.place.context, link.role) else return true
  place = Place { context, stop: @query.far_end(link) }
  @query.is_dead_end(network, place) or @has_reached(place, visit.length + link.length)
}

spec fn Query.has_begun(self, search: Search, count: Int) -> Bool {
  every at, start in @starts {
    at >= count or search.has_seen(Place { context: @first_context(), stop: start }, 0)
  }
}

spec fn Query.is_extended(self, network: Network, search: Search, visit: Visit) -> Bool {
  every link in network.links {
    @near_end(link) != visit.place.stop or @has_followed(network, search, visit, link)
  }
}

spec fn Query.has_followed(
  self,
  network: Network,
  search: Search,
  visit: Visit,
  link: Link,
) -> Bool {
  context = @context_after(network, visit.place.context, link.role) else return true
  place = Place { context, stop: @far_end(link) }
  @is_dead_end(network, place) or search.has_seen(place, visit.length + link.length)
}

proof fn Query.extensions_stay(
  self,
  network: Network,
  before: Search,
  search: Search,
  visits: [Visit],
) {
  require before.offers.is_prefix_of(search.offers),
    every visit in visits { @is_extended(network, before, visit) }
  claim every visit in visits { @is_extended(network, search, visit) }
}

// A search that stops at its goal hasn't extended that visit, but couldn't find anything nearer.
proof fn Query.search_is_complete(
  self,
  network: Network,
  search: Search,
  arrivals: Map<Size, Size>,
  stopped_at_goal: Bool,
) {
  require @has_begun(search, @starts.size)
  require every at, visit in search.visits {
    @is_extended(network, search, visit) or (stopped_at_goal and at == search.visits.size - 1)
  }

  require every offer in search.offers {
    has_place(search.visits, offer.place, offer.length)
      or (stopped_at_goal and offer.length >= radius(search.visits))
  }

  claim Found { query: self, visits: search.visits, arrivals, stopped_at_goal }.is_complete(network)
}

spec fn Query.context_at_end(self, links: [Link]) -> Size {
  turn = @far_turn(links)
  if turn is none { @first_context() } else if @descends(turn) { descending } else { climbing }
}

// This is why the search may skip dead ends.
proof fn Query.dead_ends_lead_nowhere(self, network: Network, from: Place, link: Link, to: Place) {
  require network.has_approaches(), network.links.has(link), @is_step(network, from, link, to)
  claim not @is_dead_end(network, from) or @is_dead_end(network, to)
}

proof fn Found.visits_end(self, network: Network, links: [Link], start: Size, stop: Size) {
  spec end = Place { context: @query.context_at_end(links), stop }

  require @is_complete(network), network.has_approaches(), @query.starts.has(start)
  require @query.can_take(network, links, start, stop), not @query.is_dead_end(network, end)
  require @query.may_begin_climbing() or not @query.climbs(@query.near_turn(links))
  decreases links.size

  claim @has_reached(end, route_length(links))

  if links.size > 0 {
    link = if @query.direction is :forward { links[links.size - 1] } else { links[0] }
    rest = if @query.direction is :forward { links[..links.size - 1] } else { links[1..] }
    if @query.direction is :backward {
      prove links == [link] + rest
      turns_join([link], rest)
      prove turns([link]) == turn_of(link)
    }

    before = Place { context: @query.context_at_end(rest), stop: @query.near_end(link) }
    prove @query.is_step(network, before, link, end)
    @query.dead_ends_lead_nowhere(network, before, link, end)
    @visits_end(network, rest, start, before.stop)
  }
}

pub proof fn Found.has_route_end(self, network: Network, links: [Link], start: Size, node: Size) {
  require @is_sound(network),
    @is_complete(network),
    network.has_approaches(),
    node < network.node_count
  require @query.starts.has(start), @query.connects(network, links, start, node)
  claim if @distance(node) is some(distance) {
    distance <= route_length(links)
  } else {
    @stopped_at_goal
  }

  @visits_end(network, links, start, node)
}
