// What it means for a query's findings to be right, and why a complete search misses no route and
// no shortcut.

part of query

// The links are a route from the start to the stop, or the other way if the query goes backward.
pub spec fn Query.connects(self, network: Network, links: [Link], start: Int, stop: Int) -> Bool {
  @can_take(network, links, start, stop)
    and turns(links).obeys(@rule)
    and allows_jumps(@jumps, turns(links).jump_count)
}

// Like `connects`, but with any number of jumps, and the rule may not allow the first or last turn.
spec fn Query.can_take(self, network: Network, links: [Link], start: Int, stop: Int) -> Bool {
  (if @direction is :forward {
    is_chain(network, links, start, stop)
  } else {
    is_chain(network, links, stop, start)
  }) and turns(links).is_in_order
}

// The first and the last turn that the search takes.

spec fn Query.near_turn(self, links: [Link]) -> Role? {
  if @direction is :forward { turns(links).first } else { turns(links).last }
}

spec fn Query.far_turn(self, links: [Link]) -> Role? {
  if @direction is :forward { turns(links).last } else { turns(links).first }
}

// A place, with its context unpacked.
spec data State { context: Context, stop: Size }

spec fn state_of(visit: Visit) -> State {
  State { context: context_of(visit.place), stop: visit.place.stop }
}

spec fn was_offered(search: Search, state: State, max_length: Int) -> Bool {
  any offer in search.offers { state_of(offer) == state and offer.length <= max_length }
}

// The stop is a door that nothing leaves. Or the search would need a jump to get from there to an
// answer, and has no way to one.
spec fn Query.is_dead_end(self, network: Network, state: State) -> Bool {
  (@direction is :forward and network.is_blind_door(state.stop))
    or (@needs_jump(state.context)
      and (not @may_jump(state.context) or not @approaches(network).has(state.stop)))
}

// Every place that the search uses has a context number below this.
spec fn Query.context_bound(self) -> Int {
  context_bound(if @jumps is :at_most(limit) { limit } else { 0 })
}

pub spec fn Query.can_search(self, network: Network) -> Bool {
  network.is_finished and every start in @starts { start < network.node_count }
}

pub spec fn Found.is_about(self, network: Network) -> Bool { identical(@network, network) }

pub spec fn Found.answers(self, query: Query, network: Network) -> Bool {
  @query == query and @is_about(network) and @is_complete(network)
}

// The query that the search ran, which has no limit if it only watched one.
spec fn Found.searched(self) -> Query {
  Query { ..@query, jumps: if @watched_jumps is none { @query.jumps } else { :followed } }
}

// Each visit is to a start, or follows an allowed link from an earlier visit.
spec fn Found.is_sound(self, network: Network) -> Bool {
  (every start in @query.starts { start < network.node_count })
    and is_nearest_first(@visits)
    and (if @watched_jumps is some(counts) {
      lists_jump_counts(network, counts, @visits)
        and @query.jumps is :at_most(limit)
        and are_within(limit, counts, @arrivals)
    })
    and @query.lists_arrivals(network, @arrivals, @visits)
    and every at, visit in @visits { @searched().is_sound_visit(network, visit, @visits, at) }
}

spec fn Query.is_sound_visit(
  self,
  network: Network,
  visit: Visit,
  visits: [Visit],
  count: Int,
) -> Bool {
  Visit { place, length, last } = visit
  if place.context >= @context_bound() or place.stop >= network.outgoing.size { return false }

  // Each jump takes a visit, which is why a context fits in a Place, however high the limit is.
  if place.context >= context_bound(count) { return false }

  step = last
    else return @starts.has(place.stop) and context_of(place) == @first_context() and length == 0
  earlier = visits.get(step.visit) else return false
  link = network.links.get(step.link) else return false
  step.visit < count
    and @is_step(state_of(earlier), link, state_of(visit))
    and length == capped(earlier.length + link.length)
}

spec fn Query.is_step(self, from: State, link: Link, to: State) -> Bool {
  from.stop == link.near_end(@direction)
    and to.stop == link.far_end(@direction)
    and @context_after(from.context, link.role) == to.context
}

spec fn Query.is_sound_so_far(self, network: Network, search: Search) -> Bool {
  (every at, visit in search.visits { @is_sound_visit(network, visit, search.visits, at) })
    and every offer in search.offers {
      @is_sound_visit(network, offer, search.visits, search.visits.size)
    }
}

// The search has been offered more, and is still sound if it was before. That condition can't be a
// `proved require` of `extend`, since it calls `context_after`, as the code does. An importer that
// says `must terminate` or `must not panic` would then be refused.
spec fn Query.grows_soundly(self, network: Network, before: Search, search: Search) -> Bool {
  search.has_grown(before)
    and if @is_sound_so_far(network, before) { @is_sound_so_far(network, search) }
}

spec fn Query.lists_arrivals(
  self,
  network: Network,
  arrivals: Map<Size, Size>,
  visits: [Visit],
) -> Bool {
  (every node, at in arrivals {
    at < visits.size and @is_answer(network, visits[at].place) and visits[at].place.stop == node
  })
    and (every at, visit in visits {
      not @is_answer(network, visit.place)
        or (arrivals.get(visit.place.stop) is some(first) and first <= at)
    })
    and every later in 0..arrivals.size {
      every earlier in 0..later { arrivals.value_at(earlier) < arrivals.value_at(later) }
    }
}

// The length of the way by which the search first got to a node, if it did.
pub spec fn Found.distance(self, node: Size) -> Length? {
  (try @visits.get(try @arrivals.get(node))).length
}

// Takes links that are listed from the search's far end, and puts them in the edges' own order.
spec fn Query.in_order(self, links: [Link]) -> [Link] {
  if @direction is :forward { links.reversed() } else { links }
}

// The search could have gone from the state to the node by these links, which are listed from the
// node's end.
spec fn Query.leads_on(self, network: Network, links: [Link], state: State, node: Size) -> Bool {
  route = @in_order(links)
  @can_take(network, route, state.stop, node)
    and (state.context.phase is :climbing or not climbs(@near_turn(route), @direction))
    and (@may_end_descending() or not descends(@far_turn(route), @direction))
    and (@far_turn(route) is not none or not @needs_jump(state.context))
    and allows_jumps(@jumps, state.context.jump_count + turns(route).jump_count)
}

proof fn Query.step_back(
  self,
  network: Network,
  links: [Link],
  from: State,
  link: Link,
  to: State,
  node: Size,
) {
  require @leads_on(network, links, to, node), network.links.has(link), @is_step(from, link, to)
  claim @leads_on(network, links + [link], from, node)
  claim turns(@in_order(links + [link])).jump_count
    == turns(@in_order(links)).jump_count + turn_of(link).jump_count

  if @direction is :forward {
    prove (links + [link]).reversed() == [link] + links.reversed()
    turns_join([link], links.reversed())
  }
}

// The states are the same, except that the first may have counted fewer jumps.
spec fn is_as_good(state: State, other: State) -> Bool {
  state.stop == other.stop
    and state.context.phase == other.context.phase
    and state.context.jump_count <= other.context.jump_count
}

spec fn is_outdone(visits: [Visit], at: Int) -> Bool {
  0 <= at < visits.size
    and any earlier in 0..at { is_as_good(state_of(visits[earlier]), state_of(visits[at])) }
}

// The search visited every start, and followed every link that it could from each visit that wasn't
// outdone, as far as it had to go.
pub spec fn Found.is_complete(self, network: Network) -> Bool {
  (every start in @query.starts {
    @has_reached(State { context: @query.first_context(), stop: start }, 0)
  })
    and every at, visit in @visits {
      is_outdone(@visits, at) or every link in network.links {
        link.near_end(@query.direction) != visit.place.stop or @has_followed(network, visit, link)
      }
    }
}

spec fn Query.has_met_goal(self, arrivals: Map<Size, Size>) -> Bool {
  @goal is not none and arrivals.size > 0
}

spec fn Found.stopped_at_goal(self) -> Bool { @query.has_met_goal(@arrivals) }

// The search got to as good a state within `max_length`, unless it had met its goal by then.
spec fn Found.has_reached(self, state: State, max_length: Int) -> Bool {
  (any visit in @visits {
    is_as_good(state_of(visit), state) and visit.length <= max_length
  }) or (@stopped_at_goal() and max_length >= radius(@visits))
}

spec fn Found.has_followed(self, network: Network, visit: Visit, link: Link) -> Bool {
  context = @searched().context_after(context_of(visit.place), link.role) else return true
  state = State { context, stop: link.far_end(@query.direction) }
  @searched().is_dead_end(network, state) or @has_reached(state, visit.length + link.length)
}

spec fn Query.has_begun(self, search: Search, count: Int) -> Bool {
  every at, start in @starts {
    at >= count or was_offered(search, State { context: @first_context(), stop: start }, 0)
  }
}

// Each of the first `count` visits has been extended, or didn't need to be.
spec fn Query.has_dealt_with(self, network: Network, search: Search, count: Int) -> Bool {
  every at, visit in search.visits {
    at >= count or is_outdone(search.visits, at) or @is_extended(network, search, visit)
  }
}

spec fn Query.is_extended(self, network: Network, search: Search, visit: Visit) -> Bool {
  every link in network.links {
    link.near_end(@direction) != visit.place.stop or @has_followed(network, search, visit, link)
  }
}

spec fn Query.has_followed(
  self,
  network: Network,
  search: Search,
  visit: Visit,
  link: Link,
) -> Bool {
  context = @context_after(context_of(visit.place), link.role) else return true
  state = State { context, stop: link.far_end(@direction) }
  @is_dead_end(network, state) or was_offered(search, state, visit.length + link.length)
}

// The link leaves the stop, and is in the role's group.
spec fn Query.is_in_group(self, link: Link, stop: Size, role: Role) -> Bool {
  link.near_end(@direction) == stop
    and (link.role == role or (role is :level and link.role is :summary(_)))
}

spec fn Query.has_followed_group(
  self,
  network: Network,
  search: Search,
  visit: Visit,
  role: Role,
) -> Bool {
  every link in network.links {
    not @is_in_group(link, visit.place.stop, role) or @has_followed(network, search, visit, link)
  }
}

proof fn Query.only_dead_ends_are_skipped(
  self,
  network: Network,
  place: Place,
  role: Role,
  context: Context,
) {
  require network.is_finished, place.stop < network.outgoing.size
  require @context_after(context_of(place), role) == context
  claim every at, link in network.links {
    not @is_in_group(link, place.stop, role)
      or @is_dead_end(network, State { context, stop: link.far_end(@direction) })
      or (@links_into(network, place.stop, context) is some(groups) and groups.group(role).has(at))
  }

  // Without this step, the proof takes a long search.
  prove network.are_approaches(@approaches(network), @direction)
}

proof fn Query.extensions_stay(self, network: Network, before: Search, search: Search, count: Int) {
  require search.has_grown(before), @has_dealt_with(network, before, count)
  claim @has_dealt_with(network, search, count)
}

// Only the latest visit can be left to deal with, and a finished search has run out of offers
// unless it has met its goal.
spec fn Run.is_at_its_stage(self) -> Bool {
  visits = @search.visits
  has_met_goal = @query.has_met_goal(@arrivals)
  left = if @stage is :pending or has_met_goal { 1 } else { 0 }
  left <= visits.size
    and @query.has_dealt_with(@network, @search, visits.size - left)
    and if @stage is :finished {
      every offer in @search.offers {
        has_place(visits, offer.place, offer.length)
          or (has_met_goal and offer.length >= radius(visits))
      }
    } else {
      not has_met_goal
    }
}

spec fn Run.is_for(self, query: Query, network: Network) -> Bool {
  @query == query and identical(@network, network)
}

spec fn Run.continues(self, before: Run) -> Bool { @is_for(before.query, before.network) }

spec fn Run.has_advanced(self, before: Run) -> Bool {
  @continues(before) and 0 <= @steps_left() < before.steps_left()
}

// This is why a run ends.
spec fn Run.steps_left(self) -> Int {
  if not @is_going() { return 0 }
  @query.context_bound() * @network.outgoing.size - @search.visits.size + 1
}

// A search that stops at its goal hasn't extended that visit, but couldn't find anything nearer.
proof fn Found.search_is_complete(self, network: Network, search: Search) {
  require @watched_jumps is none
  require @visits == search.visits, @query.has_begun(search, @query.starts.size)
  require @query.has_dealt_with(
    network,
    search,
    @visits.size - if @stopped_at_goal() { 1 } else { 0 },
  )
  require every offer in search.offers {
    has_place(@visits, offer.place, offer.length)
      or (@stopped_at_goal() and offer.length >= radius(@visits))
  }

  claim @is_complete(network)

  // Without these steps, the proof takes a long search.
  prove @searched() == @query
  prove every visit in @visits {
    every link in network.links {
      not @query.has_followed(network, search, visit, link) or @has_followed(network, visit, link)
    }
  }
}

spec fn Query.context_at_end(self, links: [Link]) -> Context {
  require allows_jumps(@jumps, turns(links).jump_count)

  turn = @far_turn(links)
  if turn is none { return @first_context() }
  Context {
    phase: if descends(turn, @direction) { :descending } else { :climbing },
    jump_count: if @jumps is :at_most(_) { turns(links).jump_count } else { 0 },
  }
}

// This is why the search may skip dead ends.
proof fn Query.dead_ends_lead_nowhere(self, network: Network, from: State, link: Link, to: State) {
  require network.is_finished, network.links.has(link), @is_step(from, link, to)
  claim not @is_dead_end(network, from) or @is_dead_end(network, to)
}

// This is why the search may skip a visit that's outdone: fewer jumps never rule out a link.
proof fn Found.visit_goes_on(self, network: Network, at: Int, from: State, link: Link, to: State) {
  require @is_complete(network), is_nearest_first(@visits)
  require 0 <= at < @visits.size, is_as_good(state_of(@visits[at]), from)
  require network.links.has(link),
    @searched().is_step(from, link, to),
    not @searched().is_dead_end(network, to)
  decreases at
  claim @has_reached(to, @visits[at].length + link.length)

  if @visits[..at].find_where(earlier => is_as_good(state_of(earlier), state_of(@visits[at])))
      is some(better) {
    @visit_goes_on(network, better, from, link, to)
  }
}

proof fn Found.visits_end(self, network: Network, links: [Link], start: Size, stop: Size) {
  require allows_jumps(@query.jumps, turns(links).jump_count)

  spec end = State { context: @searched().context_at_end(links), stop }

  require @is_complete(network), is_nearest_first(@visits)
  require network.is_finished, @query.starts.has(start)
  require @query.can_take(network, links, start, stop), not @searched().is_dead_end(network, end)
  require @query.may_begin_climbing() or not climbs(@query.near_turn(links), @query.direction)
  decreases links.size

  claim @has_reached(end, route_length(links))

  if links.size > 0 {
    link = if @query.direction is :forward { links[links.size - 1] } else { links[0] }
    rest = if @query.direction is :forward { links[..links.size - 1] } else { links[1..] }
    if @query.direction is :backward {
      prove links == [link] + rest
      turns_join([link], rest)
      prove turns([link]) == turn_of(link)
    }

    before = State {
      context: @searched().context_at_end(rest),
      stop: link.near_end(@query.direction),
    }

    @searched().dead_ends_lead_nowhere(network, before, link, end)
    @visits_end(network, rest, start, before.stop)
    if @visits.find_where(
      visit => is_as_good(state_of(visit), before) and visit.length <= route_length(rest)
    ) is some(at) {
      @visit_goes_on(network, at, before, link, end)
    }
  }
}

pub proof fn Found.has_route_end(self, network: Network, links: [Link], start: Size, node: Size) {
  require @is_about(network), @is_complete(network), network.is_finished, node < network.node_count
  require @query.starts.has(start), @query.connects(network, links, start, node)
  claim if @distance(node) is some(distance) {
    distance <= route_length(links)
  } else {
    not @query.asks_about(node)
  }

  @visits_end(network, links, start, node)
}
