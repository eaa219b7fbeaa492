// Searches a network from some of its nodes.

part run, limits, proofs/query, proofs/limits

import ./context { Context, JumpCount, Phase, context_bound, context_of }
import ./network { Approaches, Direction, Link, LinkGroups, Network, Role, climbs, descends }
import ./paths { JumpLimit, Jumps, Rule, allows_jumps }
import ./proofs/routes { Turns, is_chain, route_length, turn_of, turns, turns_join }
import ./search { Length, Place, Search, Step, Visit, capped, has_place, is_nearest_first, radius }

pub data Query {
  starts: List<Size>,
  direction: Direction,
  rule: Rule,
  jumps: Jumps,
  // If there's a goal, no other node is an answer, and the search stops as soon as it gets there.
  goal: Size? = none,
}

pub fn Query.asks_about(self, node: Size) -> Bool { @goal is none or @goal == node }

fn Query.links_at(self, network: Network, stop: Size) -> read LinkGroups {
  from network
  proved require stop < network.outgoing.size

  if @direction is :forward { network.outgoing[stop] } else { network.incoming[stop] }
}

fn Query.approaches(self, network: Network) -> read Approaches {
  from network

  if @direction is :forward { network.forward_approaches } else { network.backward_approaches }
}

fn Query.may_jump(self, context: Context) -> Bool {
  match @jumps {
    :followed => true
    :left_out => false
    :at_most(limit) => context.jump_count < limit
  }
}

fn Query.may_begin_climbing(self) -> Bool {
  if @direction is :forward { @rule.may_begin_inside } else { @rule.may_end_inside }
}

fn Query.may_end_descending(self) -> Bool {
  if @direction is :forward { @rule.may_end_inside } else { @rule.may_begin_inside }
}

// A search that may end descending has no use for `staying`, which saves visiting stops twice.
fn Query.first_context(self) -> Context {
  if @may_begin_climbing() { return Context { phase: :climbing } }
  Context { phase: if @may_end_descending() { :descending } else { :staying } }
}

// Whether the search has descended where only a jump can make its path obey the rule. Until then,
// the nodes that it visits aren't answers.
fn Query.needs_jump(self, context: Context) -> Bool {
  context.phase is :descending and not @may_end_descending()
}

// Returns the search's context once it has followed a link, or none if it mustn't follow it.
fn Query.context_after(self, context: Context, role: Role) -> Context? {
  if role is :level | :summary(_) { return context }
  if role is :jump {
    if not @may_jump(context) { return none }
    jump_count = if @jumps is :at_most(_) { context.jump_count + 1 } else { 0 }
    return Context { phase: :climbing, jump_count }
  }

  is_descent = (role is :enter) == (@direction is :forward)
  if not is_descent {
    return if context.phase is :climbing { context } else { none }
  }

  if not @may_end_descending() and not @may_jump(context) { return none }
  Context { ..context, phase: :descending }
}

// What a query found. `arrivals` has each node that's an answer, nearest first, with the position
// of the first visit to that node by a path that obeys the rule.
pub type Found {
  pub readonly query: Query,
  visits: List<Visit>,
  pub readonly arrivals: Map<Size, Size>,
  network: ProofOnly<Network>,
  // The jumps on the way to each visit, if the search only watched the query's limit.
  watched_jumps: ProofOnly<List<JumpCount>?> = proof_only(none),
}
  claim @is_sound(@network)

// Whether a visit to the place finds a node that the query asks about.
fn Query.is_answer(self, network: Network, place: Place) -> Bool {
  place.stop < network.node_count and @asks_about(place.stop) and not @needs_jump(context_of(place))
}

// Records the latest visit if it's the first answer at its node, and says whether it was.
fn Query.note_arrival(
  self,
  network: Network,
  edit arrivals: Map<Size, Size>,
  visits: [Visit],
) -> Bool {
  proved require visits.size > 0

  // This condition can't be a `proved require`, since it calls `is_answer`, as the code does. An
  // importer that says `must terminate` or `must not panic` would then be refused.
  claim if @lists_arrivals(network, old arrivals, visits[..visits.size - 1]) {
    @lists_arrivals(network, arrivals, visits)
  }

  claim arrivals.size == (old arrivals).size + if result { 1 } else { 0 }
  claim every node, at in arrivals {
    (old arrivals).get(node) == at or (result and at == visits.size - 1)
  }

  place = visits[visits.size - 1].place
  if not @is_answer(network, place) or arrivals.has(place.stop) { return false }
  arrivals[place.stop] = visits.size - 1
  true
}

// The links at a stop that are worth following into a context. Where the search will need a jump,
// it only takes those that lead to one.
inline fn Query.links_into(
  self,
  network: Network,
  stop: Size,
  context: Context,
) -> read LinkGroups? {
  from network
  proved require stop < network.outgoing.size

  if @needs_jump(context) { @approaches(network).get(stop) } else { @links_at(network, stop) }
}

// Offers each link that the query may follow from the latest visit.
fn Query.extend(self, network: Network, edit search: Search, visit: Size) {
  proved require network.is_finished
  proved require visit == search.visits.size - 1
    and search.visits[visit].place.stop < network.outgoing.size
    and search.visits[visit].place.context < context_bound(visit)
  claim @grows_soundly(network, old search, search)
  claim @is_extended(network, search, search.visits[visit])

  @follow_group(network, edit search, visit, :level)
  @follow_group(network, edit search, visit, :enter)
  @follow_group(network, edit search, visit, :leave)
  @follow_group(network, edit search, visit, :jump)
}

// Offers the links in one role's group. If the query may not follow them, it never looks at them.
// It's inline so that each role gets its own code, which saves a tenth of a query's work.
inline fn Query.follow_group(self, network: Network, edit search: Search, visit: Size, role: Role) {
  proved require network.is_finished
  proved require visit == search.visits.size - 1
    and search.visits[visit].place.stop < network.outgoing.size
    and search.visits[visit].place.context < context_bound(visit)
  claim @grows_soundly(network, old search, search)
  claim @has_followed_group(network, search, search.visits[visit], role)

  place = search.visits[visit].place
  context = @context_after(context_of(place), role) else return
  proof @only_dead_ends_are_skipped(network, place, role, context)
  groups = @links_into(network, place.stop, context) else return
  positions = groups.group(role)

  // Without this step, an importer's claims can't name a query that its code doesn't make.
  prove every at in positions { at < network.links.size }

  // Without this step, the loop's proof takes a long search.
  prove every at in positions {
    network.links[at].near_end(@direction) == place.stop
      and network.links[at].far_end(@direction) < network.outgoing.size
      and @context_after(context_of(place), network.links[at].role) == context
  }

  for index, at in positions {
    invariant @grows_soundly(network, old search, search)
    invariant every done in positions[..index] {
      was_offered(
        search,
        State { context, stop: network.links[done].far_end(@direction) },
        search.visits[visit].length + network.links[done].length,
      )
    }

    link = network.links[at]
    stop = if @direction is :forward { link.to } else { link.from }
    search.follow(Step { visit, link: at }, link.length, context.place_at(stop))
  }
}

// A path's links, in order, and the number of edges that they stand for. `start` is the query's
// start that's at one end of it.
pub data Route { start: Size, links: List<Link>, length: Length }

// Returns the shortest way that the query found between its starts and a node.
pub fn Found.route(self, network: Network, node: Size) -> Route? {
  proved require @is_about(network)
  claim (result is not none) == @arrivals.has(node)
  claim if result is some(route) {
    @query.starts.has(route.start) and @query.connects(network, route.links, route.start, node)
  }

  claim if result is some(route) {
    route.length == capped(route_length(route.links)) and route.length == @distance(node)
  }

  var at = try @arrivals.get(node), links = List<Link>()
  length = @visits[at].length
  while @visits[at].last is some(step) {
    // The links so far are the rest of a route that obeys the rule.
    invariant at < @visits.size
      and @searched().leads_on(network, links, state_of(@visits[at]), node)
    invariant if @watched_jumps is some(counts) {
      allows_jumps(@query.jumps, counts[at] + turns(@query.in_order(links)).jump_count)
    }

    invariant length == capped(@visits[at].length + route_length(links))
    invariant links.size + at < @visits.size
    decreases at

    proof @searched().step_back(
      network,
      links,
      state_of(@visits[step.visit]),
      network.links[step.link],
      state_of(@visits[at]),
      node,
    )
    links.push(network.links[step.link])
    at = step.visit
  }

  if @query.direction is :forward { links.reverse() }
  Route { start: @visits[at].place.stop, links, length }
}
