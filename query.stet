// Searches a network from some of its nodes.

import ./network { Link, Network, Role }
import ./paths { Rule }
import ./search { Length, Place, Search, Step, Visit }

pub type Direction = forward | backward

fn Direction.links_at(self, network: Network, stop: Size) -> [Size] {
  match self {
    :forward => network.outgoing[stop]
    :backward => network.incoming[stop]
  }
}

fn Direction.far_end(self, link: Link) -> Size {
  match self {
    :forward => link.to
    :backward => link.from
  }
}

// A path has all its unopened closings before all its unclosed openings. So from either end, a
// search may first climb out of sections and then descend into others, but never the reverse. These
// are its two contexts.
const climbing = 0
const descending = 1

// Returns the search's context once it has followed a link, or none if it mustn't follow it.
fn context_after(context: Size, role: Role, direction: Direction, rule: Rule) -> Size? {
  if role is :level | :summary(_) { return context }
  is_allowed = if role is :enter { rule.may_end_inside } else { rule.may_begin_inside }
  if not is_allowed { return none }

  descends = (role is :enter) == (direction is :forward)
  if descends { descending } else if context == climbing { climbing } else { none }
}

// What a query found. `arrivals` has each node that it reached, nearest first, with the position of
// the first visit to that node.
pub type Found { direction: Direction, visits: List<Visit>, pub readonly arrivals: Map<Size, Size> }

// If there's a goal, the search stops as soon as it gets there.
pub fn explore(
  network: Network,
  starts: [Size],
  direction: Direction,
  rule: Rule,
  goal: Size? = none,
) -> Found {
  var search = Search(), arrivals = Map<Size, Size>()

  // A search that can never climb needs only one context, which saves visiting stops twice.
  first = if direction is :forward and not rule.may_begin_inside { descending } else { climbing }
  for start in starts { search.begin_at(Place { context: first, stop: start }) }
  while search.next() is some(visit) {
    place = search.visits[visit].place
    if place.stop < network.node_count and not arrivals.has(place.stop) {
      arrivals[place.stop] = visit
    }

    if goal == place.stop { break }

    for at in direction.links_at(network, place.stop) {
      link = network.links[at]
      context = context_after(place.context, link.role, direction, rule) else continue
      next = Place { context, stop: direction.far_end(link) }
      search.follow(Step { visit, link: at }, link.length, next)
    }
  }

  Found { direction, visits: search.visits, arrivals }
}

// The positions of a path's links, in order, and the number of edges that they stand for.
pub data Route { links: List<Size>, length: Length }

// Returns the shortest way that the query found between its starts and a node.
pub fn Found.route(self, node: Size) -> Route? {
  var visit = @visits[try @arrivals.get(node)]
  var route = Route { links: [], length: visit.length }
  while visit.last is some(step) {
    route.links.push(step.link)
    visit = @visits[step.visit]
  }

  if @direction is :forward { route.links.reverse() }
  route
}
