// Searches a network from some of its nodes.

import ./network { Link, Network }
import ./paths { Rule }
import ./search { Length, Place, Search, Step, Visit }

pub type Direction = forward | backward

fn Direction.links_at(self, network: Network, stop: Size) -> [Size] {
  match self {
    :forward => network.outgoing[stop]
    :backward => network.incoming[stop]
  }
}

fn Direction.far_end(self, link: Link) -> Size {
  match self {
    :forward => link.to
    :backward => link.from
  }
}

// What a query found. `arrivals` has each node that it reached, nearest first, with the position of
// the first visit to that node.
pub type Found { direction: Direction, visits: List<Visit>, pub readonly arrivals: Map<Size, Size> }

// If there's a goal, the search stops as soon as it gets there.
pub fn explore(
  network: Network,
  starts: [Size],
  direction: Direction,
  rule: Rule,
  goal: Size? = none,
) -> Found {
  var search = Search(), arrivals = Map<Size, Size>()
  for start in starts { search.begin_at(Place { context: 0, stop: start }) }
  while search.next() is some(visit) {
    place = search.visits[visit].place
    if place.stop < network.node_count { arrivals[place.stop] = visit }
    if goal == place.stop { break }

    for at in direction.links_at(network, place.stop) {
      link = network.links[at]
      if link.role is :enter and not rule.may_end_inside { continue }
      search.follow(Step { visit, link: at }, link.length, Place {
        context: 0,
        stop: direction.far_end(link),
      })
    }
  }

  Found { direction, visits: search.visits, arrivals }
}

// The positions of a path's links, in order, and the number of edges that they stand for.
pub data Route { links: List<Size>, length: Length }

// Returns the shortest way that the query found between its starts and a node.
pub fn Found.route(self, node: Size) -> Route? {
  var visit = @visits[try @arrivals.get(node)]
  var route = Route { links: [], length: visit.length }
  while visit.last is some(step) {
    route.links.push(step.link)
    visit = @visits[step.visit]
  }

  if @direction is :forward { route.links.reverse() }
  route
}
