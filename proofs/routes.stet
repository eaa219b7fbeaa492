// Relates the network's routes, which are chains of links, to the graph's paths.

part coverage, turns

import ../network { Link, Network, Role }
import ../search { Place, capped, has_place }
import ../paths {
  NumberedEdge, NumberedPosition, Position, Rule, after_edge, after_path, has_jump, is_path,
  jump_count, jumps_are_remembered, walks_inside, walks_join,
}

// The links lead from one stop to the other.
pub spec fn is_chain(network: Network, links: [Link], from: Int, to: Int) -> Bool {
  (every link in links { network.links.has(link) })
    and (if links.size == 0 {
      from == to
    } else {
      links[0].from == from and links[links.size - 1].to == to
    })
    and every at in 1..links.size { links[at - 1].to == links[at].from }
}

pub spec fn is_route(network: Network, links: [Link], from: Int, to: Int, rule: Rule) -> Bool {
  is_chain(network, links, from, to) and turns(links).obeys(rule)
}

// The edges that a stretch, a link and a route stand for.

pub spec fn stretch_edges(network: Network, at: Int) -> [NumberedEdge] {
  decreases max(at, 0)

  stretch = network.stretches.get(at) else return []
  step = stretch.last else return []
  link = network.links.get(step.link) else return []
  edge = network.edges.get(link.edge) else return []
  before = if step.visit < at { stretch_edges(network, step.visit) } else { [] }
  inside = if link.role is :summary(inner) and inner < at {
    stretch_edges(network, inner)
  } else {
    []
  }

  before + inside + [edge]
}

pub spec fn link_edges(network: Network, link: Link) -> [NumberedEdge] {
  edge = network.edges.get(link.edge) else return []
  if link.role is :summary(inner) { stretch_edges(network, inner) + [edge] } else { [edge] }
}

pub spec fn route_edges(network: Network, links: [Link]) -> [NumberedEdge] {
  links.flat_map(link => link_edges(network, link))
}

// What a route's links say that they add up to. It's exact until it reaches `too_long`.
pub spec fn route_length(links: [Link]) -> Int { links.sum(link => link.length) }

proof fn stretch_is_measured(network: Network, at: Int) {
  require network.is_sound(), 0 <= at < network.stretches.size
  decreases at
  claim network.stretches[at].length == capped(stretch_edges(network, at).size)

  if network.stretches[at].last is some(step) {
    stretch_is_measured(network, step.visit)
    if network.links[step.link].role is :summary(inner) { stretch_is_measured(network, inner) }
  }
}

pub proof fn route_is_measured(network: Network, links: [Link]) {
  require network.is_sound(), every link in links { network.links.has(link) }
  claim capped(route_length(links)) == capped(route_edges(network, links).size)

  if links.last() is some(link) {
    before = links[..links.size - 1]
    route_is_measured(network, before)
    if link.role is :summary(inner) { stretch_is_measured(network, inner) }
  }
}

proof fn stretch_has_no_jump(network: Network, at: Int) {
  require network.is_sound(), 0 <= at < network.stretches.size
  decreases at
  claim jump_count(stretch_edges(network, at)) == 0

  if network.stretches[at].last is some(step) {
    stretch_has_no_jump(network, step.visit)
    if network.links[step.link].role is :summary(inner) { stretch_has_no_jump(network, inner) }
  }
}

// No jump hides inside a summary.
proof fn route_counts_its_jumps(network: Network, links: [Link]) {
  require network.is_sound(), every link in links { network.links.has(link) }
  claim jump_count(route_edges(network, links)) == turns(links).jump_count

  if links.last() is some(link) {
    route_counts_its_jumps(network, links[..links.size - 1])
    if link.role is :summary(inner) { stretch_has_no_jump(network, inner) }
  }
}

// The tags of the sections that a route has entered since it last left one or jumped.
spec fn entered(network: Network, links: [Link]) -> [Size] {
  link = links.last() else return []
  if link.role is :leave | :jump { return [] }
  before = entered(network, links[..links.size - 1])
  if link.role is :enter
      and network.edges.get(link.edge) is some(edge)
      and edge.kind is :open(tag) {
    before + [tag]
  } else {
    before
  }
}

// Being at a door is being at its entry, with its tag open.
spec fn position(
  network: Network,
  stop: Size,
  outer: [Size],
  has_jumped: Bool,
) -> NumberedPosition {
  door = network.doors.get(stop - network.node_count)
    else return Position { node: stop, unclosed: outer, has_jumped }
  Position { node: door.entry, unclosed: outer + [door.tag], has_jumped }
}

spec fn is_balanced(network: Network, at: Int) -> Bool {
  network.stretches.get(at) is some(stretch)
    and (every edge in stretch_edges(network, at) { network.edges.has(edge) })
    and after_path(
      position(network, stretch.place.context, [], false),
      stretch_edges(network, at),
      false,
    ) == some(position(network, stretch.place.stop, [], false))
}

proof fn level_link_is_walked(
  network: Network,
  link: Link,
  outer: [Size],
  has_jumped: Bool,
  may_begin_inside: Bool,
) {
  require network.is_sound(), network.links.has(link)
  require link.role is :level or (link.role is :summary(inner) and is_balanced(network, inner))
  claim every edge in link_edges(network, link) { network.edges.has(edge) }
  claim after_path(
    position(network, link.from, outer, has_jumped),
    link_edges(network, link),
    may_begin_inside,
  ) == some(position(network, link.to, outer, has_jumped))

  if link.role is :summary(inner) {
    walks_inside(
      position(network, link.from, outer, has_jumped),
      stretch_edges(network, inner),
      may_begin_inside,
    )
  }
}

proof fn stretch_is_balanced(network: Network, at: Int) {
  require network.is_sound(), 0 <= at < network.stretches.size
  decreases at
  claim is_balanced(network, at)

  stretch = network.stretches[at]
  if stretch.last is some(step) {
    link = network.links[step.link]
    stretch_is_balanced(network, step.visit)
    if link.role is :summary(inner) { stretch_is_balanced(network, inner) }
    level_link_is_walked(network, link, [], false, false)
    walks_join(
      position(network, stretch.place.context, [], false),
      stretch_edges(network, step.visit),
      link_edges(network, link),
      false,
    )
  }
}

proof fn last_turn_is_open(network: Network, links: [Link]) {
  require network.is_sound(), every link in links { network.links.has(link) }
  claim (entered(network, links).size > 0) == (turns(links).last is some(:enter))

  if links.size > 0 { last_turn_is_open(network, links[..links.size - 1]) }
}

// A path's beginning may have entries that it goes on to finish or abandon.
spec fn midway(rule: Rule) -> Rule {
  if rule is :balanced { :unfinished } else { rule }
}

proof fn route_is_walked(network: Network, links: [Link], from: Size, to: Size, rule: Rule) {
  require network.is_sound(), is_route(network, links, from, to, midway(rule))
  claim every edge in route_edges(network, links) { network.edges.has(edge) }
  claim after_path(
    position(network, from, [], false),
    route_edges(network, links),
    rule is :partial,
  ) == some(position(network, to, entered(network, links), turns(links).has_jump()))

  if links.last() is some(link) {
    before = links[..links.size - 1]
    route_is_walked(network, before, from, link.from, rule)
    prove route_edges(network, links) == route_edges(network, before) + link_edges(network, link)
    walks_join(
      position(network, from, [], false),
      route_edges(network, before),
      link_edges(network, link),
      rule is :partial,
    )
    if link.role is :summary(inner) { stretch_is_balanced(network, inner) }
    if link.role is :level | :summary(_) {
      level_link_is_walked(
        network,
        link,
        entered(network, before),
        turns(before).has_jump(),
        rule is :partial,
      )
    }

    if link.role is :leave { last_turn_is_open(network, before) }
  }
}

// Every route between two nodes stands for a path.
pub proof fn route_is_path(network: Network, links: [Link], from: Size, to: Size, rule: Rule) {
  require network.is_sound(), is_route(network, links, from, to, rule)
  require from < network.node_count, to < network.node_count
  claim is_path(network.edges, route_edges(network, links), from, to, rule)
  claim jump_count(route_edges(network, links)) == turns(links).jump_count

  route_is_walked(network, links, from, to, rule)
  last_turn_is_open(network, links)
  route_counts_its_jumps(network, links)
}
