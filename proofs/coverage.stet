// Shows that every path has a route that's no longer, by building one as the path goes along. An
// opening edge adds an `enter` link. If it's closed later, that link and all that came after it
// give way to a summary.

part of routes

pub spec fn route_for(network: Network, path: [NumberedEdge]) -> [Link] {
  edge = path.last() else return []
  with_edge(network, route_for(network, path[..path.size - 1]), edge)
}

spec fn with_edge(network: Network, links: [Link], edge: NumberedEdge) -> [Link] {
  opaque

  if edge.kind is :close(_)
      and links.find_last_where(link => is_turn(link)) is some(at)
      and links[at].role is :enter {
    return links[..at] + summarized(network, links[at], links[at + 1..], edge.to)
  }

  role: Role = match edge.kind {
    :plain => :level
    :open(_) => :enter
    :close(_) => :leave
    :jump => :jump
  }

  link = network.links.first_where(
    link => link.role == role and network.edges.get(link.edge) == edge
  ) else return []
  links + [link]
}

// The link to an opening's door, and a summary from there to a node that's as short as going
// through `inside`.
spec fn summarized(network: Network, opening: Link, inside: [Link], to: Size) -> [Link] {
  opaque

  to_door = network.links.first_where(link => link.role is :level and link.edge == opening.edge)
    else return []
  summary = network.links.first_where(
    link => link.from == to_door.to and link.to == to and link.length <= route_length(inside) + 1
  ) else return []
  [to_door, summary]
}

spec fn is_level_route(network: Network, links: [Link], from: Int, to: Int) -> Bool {
  is_chain(network, links, from, to) and every link in links { not is_turn(link) }
}

proof fn level_route_has_stretch(network: Network, links: [Link], entry: Size, to: Size) {
  require network.has_all_summaries(), is_level_route(network, links, entry, to)
  require has_place(network.stretches, Place { context: entry, stop: entry }, 0)
  claim has_place(network.stretches, Place { context: entry, stop: to }, route_length(links))

  if links.last() is some(link) {
    level_route_has_stretch(network, links[..links.size - 1], entry, link.from)
  }
}

proof fn section_has_summary(
  network: Network,
  opening: Link,
  inside: [Link],
  closing: NumberedEdge,
  tag: Size,
) {
  require network.is_sound(), network.is_complete()
  require network.links.has(opening), opening.role is :enter
  require network.edges.get(opening.edge) is some(edge) and edge.kind == :open(tag)
  require is_level_route(network, inside, opening.to, closing.from)
  require network.edges.has(closing), closing.kind == :close(tag)
  claim is_level_route(
    network,
    summarized(network, opening, inside, closing.to),
    opening.from,
    closing.to,
  )
  claim route_length(summarized(network, opening, inside, closing.to)) <= route_length(inside) + 2

  if network.links.first_where(link => link.role is :level and link.edge == opening.edge)
      is some(to_door) {
    prove network.is_door(to_door.to, opening.to, tag)
    level_route_has_stretch(network, inside, opening.to, closing.from)
  }
}

proof fn level_links_change_nothing(network: Network, first: [Link], second: [Link]) {
  require every link in second { not is_turn(link) }
  claim entered(network, first + second) == entered(network, first)
  claim turns(first + second) == turns(first)

  if second.size > 0 {
    level_links_change_nothing(network, first, second[..second.size - 1])
  }
}

// The route ends where the walker is, and has entered what the walker has left open.
spec fn keeps_up(
  network: Network,
  links: [Link],
  from: Size,
  at: NumberedPosition,
  rule: Rule,
) -> Bool {
  is_route(network, links, from, at.node, midway(rule))
    and entered(network, links) == at.unclosed
    and turns(links).has_jump() == at.has_jumped
}

proof fn closing_keeps_up(
  network: Network,
  links: [Link],
  from: Size,
  at: NumberedPosition,
  edge: NumberedEdge,
  rule: Rule,
  last: Int,
) {
  require network.is_sound(), network.is_complete(), network.edges.has(edge)
  require keeps_up(network, links, from, at, rule)
  require edge.kind is :close(_), 0 <= last < links.size, links[last].role is :enter
  require every later in last + 1..links.size { not is_turn(links[later]) }

  spec closed = links[..last] + summarized(network, links[last], links[last + 1..], edge.to)
  claim if after_edge(at, edge, rule is :partial) is some(next) {
    keeps_up(network, closed, from, next, rule)
      and route_length(closed) <= route_length(links) + 1
      and turns(closed).jump_count == turns(links).jump_count
  }

  if after_edge(at, edge, rule is :partial) is some(next) and edge.kind is :close(tag) {
    inside = links[last + 1..]
    summary = summarized(network, links[last], inside, edge.to)
    level_links_change_nothing(network, links[..last + 1], inside)
    prove links == links[..last + 1] + inside
    prove turns(links) == turns(links[..last]).then(turn_of(links[last]))
    prove at.unclosed == entered(network, links[..last + 1])
    prove at.unclosed == entered(network, links[..last]) + [tag]

    // What came after the last turn is a level route, so the network has summarized it.
    prove is_level_route(network, inside, links[last].to, edge.from)
    section_has_summary(network, links[last], inside, edge, tag)
    level_links_change_nothing(network, links[..last], summary)
    prove is_chain(network, closed, from, edge.to)
  }
}

proof fn edge_keeps_up(
  network: Network,
  links: [Link],
  from: Size,
  at: NumberedPosition,
  edge: NumberedEdge,
  rule: Rule,
) {
  require network.is_sound(), network.is_complete(), network.edges.has(edge)
  require keeps_up(network, links, from, at, rule)
  claim if after_edge(at, edge, rule is :partial) is some(next) {
    keeps_up(network, with_edge(network, links, edge), from, next, rule)
      and route_length(with_edge(network, links, edge)) <= route_length(links) + 1
      and turns(with_edge(network, links, edge)).jump_count
        == turns(links).jump_count + jump_count([edge])
  }

  unfold with_edge(network, links, edge)
  last_turn_is_open(network, links)
  if links.find_last_where(link => is_turn(link)) is some(last) {
    level_links_change_nothing(network, links[..last + 1], links[last + 1..])
    prove links == links[..last + 1] + links[last + 1..]
    prove turns(links).last == links[last].role
    if edge.kind is :close(_) and links[last].role is :enter {
      closing_keeps_up(network, links, from, at, edge, rule, last)
    }
  } else {
    level_links_change_nothing(network, [], links)
  }
}

proof fn route_keeps_up(network: Network, path: [NumberedEdge], from: Size, rule: Rule) {
  require network.is_sound(), network.is_complete(), every edge in path { network.edges.has(edge) }
  claim if after_path(NumberedPosition { node: from }, path, rule is :partial) is some(end) {
    keeps_up(network, route_for(network, path), from, end, rule)
      and route_length(route_for(network, path)) <= path.size
      and turns(route_for(network, path)).jump_count == jump_count(path)
  }

  if path.last() is some(edge) {
    before = path[..path.size - 1]
    route_keeps_up(network, before, from, rule)
    if after_path(NumberedPosition { node: from }, before, rule is :partial) is some(at) {
      edge_keeps_up(network, route_for(network, before), from, at, edge, rule)
    }
  }
}

pub proof fn path_has_route(
  network: Network,
  path: [NumberedEdge],
  from: Size,
  to: Size,
  rule: Rule,
) {
  require network.is_sound(), network.is_complete(), is_path(network.edges, path, from, to, rule)
  claim is_route(network, route_for(network, path), from, to, rule)
  claim route_length(route_for(network, path)) <= path.size
  claim turns(route_for(network, path)).jump_count == jump_count(path)

  route_keeps_up(network, path, from, rule)
  last_turn_is_open(network, route_for(network, path))
}
