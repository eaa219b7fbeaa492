// The graph in the form that queries search: stops, joined by links.
//
// The first stops are the graph's nodes. The rest are doors, one for each node and tag that an
// opening edge leads to. A caller is linked to its door, and a summary links the door to each node
// where a path that goes in by it can come out again. Callers that use the same door share its
// summaries, so m callers and n returns take m + n links and not m * n.

import ./paths { Edge, NumberedEdge }
import ./search { Length, Place, Search, Step, Visit, total_length }

data Door { entry: Size, tag: Size }

// - level: a plain edge, or an opening edge that leads to its door.
// - summary: a balanced stretch from a door's entry, and then a closing edge with the door's tag.
//   It holds the stretch's position.
// - enter: an opening edge that will never be closed.
// - leave: a closing edge that was never opened.
pub type Role = level | summary(Size) | enter | leave

// `edge` is the position of the last edge that the link stands for.
pub data Link { from: Size, to: Size, edge: Size, role: Role, length: Length = 1 }

pub type Network {
  pub readonly node_count: Size,
  pub readonly edges: List<NumberedEdge>,
  doors: Set<Door> = Set(),
  pub readonly links: List<Link> = [],
  // For each stop, the positions of the links that leave it, and of those that lead to it.
  pub readonly outgoing: List<List<Size>>,
  pub readonly incoming: List<List<Size>>,
  // The shortest way from each entry to each stop that it reaches with nothing else left open. A
  // stretch's context is its entry.
  pub readonly stretches: List<Visit> = [],
}

pub fn Network.new(node_count: Size, take edges: List<NumberedEdge>) -> Network {
  no_links = List.filled(node_count, List<Size>())
  var network = Network { node_count, edges, outgoing: no_links, incoming: no_links }
  for at in 0..network.edges.size { network.link_edge(at) }
  network.summarize()
  network
}

fn Network.link_edge(edit self, at: Size) {
  Edge { from, to, kind } = @edges[at]
  match kind {
    :plain => @add(Link { from, to, edge: at, role: :level })
    :open(tag) => {
      door = @add_door(Door { entry: to, tag })
      @add(Link { from, to: door, edge: at, role: :level })
      @add(Link { from, to, edge: at, role: :enter })
    }
    :close(_) => @add(Link { from, to, edge: at, role: :leave })
  }
}

fn Network.add(edit self, link: Link) {
  @outgoing[link.from].push(@links.size)
  @incoming[link.to].push(@links.size)
  @links.push(link)
}

// Returns the door's stop, after adding it if it's new.
fn Network.add_door(edit self, door: Door) -> Size {
  if @stop_of(door) is some(stop) { return stop }
  @doors.add(door)
  @outgoing.push([])
  @incoming.push([])
  @outgoing.size - 1
}

fn Network.stop_of(self, door: Door) -> Size? { @node_count + try @doors.position(door) }

// Searches from all the entries at once. Each new summary lets the stretches that have reached its
// door go further, which may lead to more summaries. Recursion needs no special care, since each
// entry visits each stop only once.
fn Network.summarize(edit self) {
  var closings = List.filled(@outgoing.size, List<(Size, Size)>())
  for at, edge in @edges {
    if edge.kind is :close(tag) { closings[edge.from].push((at, tag)) }
  }

  var search = Search()
  var waiting = List.filled(@outgoing.size, List<Size>()), summarized = Set<(Size, Size)>()
  for door in @doors {
    search.begin_at(Place { context: door.entry, stop: door.entry })
  }

  while search.next() is some(stretch) {
    Visit { place, length, .. } = search.visits[stretch]
    if place.stop >= @node_count { waiting[place.stop].push(stretch) }
    for link in @outgoing[place.stop] { @extend(edit search, Step { visit: stretch, link }) }

    for (edge, tag) in closings[place.stop] {
      door = @stop_of(Door { entry: place.context, tag }) else continue
      to = @edges[edge].to

      // Stretches come shortest first, so a later summary with the same ends is no better.
      if not summarized.add((door, to)) { continue }
      link = @links.size
      @add(Link { from: door, to, edge, role: :summary(stretch), length: total_length(length, 1) })
      for visit in waiting[door] { @extend(edit search, Step { visit, link }) }
    }
  }

  @stretches = search.visits
}

fn Network.extend(self, edit search: Search, step: Step) {
  link = @links[step.link]
  if link.role is :enter | :leave { return }
  entry = search.visits[step.visit].place.context
  search.follow(step, link.length, Place { context: entry, stop: link.to })
}
