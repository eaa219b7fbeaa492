// The graph in the form that queries search: stops, joined by links.
//
// The first stops are the graph's nodes. The rest are doors, one for each node and tag that an
// opening edge leads to. A caller is linked to its door, and a summary links the door to each node
// where a path that goes in by it can come out again. Callers that use the same door share its
// summaries, so m callers and n returns take m + n links and not m * n.

import ./paths { Edge, NumberedEdge }
import ./search { Length, Place, Search, Step, Visit, total_length }

// - level: a plain edge, or an opening edge that leads to its door.
// - summary: a balanced stretch from a door's entry, and then a closing edge with the door's tag.
//   It holds the stretch's position.
// - enter: an opening edge that will never be closed.
// - leave: a closing edge that was never opened.
pub type Role = level | summary(Size) | enter | leave

// `edge` is the position of the last edge that the link stands for.
pub data Link { from: Size, to: Size, edge: Size, role: Role, length: Length = 1 }

pub type Network {
  pub readonly node_count: Size,
  pub readonly edges: List<NumberedEdge>,
  pub readonly links: List<Link> = [],
  // For each stop, the positions of the links that leave it, and of those that lead to it.
  pub readonly outgoing: List<List<Size>>,
  pub readonly incoming: List<List<Size>>,
  // The shortest way from each entry to each stop that it reaches with nothing else left open. A
  // stretch's context is its entry.
  pub readonly stretches: List<Visit> = [],
}

// For one node, the stop of the door that each tag has there.
type Doors = Map<Size, Size>

// For one node, the positions of the closing edges that leave it with each tag.
type Closings = Map<Size, List<Size>>

pub fn Network.new(node_count: Size, take edges: List<NumberedEdge>) -> Network {
  no_links = List.filled(node_count, List<Size>())
  var network = Network { node_count, edges, outgoing: no_links, incoming: no_links }
  doors = network.add_level_links()
  network.add_summaries(doors, closings_by_node(node_count, network.edges))

  // These come last, so that no stretch follows one.
  network.add_unmatched_links()
  network
}

fn Network.add(edit self, link: Link) {
  @outgoing[link.from].push(@links.size)
  @incoming[link.to].push(@links.size)
  @links.push(link)
}

fn Network.add_stop(edit self) -> Size {
  @outgoing.push([])
  @incoming.push([])
  @outgoing.size - 1
}

// Also adds the doors, and returns each node's.
fn Network.add_level_links(edit self) -> List<Doors> {
  var doors = List.filled(@node_count, Doors())
  for edge in 0..@edges.size {
    Edge { from, to, kind } = @edges[edge]
    match kind {
      :plain => @add(Link { from, to, edge, role: :level })
      :open(tag) => {
        if not doors[to].has(tag) { doors[to][tag] = @add_stop() }
        @add(Link { from, to: doors[to][tag], edge, role: :level })
      }
      :close(_) => {}
    }
  }

  doors
}

fn Network.add_unmatched_links(edit self) {
  for edge in 0..@edges.size {
    Edge { from, to, kind } = @edges[edge]
    match kind {
      :plain => {}
      :open(_) => @add(Link { from, to, edge, role: :enter })
      :close(_) => @add(Link { from, to, edge, role: :leave })
    }
  }
}

fn closings_by_node(node_count: Size, edges: [NumberedEdge]) -> List<Closings> {
  var closings = List.filled(node_count, Closings())
  for at, edge in edges {
    if edge.kind is :close(tag) { closings[edge.from].get_or_insert(tag, []).push(at) }
  }

  closings
}

// Returns each door together with each closing edge that has its tag. An entry or an exit may have
// a tag for every caller in the graph, so this goes through whichever has fewer.
fn matching_pairs(doors: Doors, closings: Closings) -> List<(Size, Size)> {
  var pairs = List<(Size, Size)>()
  tags = if doors.size < closings.size { doors.keys() } else { closings.keys() }
  for tag in tags {
    door = doors.get(tag) else continue
    edges = closings.get(tag) else continue
    for edge in edges { pairs.push((door, edge)) }
  }

  pairs
}

// Searches from all the entries at once. Each new summary lets the stretches that have reached its
// door go further, which may lead to more summaries. Recursion needs no special care, since each
// entry visits each stop only once.
fn Network.add_summaries(edit self, doors: [Doors], closings: [Closings]) {
  var search = Search(), summarized = Set<(Size, Size)>()
  var waiting = List.filled(@outgoing.size, List<Size>())  // The stretches that end at each door.
  for entry in 0..@node_count {
    if not doors[entry].is_empty() { search.begin_at(Place { context: entry, stop: entry }) }
  }

  while search.next() is some(stretch) {
    Visit { place, length, .. } = search.visits[stretch]
    for link in @outgoing[place.stop] { @extend(edit search, Step { visit: stretch, link }) }
    if place.stop >= @node_count {
      waiting[place.stop].push(stretch)
      continue
    }

    for (door, edge) in matching_pairs(doors[place.context], closings[place.stop]) {
      to = @edges[edge].to

      // Stretches come shortest first, so a later summary with the same ends is no better.
      if not summarized.add((door, to)) { continue }
      link = @links.size
      @add(Link { from: door, to, edge, role: :summary(stretch), length: total_length(length, 1) })
      for visit in waiting[door] { @extend(edit search, Step { visit, link }) }
    }
  }

  @stretches = search.visits
}

fn Network.extend(self, edit search: Search, step: Step) {
  link = @links[step.link]
  entry = search.visits[step.visit].place.context
  search.follow(step, link.length, Place { context: entry, stop: link.to })
}
