// The graph in the form that queries search: stops, joined by links.
//
// The first stops are the graph's nodes. The rest are doors, one for each node and tag that an
// opening edge leads to. A caller is linked to its door, and a summary links the door to each node
// where a path that goes in by it can come out again. Callers that use the same door share its
// summaries, so m callers and n returns take m + n links and not m * n.

part proofs/network

import ./paths { Edge, NumberedEdge }
import ./search { Length, Place, Search, Step, Visit, has_place, total_length }

// - level: a plain edge, or an opening edge that leads to its door.
// - summary: a balanced stretch from a door's entry, and then a closing edge with the door's tag.
//   It holds the stretch's position.
// - enter: an opening edge that will never be closed.
// - leave: a closing edge that was never opened.
pub type Role = level | summary(Size) | enter | leave

// `edge` is the position of the last edge that the link stands for.
pub data Link { from: Size, to: Size, edge: Size, role: Role, length: Length = 1 }

pub data Door { entry: Size, tag: Size }

pub type Network {
  pub readonly node_count: Size,
  pub readonly edges: List<NumberedEdge>,
  pub readonly doors: ProofOnly<List<Door>> = proof_only([]),
  pub readonly links: List<Link> = [],
  // For each stop, the positions of the links that leave it, and of those that lead to it.
  pub readonly outgoing: List<List<Size>>,
  pub readonly incoming: List<List<Size>>,
  // The shortest way from each entry to each stop that it reaches with nothing else left open. A
  // stretch's context is its entry.
  pub readonly stretches: List<Visit> = [],
}
  claim every edge in @edges { edge.from < @node_count and edge.to < @node_count }
  claim @outgoing.size == @node_count + @doors.size and @incoming.size == @outgoing.size
  claim is_index(@outgoing, @links, true) and is_index(@incoming, @links, false)

// For one node, the stop of the door that each tag has there.
type Doors = Map<Size, Size>

// For one node, the positions of the closing edges that leave it with each tag.
type Closings = Map<Size, List<Size>>

pub fn Network.new(node_count: Size, take edges: List<NumberedEdge>) -> Network {
  proved require every edge in edges { edge.from < node_count and edge.to < node_count }
  claim result.node_count == node_count and result.edges == edges
  claim result.is_sound()

  no_links = List.filled(node_count, List<Size>())
  var network = Network { node_count, edges, outgoing: no_links, incoming: no_links }
  doors = network.add_level_links()
  network.add_summaries(doors, closings_by_node(node_count, network.edges))

  // These come last, so that no stretch follows one.
  network.add_unmatched_links()
  network
}

fn Network.add(edit self, link: Link) {
  claim @links == old @links + [link]
  claim @has_same_graph(old self) and @doors == old @doors and @stretches == old @stretches

  @outgoing[link.from].push(@links.size)
  @incoming[link.to].push(@links.size)
  @links.push(link)
}

// Returns the new door's stop.
fn Network.add_door(edit self, door: ProofOnly<Door>) -> Size {
  claim @doors == old @doors + [door] and result == @node_count + old @doors.size
  claim @has_same_graph(old self) and @links == old @links

  @doors = proof_only(@doors + [door])
  @outgoing.push([])
  @incoming.push([])
  @outgoing.size - 1
}

// Also adds the doors, and returns each node's.
fn Network.add_level_links(edit self) -> List<Doors> {
  proved require @links.size == 0 and @doors.size == 0
  claim @has_same_graph(old self) and @lists_doors(result)
  claim every link in @links { link.role is :level and @is_sound_link(link, []) }

  var doors = List.filled(@node_count, Doors())
  for edge in 0..@edges.size {
    invariant @has_same_graph(old self) and @lists_doors(doors)
    invariant every link in @links { link.role is :level and @is_sound_link(link, []) }

    Edge { from, to, kind } = @edges[edge]
    match kind {
      :plain => @add(Link { from, to, edge, role: :level })
      :open(tag) => {
        if not doors[to].has(tag) {
          doors[to][tag] = @add_door(proof_only(Door { entry: to, tag }))
        }

        @add(Link { from, to: doors[to][tag], edge, role: :level })
      }
      :close(_) => {}
    }
  }

  doors
}

fn Network.add_unmatched_links(edit self) {
  proved require @is_sound()
  claim @has_same_graph(old self) and @is_sound()

  for edge in 0..@edges.size {
    invariant @has_same_graph(old self) and @is_sound()

    Edge { from, to, kind } = @edges[edge]
    match kind {
      :plain => {}
      :open(_) => @add(Link { from, to, edge, role: :enter })
      :close(_) => @add(Link { from, to, edge, role: :leave })
    }
  }
}

fn closings_by_node(node_count: Size, edges: [NumberedEdge]) -> List<Closings> {
  claim result.size == node_count and lists_closings(result, edges, edges.size)

  var closings = List.filled(node_count, Closings())
  for at, edge in edges {
    invariant closings.size == node_count and lists_closings(closings, edges, at)

    if edge.kind is :close(tag) { closings[edge.from].get_or_insert(tag, []).push(at) }
  }

  closings
}

// Returns each door together with each closing edge that has its tag. An entry or an exit may have
// a tag for every caller in the graph, so this goes through whichever has fewer.
fn matching_pairs(doors: Doors, closings: Closings) -> List<(Size, Size)> {
  claim every pair in result { is_matching_pair(doors, closings, pair) }

  var pairs = List<(Size, Size)>()
  tags = if doors.size < closings.size { doors.keys() } else { closings.keys() }
  for tag in tags {
    invariant every pair in pairs { is_matching_pair(doors, closings, pair) }

    door = doors.get(tag) else continue
    edges = closings.get(tag) else continue
    pairs.append(edges.map(edge => (door, edge)))
  }

  pairs
}

// Searches from all the entries at once. Each new summary lets the stretches that have reached its
// door go further, which may lead to more summaries. Recursion needs no special care, since each
// entry visits each stop only once.
fn Network.add_summaries(edit self, doors: [Doors], closings: [Closings]) {
  proved require @lists_doors(doors)
  proved require closings.size == @node_count and lists_closings(closings, @edges, @edges.size)
  proved require every link in @links { link.role is :level and @is_sound_link(link, []) }
  claim @has_same_graph(old self) and @is_sound()

  var search = Search(), summarized = Set<(Size, Size)>()
  var waiting = List.filled(@outgoing.size, List<Size>())  // The stretches that end at each door.
  for entry in 0..@node_count {
    invariant search.visits.size == 0 and @is_sound_so_far(search)

    if not doors[entry].is_empty() { search.begin_at(Place { context: entry, stop: entry }) }
  }

  while search.next() is some(stretch) {
    invariant @has_same_graph(old self) and @doors == old @doors and @is_sound_so_far(search)
    invariant @lists_waiting(waiting, search.visits)

    Visit { place, length, .. } = search.visits[stretch]
    @extend_stretch(edit search, stretch)
    if place.stop >= @node_count {
      waiting[place.stop].push(stretch)
      continue
    }

    spec visits = search.visits
    for (door, edge) in matching_pairs(doors[place.context], closings[place.stop]) {
      invariant @has_same_graph(old self) and @doors == old @doors and @is_sound_so_far(search)
      invariant search.visits == visits

      to = @edges[edge].to

      // Stretches come shortest first, so a later summary with the same ends is no better.
      if not summarized.add((door, to)) { continue }
      summary = Link {
        from: door,
        to,
        edge,
        role: :summary(stretch),
        length: total_length(length, 1),
      }

      @add_summary(edit search, summary, waiting[door])
    }
  }

  @stretches = search.visits
}

// Offers each link that leaves a stretch's end.
fn Network.extend_stretch(self, edit search: Search, stretch: Size) {
  proved require @is_sound_so_far(search)
  claim @is_sound_so_far(search) and search.visits == old search.visits

  for link in @outgoing[search.visits[stretch].place.stop] {
    invariant @is_sound_so_far(search) and search.visits == old search.visits

    @extend(edit search, Step { visit: stretch, link })
  }
}

// Adds a summary, and offers it to each stretch that's waiting at its door.
fn Network.add_summary(edit self, edit search: Search, summary: Link, waiting: [Size]) {
  proved require @is_sound_so_far(search)
  proved require summary.role is :summary(_) and @is_sound_link(summary, search.visits)
  proved require every at in waiting {
    at < search.visits.size and search.visits[at].place.stop == summary.from
  }

  claim @has_same_graph(old self) and @doors == old @doors and @links == old @links + [summary]
  claim @is_sound_so_far(search) and search.visits == old search.visits

  @add(summary)
  for visit in waiting {
    invariant @is_sound_so_far(search) and search.visits == old search.visits

    @extend(edit search, Step { visit, link: @links.size - 1 })
  }
}

fn Network.extend(self, edit search: Search, step: Step) {
  proved require @is_sound_so_far(search)
  proved require step.visit < search.visits.size and step.link < @links.size
  proved require search.visits[step.visit].place.stop == @links[step.link].from
  claim @is_sound_so_far(search) and search.visits == old search.visits

  link = @links[step.link]
  entry = search.visits[step.visit].place.context
  search.follow(step, link.length, Place { context: entry, stop: link.to })
}
