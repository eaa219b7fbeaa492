// The graph in the form that queries search: stops, joined by links.
//
// The first stops are the graph's nodes. The rest are doors, one for each node and tag that an
// opening edge leads to. A caller is linked to its door, and a summary links the door to each node
// where a path that goes in by it can come out again. Callers that use the same door share its
// summaries, so m callers and n returns take m + n links and not m * n.

part proofs/network

import ./paths { Edge, NumberedEdge }
import ./search { Length, Place, Search, Step, Visit, has_place, total_length }

// - level: a plain edge, or an opening edge that leads to its door.
// - summary: a balanced stretch from a door's entry, and then a closing edge with the door's tag.
//   It holds the stretch's position.
// - enter: an opening edge that will never be closed.
// - leave: a closing edge that was never opened.
pub type Role = level | summary(Size) | enter | leave

// `edge` is the position of the last edge that the link stands for.
pub data Link { from: Size, to: Size, edge: Size, role: Role, length: Length = 1 }

pub data Door { entry: Size, tag: Size }

pub type Network {
  pub readonly node_count: Size,
  pub readonly edges: List<NumberedEdge>,
  pub readonly doors: ProofOnly<List<Door>> = proof_only([]),
  pub readonly links: List<Link> = [],
  // For each stop, the positions of the links that leave it, and of those that lead to it.
  pub readonly outgoing: List<List<Size>>,
  pub readonly incoming: List<List<Size>>,
  // The shortest way from each entry to each stop that it reaches with nothing else left open. A
  // stretch's context is its entry.
  pub readonly stretches: List<Visit> = [],
}
  claim every edge in @edges { edge.from < @node_count and edge.to < @node_count }
  claim @outgoing.size == @node_count + @doors.size and @incoming.size == @outgoing.size
  claim is_index(@outgoing, @links, true) and is_index(@incoming, @links, false)

// For one node, the stop of the door that each tag has there.
type Doors = Map<Size, Size>

// For one node, the positions of the closing edges that leave it with each tag.
type Closings = Map<Size, List<Size>>

pub fn Network.new(node_count: Size, take edges: List<NumberedEdge>) -> Network {
  proved require every edge in edges { edge.from < node_count and edge.to < node_count }
  claim result.node_count == node_count and result.edges == edges
  claim result.is_sound() and result.is_complete()

  no_links = List.filled(node_count, List<Size>())
  var network = Network { node_count, edges, outgoing: no_links, incoming: no_links }
  doors = network.add_level_links()
  network.add_summaries(doors, closings_by_node(node_count, network.edges))

  // These come last, so that no stretch follows one.
  network.add_unmatched_links()
  network
}

fn Network.add(edit self, link: Link) {
  proved require link.from < @outgoing.size and link.to < @outgoing.size
  claim @links == old @links + [link]
  claim @has_same_graph(old self) and @doors == old @doors and @stretches == old @stretches

  @outgoing[link.from].push(@links.size)
  @incoming[link.to].push(@links.size)
  @links.push(link)
}

// Returns the new door's stop.
fn Network.add_door(edit self, door: ProofOnly<Door>) -> Size {
  claim @doors == old @doors + [door] and result == @node_count + old @doors.size
  claim @has_same_graph(old self) and @links == old @links

  @doors = proof_only(@doors + [door])
  @outgoing.push([])
  @incoming.push([])
  @outgoing.size - 1
}

// Also adds the doors, and returns each node's.
fn Network.add_level_links(edit self) -> List<Doors> {
  proved require @links.size == 0 and @doors.size == 0
  claim @has_same_graph(old self) and @lists_doors(result) and @has_level_links(@edges.size)
  claim every link in @links { link.role is :level and @is_sound_link(link, []) }

  var doors = List.filled(@node_count, Doors())
  for edge in 0..@edges.size {
    invariant @has_same_graph(old self) and @lists_doors(doors) and @has_level_links(edge)
    invariant every link in @links { link.role is :level and @is_sound_link(link, []) }

    Edge { from, to, kind } = @edges[edge]
    match kind {
      :plain => @add(Link { from, to, edge, role: :level })
      :open(tag) => {
        if not doors[to].has(tag) {
          doors[to][tag] = @add_door(proof_only(Door { entry: to, tag }))
        }

        @add(Link { from, to: doors[to][tag], edge, role: :level })
      }
      :close(_) => {}
    }
  }

  doors
}

fn Network.add_unmatched_links(edit self) {
  proved require @is_sound() and @has_level_links(@edges.size) and @has_all_summaries()
  claim @has_same_graph(old self) and @is_sound() and @is_complete()

  for edge in 0..@edges.size {
    invariant @has_same_graph(old self) and @is_sound()
    invariant @has_level_links(@edges.size) and @has_unmatched_links(edge) and @has_all_summaries()

    Edge { from, to, kind } = @edges[edge]
    match kind {
      :plain => {}
      :open(_) => @add(Link { from, to, edge, role: :enter })
      :close(_) => @add(Link { from, to, edge, role: :leave })
    }
  }
}

fn closings_by_node(node_count: Size, edges: [NumberedEdge]) -> List<Closings> {
  proved require every edge in edges { edge.from < node_count }
  claim result.size == node_count and lists_closings(result, edges, edges.size)

  var closings = List.filled(node_count, Closings())
  for at, edge in edges {
    invariant closings.size == node_count and lists_closings(closings, edges, at)

    if edge.kind is :close(tag) { closings[edge.from].get_or_insert(tag, []).push(at) }
  }

  closings
}

// Returns each door together with each closing edge that has its tag. An entry or an exit may have
// a tag for every caller in the graph, so this goes through whichever has fewer.
fn matching_pairs(doors: Doors, closings: Closings) -> List<(Size, Size)> {
  claim every pair in result { is_matching_pair(doors, closings, pair) }
  claim every tag, _ in doors { has_pairs_for(tag, doors, closings, result) }

  var pairs = List<(Size, Size)>()
  tags = if doors.size < closings.size { doors.keys() } else { closings.keys() }
  for at, tag in tags {
    invariant every pair in pairs { is_matching_pair(doors, closings, pair) }
    invariant every done in tags[..at] { has_pairs_for(done, doors, closings, pairs) }

    door = doors.get(tag) else continue
    edges = closings.get(tag) else continue
    pairs.append(edges.map(edge => (door, edge)))
  }

  pairs
}

type Work {
  search: Search = Search(),
  // For each door, the stretches that end there.
  waiting: List<List<Size>>,
  // The two ends of each summary.
  summarized: Set<(Size, Size)> = Set(),
}

// Searches from all the entries at once. Each new summary lets the stretches that have reached its
// door go further, which may lead to more summaries. Recursion needs no special care, since each
// entry visits each stop only once.
fn Network.add_summaries(edit self, doors: [Doors], closings: [Closings]) {
  proved require @lists_doors(doors) and @has_level_links(@edges.size)
  proved require closings.size == @node_count and lists_closings(closings, @edges, @edges.size)
  proved require every link in @links { link.role is :level and @is_sound_link(link, []) }
  claim @has_same_graph(old self) and @is_sound()
  claim @has_level_links(@edges.size) and @has_all_summaries()

  var work = Work { waiting: List.filled(@outgoing.size, []) }
  for entry in 0..@node_count {
    invariant work.search.visits.size == 0 and @is_consistent(work, 0)
    invariant @has_begun(work.search, entry)

    if not doors[entry].is_empty() { work.search.begin_at(Place { context: entry, stop: entry }) }
  }

  while work.search.next() is some(stretch) {
    invariant @has_grown(old self)
      and @is_consistent(work, work.search.visits.size)
      and @has_begun(work.search, @node_count)
    invariant every visit in work.search.visits { @is_summarized(visit.place) }
    decreases @node_count * @outgoing.size - work.search.visits.size

    proof work.search.visits_are_bounded(@node_count, @outgoing.size)
    @extend_stretch(edit work, stretch)
    place = work.search.visits[stretch].place
    if place.stop < @node_count {
      pairs = matching_pairs(doors[place.context], closings[place.stop])
      spec before = self
      @close_stretch(edit work, stretch, pairs)
      proof @pairs_cover_closings(doors, closings, place, pairs)
      proof @summaries_stay(before, work.search.visits[..stretch])
    }

    prove @is_summarized(place)
  }

  @stretches = work.search.visits
}

// Offers each link that leaves the newest stretch's end. At a door, more links may follow.
fn Network.extend_stretch(self, edit work: Work, stretch: Size) {
  proved require stretch == work.search.visits.size - 1 and @is_consistent(work, stretch)
  claim @is_consistent(work, stretch + 1) and work.search.has_grown(old work.search)

  place = work.search.visits[stretch].place
  for at, link in @outgoing[place.stop] {
    invariant @is_sound_so_far(work.search) and work.search.has_grown(old work.search)
    invariant every done in @outgoing[place.stop][..at] {
      work.search.has_seen(Place { context: place.context, stop: @links[done].to })
    }

    @extend(edit work.search, Step { visit: stretch, link })
  }

  if place.stop >= @node_count { work.waiting[place.stop].push(stretch) }
}

// Makes a summary of a stretch for each door and closing edge that fit around it.
fn Network.close_stretch(edit self, edit work: Work, stretch: Size, pairs: [(Size, Size)]) {
  proved require stretch < work.search.visits.size and @is_consistent(work, work.search.visits.size)
  proved require every pair in pairs {
    @edges.get(pair.1) is some(edge)
      and @is_sound_link(
        Link { from: pair.0, to: edge.to, edge: pair.1, role: :summary(stretch) },
        work.search.visits,
      )
  }

  claim @has_grown(old self) and work.search.has_grown(old work.search)
  claim @is_consistent(work, work.search.visits.size)
  claim every pair in pairs { @has_link(pair.0, @edges[pair.1].to) }

  length = total_length(work.search.visits[stretch].length, 1)
  for at, (door, edge) in pairs {
    invariant @has_grown(old self) and work.search.has_grown(old work.search)
    invariant @is_consistent(work, work.search.visits.size)
    invariant every pair in pairs[..at] { @has_link(pair.0, @edges[pair.1].to) }

    // Stretches come shortest first, so a later summary with the same ends is no better.
    to = @edges[edge].to
    if work.summarized.has((door, to)) { continue }
    @add_summary(edit work, Link { from: door, to, edge, role: :summary(stretch), length })
  }
}

// Adds a summary, and offers it to each stretch that's waiting at its door.
fn Network.add_summary(edit self, edit work: Work, summary: Link) {
  proved require @is_consistent(work, work.search.visits.size)
  proved require summary.role is :summary(_) and @is_sound_link(summary, work.search.visits)
  claim @has_grown(old self) and work.search.has_grown(old work.search)
  claim @is_consistent(work, work.search.visits.size) and @has_link(summary.from, summary.to)

  @add(summary)
  for at, visit in work.waiting[summary.from] {
    invariant @is_sound_so_far(work.search) and work.search.has_grown(old work.search)
    invariant every done in work.waiting[summary.from][..at] {
      work.search.has_seen(Place {
        context: work.search.visits[done].place.context,
        stop: summary.to,
      })
    }

    @extend(edit work.search, Step { visit, link: @links.size - 1 })
  }

  work.summarized.add((summary.from, summary.to))
}

fn Network.extend(self, edit search: Search, step: Step) {
  proved require @is_sound_so_far(search)
  proved require step.visit < search.visits.size and step.link < @links.size
  proved require search.visits[step.visit].place.stop == @links[step.link].from
  claim @is_sound_so_far(search) and search.has_grown(old search)
  claim search.has_seen(Place {
    context: search.visits[step.visit].place.context,
    stop: @links[step.link].to,
  })

  link = @links[step.link]
  entry = search.visits[step.visit].place.context
  search.follow(step, link.length, Place { context: entry, stop: link.to })
}
