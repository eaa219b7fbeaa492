// The graph in the form that queries search: stops, joined by links.
//
// The first stops are the graph's nodes. The rest are doors, one for each node and tag that an
// opening edge leads to. A caller is linked to its door, and a summary links the door to each node
// where a path that goes in by it can come out again. Callers that use the same door share its
// summaries, so m callers and n returns take m + n links and not m * n.

part summaries, approaches, proofs/network, proofs/approaches

import ./paths { Edge, NumberedEdge }
import ./search { Length, Place, Search, Step, Visit, capped, has_place, radius, total_length }

// - level: a plain edge, or an opening edge that leads to its door.
// - summary: a balanced stretch from a door's entry, and then a closing edge with the door's tag.
//   It holds the stretch's position.
// - enter: an opening edge that will never be closed.
// - leave: a closing edge that was never opened, or whose opening was abandoned.
// - jump: a jump. It's never part of a summary, since it abandons the opening before it.
pub type Role = level | summary(Size) | enter | leave | jump

// `edge` is the position of the last edge that the link stands for.
pub data Link { from: Size, to: Size, edge: Size, role: Role, length: Length = 1 }

// Whether a search follows the links, or goes against them.
pub type Direction = forward | backward

pub data Door { entry: Size, tag: Size }

// The positions of some links, grouped so that a query can follow or skip each group as a whole. A
// shared routine has an `enter` and a `leave` link for every caller, which most queries can't take.
pub data LinkGroups {
  matched: List<Size> = [],
  entering: List<Size> = [],
  leaving: List<Size> = [],
  jumping: List<Size> = [],
}

pub fn LinkGroups.group(self, role: Role) -> edit List<Size> {
  match role {
    :level | :summary(_) => @matched
    :enter => @entering
    :leave => @leaving
    :jump => @jumping
  }
}

pub type Network {
  pub readonly node_count: Size,
  pub readonly edges: List<NumberedEdge>,
  pub readonly doors: ProofOnly<List<Door>> = proof_only([]),
  pub readonly links: List<Link> = [],
  // For each stop, the links that leave it, and those that lead to it. Once the network is
  // finished, `outgoing` leaves out the links to doors that have no summaries.
  pub readonly outgoing: List<LinkGroups>,
  pub readonly incoming: List<LinkGroups>,
  // The shortest way from each entry to each stop that it reaches with nothing else left open. A
  // stretch's context is its entry.
  pub readonly stretches: List<Visit> = [],
  // The ways to a jump, for a search that follows the edges and for one that goes against them.
  pub readonly forward_approaches: Approaches = Map(),
  pub readonly backward_approaches: Approaches = Map(),
  // Whether it has all its links and approaches. No more can be added then.
  pub readonly is_finished: ProofOnly<Bool> = proof_only(false),
}
  claim every edge in @edges { edge.from < @node_count and edge.to < @node_count }
  claim @outgoing.size == @node_count + @doors.size and @incoming.size == @outgoing.size
  claim @is_index(@outgoing, :forward) and @is_index(@incoming, :backward)
  claim if @is_finished { @has_approaches() }

// For one node, the stop of the door that each tag has there.
type Doors = Map<Size, Size>

pub fn Network.new(node_count: Size, take edges: List<NumberedEdge>) -> Network {
  proved require every edge in edges { edge.from < node_count and edge.to < node_count }
  claim result.node_count == node_count and result.edges == edges
  claim result.is_sound() and result.is_complete() and result.is_finished

  no_links = List.filled(node_count, LinkGroups {})
  var network = Network { node_count, edges, outgoing: no_links, incoming: no_links }
  doors = network.add_level_links()
  network.add_summaries(doors, closings_by_node(node_count, network.edges))
  network.add_unmatched_links()
  network.forward_approaches = network.find_approaches(:forward)
  network.backward_approaches = network.find_approaches(:backward)

  // Hiding has to come after this. Network's claim only lets `outgoing` leave out links once it's
  // finished, since until then a blind door could still be given a summary.
  network.is_finished = proof_only(true)
  network.hide_blind_doors()
  network
}

fn Network.add(edit self, link: Link) {
  proved require not @is_finished and link.from < @outgoing.size and link.to < @outgoing.size
  claim @links == old @links + [link]
  claim @has_same_graph(old self) and @doors == old @doors and @stretches == old @stretches

  @outgoing[link.from].group(link.role).push(@links.size)
  @incoming[link.to].group(link.role).push(@links.size)
  @links.push(link)
}

// Returns the new door's stop.
fn Network.add_door(edit self, door: ProofOnly<Door>) -> Size {
  proved require not @is_finished
  claim @doors == old @doors + [door] and result == @node_count + old @doors.size
  claim @has_same_graph(old self) and @links == old @links

  @doors = proof_only(@doors + [door])
  @outgoing.push(LinkGroups {})
  @incoming.push(LinkGroups {})
  @outgoing.size - 1
}

// Also adds the doors, and returns each node's.
fn Network.add_level_links(edit self) -> List<Doors> {
  proved require not @is_finished and @links.size == 0 and @doors.size == 0
  claim @has_same_graph(old self) and @lists_doors(result) and @has_level_links(@edges.size)
  claim every link in @links { link.role is :level and @is_sound_link(link, []) }

  var doors = List.filled(@node_count, Doors())
  for edge in 0..@edges.size {
    invariant @has_same_graph(old self) and @lists_doors(doors) and @has_level_links(edge)

    Edge { from, to, kind } = @edges[edge]
    match kind {
      :plain => @add(Link { from, to, edge, role: :level })
      :open(tag) => {
        if not doors[to].has(tag) {
          doors[to][tag] = @add_door(proof_only(Door { entry: to, tag }))
        }

        @add(Link { from, to: doors[to][tag], edge, role: :level })
      }
      :close(_) | :jump => {}
    }
  }

  doors
}

fn Network.add_unmatched_links(edit self) {
  proved require not @is_finished
  proved require @is_sound() and @has_level_links(@edges.size) and @has_all_summaries()
  claim @has_same_graph(old self) and @is_sound() and @is_complete()

  for edge in 0..@edges.size {
    invariant @has_same_graph(old self) and @is_sound()

    Edge { from, to, kind } = @edges[edge]
    match kind {
      :plain => {}
      :open(_) => @add(Link { from, to, edge, role: :enter })
      :close(_) => @add(Link { from, to, edge, role: :leave })
      :jump => @add(Link { from, to, edge, role: :jump })
    }
  }
}

// Hides the doors that nothing comes back out of, so that no query pays for trying them. One that
// may stay inside the section, or jump out of it, goes in by the opening's `enter` link.
fn Network.hide_blind_doors(edit self) {
  proved require @is_finished and @is_sound()
  claim identical(self, Network { ..old self, outgoing: @outgoing })

  is_blind = List.filled_by(
    @outgoing.size,
    stop => stop >= @node_count and @outgoing[stop].matched.is_empty(),
  )
  prove every stop, blind in is_blind { not blind or @is_blind_door(stop) }
  for edit groups in @outgoing { groups.matched.retain(at => not is_blind[@links[at].to]) }
}
