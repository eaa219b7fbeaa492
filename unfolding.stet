// Turns a chain of links back into edges, one at a time. A summary can stand for far more edges
// than fit in memory, and can nest more deeply than the call stack could.

import ./network { Link, Network }
import ./paths { NumberedEdge }
import ./proofs/routes { link_edges, route_edges, stretch_edges }

// A position in the network's edges or in its stretches.
type Piece = edge(Size) | stretch(Size)

// A stack of what's left of the path, with its beginning on top.
pub type Unfolding { pieces: List<Piece> }

pub fn Unfolding.new(network: ProofOnly<Network>, links: [Link]) -> Unfolding {
  proved require network.is_sound() and every link in links { network.links.has(link) }
  claim result.fits(network) and result.remaining(network) == route_edges(network, links)

  var unfolding = Unfolding { pieces: [] }
  for at, link in reverse links {
    invariant unfolding.fits(network)
      and unfolding.remaining(network) == route_edges(network, links[at..])

    unfolding.prepend(network, link)
  }

  unfolding
}

fn Unfolding.prepend(edit self, network: ProofOnly<Network>, link: Link) {
  proved require network.is_sound() and network.links.has(link) and @fits(network)
  claim @fits(network)
    and @remaining(network) == link_edges(network, link) + (old self).remaining(network)
  claim work_left(network, @pieces)
    < work_left(network, old @pieces) + 2 * link_edges(network, link).size

  @pieces.push(:edge(link.edge))
  if link.role is :summary(stretch) { @pieces.push(:stretch(stretch)) }
}

// Returns the path's next edge.
pub fn Unfolding.next(edit self, network: Network) -> NumberedEdge? {
  proved require network.is_sound() and @fits(network)
  claim @fits(network)
  claim (old self).remaining(network)
    == if result is some(edge) { [edge] + @remaining(network) } else { [] }
  claim if result is some(edge) { network.edges.has(edge) } else { @remaining(network).size == 0 }

  while @pieces.pop() is some(piece) {
    invariant @fits(network) and @remaining(network) == (old self).remaining(network)
    decreases work_left(network, @pieces)

    match piece {
      :edge(edge) => return network.edges[edge]
      :stretch(stretch) => if network.stretches[stretch].last is some(step) {
        @prepend(proof_only(network), network.links[step.link])
        @pieces.push(:stretch(step.visit))
      }
    }
  }

  none
}

// The claims above are written in terms of these definitions.

pub spec fn Unfolding.fits(self, network: Network) -> Bool {
  every piece in @pieces {
    match piece {
      :edge(edge) => edge < network.edges.size
      :stretch(stretch) => stretch < network.stretches.size
    }
  }
}

pub spec fn Unfolding.remaining(self, network: Network) -> [NumberedEdge] {
  stack_edges(network, @pieces)
}

spec fn stack_edges(network: Network, pieces: [Piece]) -> [NumberedEdge] {
  top = pieces.last() else return []
  below = stack_edges(network, pieces[..pieces.size - 1])
  match top {
    :edge(at) => if network.edges.get(at) is some(edge) { [edge] + below } else { below }
    :stretch(at) => stretch_edges(network, at) + below
  }
}

// Splitting a stretch into its parts makes this smaller.
spec fn work_left(network: Network, pieces: [Piece]) -> Int {
  claim result >= 0

  pieces.sum(piece => if piece is :stretch(at) {
    2 * stretch_edges(network, at).size + 1
  } else {
    0
  })
}
