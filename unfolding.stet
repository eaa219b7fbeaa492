// Turns a chain of links back into edges, one at a time. A summary can stand for far more edges
// than fit in memory, and can nest more deeply than the call stack could.

import ./network { Link, Network }

// A position in the network's edges or in its stretches.
type Piece = edge(Size) | stretch(Size)

// A stack of what's left of the path, with its beginning on top.
pub type Unfolding { pieces: List<Piece> }

pub fn Unfolding.new(links: [Link]) -> Unfolding {
  var unfolding = Unfolding { pieces: [] }
  for link in reverse links { unfolding.prepend(link) }
  unfolding
}

fn Unfolding.prepend(edit self, link: Link) {
  @pieces.push(:edge(link.edge))
  if link.role is :summary(stretch) { @pieces.push(:stretch(stretch)) }
}

// Returns the position of the path's next edge.
pub fn Unfolding.next(edit self, network: Network) -> Size? {
  while @pieces.pop() is some(piece) {
    match piece {
      :edge(edge) => return edge
      :stretch(stretch) => if network.stretches[stretch].last is some(step) {
        @prepend(network.links[step.link])
        @pieces.push(:stretch(step.visit))
      }
    }
  }

  none
}
