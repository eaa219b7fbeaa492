// The graph in the form that queries search: stops, joined by links.

import ./paths { NumberedEdge }
import ./search { Length }

// `edge` is the position of the edge that the link stands for.
pub data Link { from: Size, to: Size, edge: Size, length: Length = 1 }

pub type Network {
  pub readonly node_count: Size,
  pub readonly edges: List<NumberedEdge>,
  pub readonly links: List<Link>,
  // For each stop, the positions of the links that leave it.
  pub readonly outgoing: List<List<Size>>,
}

pub fn Network.new(node_count: Size, take edges: List<NumberedEdge>) -> Network {
  var network = Network { node_count, edges, links: [], outgoing: List.filled(node_count, []) }
  for at in 0..network.edges.size {
    edge = network.edges[at]
    if edge.kind is :plain { network.add(Link { from: edge.from, to: edge.to, edge: at }) }
  }

  network
}

fn Network.add(edit self, link: Link) {
  @outgoing[link.from].push(@links.size)
  @links.push(link)
}
