// Asks the package every question about a graph, and compares its answers with the model's.

import matched { Edge, Graph, Jumps, Kind, Rule }
import ./generators { tag_count }
import ./model { Distances, query_distances, walk }

const all_or_none: List<Jumps> = [:followed, :left_out]

pub fn expect_agreement(node_count: Size, edges: [Edge<Int, Int>], choices: [Jumps] = all_or_none) {
  expect_agreement_as(
    List.filled_by(node_count, node => node),
    List.filled_by(tag_count, tag => tag),
    edges,
    choices,
  )
}

// The model sees the edges' numbers, and the package sees the nodes and tags at those positions.
pub fn expect_agreement_as<Name: Key + Copy + Owned, Tag: Key + Copy + Owned>(
  nodes: [Name],
  tags: [Tag],
  edges: [Edge<Int, Int>],
  choices: [Jumps] = all_or_none,
) {
  named = edges.map(edge => {
    kind: Kind<Tag> = match edge.kind {
      :plain => :plain
      :open(tag) => :open(tags[tag])
      :close(tag) => :close(tags[tag])
      :jump => :jump
    }

    Edge<Name, Tag> { from: nodes[edge.from], to: nodes[edge.to], kind }
  })

  for rule in Rule.all {
    for jumps in choices {
      expect_distances(nodes, named, rule, jumps, query_distances(nodes.size, edges, rule, jumps))
    }
  }
}

fn expect_distances<Name: Key + Copy + Owned, Tag: Key + Copy + Owned>(
  nodes: [Name],
  edges: [Edge<Name, Tag>],
  rule: Rule,
  jumps: Jumps,
  distances: Distances,
) {
  var graph = Graph<Name, Tag>.new()
  for edge in edges { graph.add(edge) }
  for node in nodes { graph.add_node(node) }
  summaries = graph.summarize()
  backward_slices = nodes.map(to => summaries.backward_slice([to], rule, jumps))
  for start, from in nodes {
    slice = summaries.forward_slice([from], rule, jumps)
    listed = slice.nodes()
    for end, to in nodes {
      distance = distances.get((start, end))
      expect summaries.reaches(from, to, rule, jumps) == (distance is not none)
      expect slice.has(to) == (distance is not none)
      expect listed.count(node => node == to) == if distance is none { 0 } else { 1 }
      backward = backward_slices[end]
      expect backward.has(from) == (distance is not none)
      for found in [
        summaries.path(from, to, rule, jumps),
        slice.witness(to),
        backward.witness(from),
      ] {
        expect (found is none) == (distance is none)
        witness = found else continue
        path = witness.edges()
        expect witness.length == distance and path.size == distance
        expect walk(edges, from, path, rule) == to
        jump_count = path.count(edge => edge.kind is :jump)
        if jumps is :left_out { expect jump_count == 0 }
        if jumps is :at_most(limit) { expect jump_count <= limit }
      }
    }
  }
}
