// Nodes and tags of other types than Int. Each list has values that are easily mistaken for one
// another, and the two tags are among them.

import matched { Graph, UnknownNode }
import ./comparison { expect_agreement_as }
import ./generators { sparse_edges, with_jumps }

fn expect_agreement_for<Name: Key + Copy + Owned>(names: [Name], seed: u64) {
  first = Int(seed % 9)
  tags = names[first..first + 2]
  expect_agreement_as(names, tags, sparse_edges(seed))
  expect_agreement_as(names, tags, with_jumps(sparse_edges(seed), names.size, seed))
}

test "Texts agree with the model" (seed: u64) {
  long = "x".repeat(40)
  names: List<Text> = ["", " ", "a", "A", "a ", "\u{e9}", "e\u{301}", long, long + "1", long + "2"]
  expect_agreement_for(names, seed)
}

test "tuples agree with the model" (seed: u64) {
  names: List<(Text, Text)> = [
    ("", ""),
    ("", "ab"),
    ("a", "b"),
    ("ab", ""),
    ("b", "a"),
    ("a", "a"),
    ("b", "b"),
    ("a", ""),
    ("", "a"),
    ("", "b"),
  ]
  expect_agreement_for(names, seed)
}

data Site { file: Text, line: Int? }

test "records agree with the model" (seed: u64) {
  lines: List<Int?> = [none, 0, 1, 1 << 32, Int.min_value()]
  names = lines.flat_map(line => ["a", "b"].map(file => Site { file, line }))
  expect_agreement_for(names, seed)
}

type Value = unknown | heap | local(Int) | global(Int) | named(Text) | fields(List<Int>)

test "variants agree with the model" (seed: u64) {
  names: List<Value> = [
    :unknown,
    :heap,
    :local(0),
    :global(0),
    :global(1),
    :named(""),
    :named("0"),
    :fields([]),
    :fields([0]),
    :fields([0, 0]),
  ]
  expect_agreement_for(names, seed)
}

test "variants match only if their cases and what they hold are equal" {
  var graph = Graph<Value, Value>.new()
  graph.add_open(:unknown, :heap, :local(1))
  graph.add_close(:heap, :named("same"), :local(1))
  graph.add_close(:heap, :named("other case"), :global(1))
  graph.add_close(:heap, :named("other number"), :local(2))
  summaries = graph.summarize()
  expect summaries.forward_slice([:unknown]).nodes() == [:unknown, :named("same")]

  // A value that's only been used as a tag isn't a node.
  expect summaries.reaches(:unknown, :local(1)) fails UnknownNode { position: 1 }
}
