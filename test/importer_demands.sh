#!/bin/sh
# Releases programs that import the package and demand proof that they finish, or can't panic.
set -eu

. test/new_importer.sh

for demand in 'must terminate' 'must not panic'; do
  cat > src/main.stet <<END
$demand

import me/matched { Graph }

fn main() {
  var graph = Graph<Int, Int>.new()
  graph.add_plain(1, 2)
  reaches = graph.summarize().reaches(1, 2) catch _ { false }
  Console.print("{reaches}")
}
END
  stet release
  test "$(out/main)" = true
done

# Makes every call that the package has, with the given demands and type of node.
release_every_call() {
  cat > src/main.stet <<END
$1

import me/matched { Edge, Graph, Jumps, Rule, Summaries, Witness }

data Site { file: Text, line: Int }
type Value = secret | local(Text) | $2

fn ends_at(witness: Witness<Value, Site>?, node: Value) -> Bool {
  found = witness else return false
  found.length == found.edges().size and found.iter().any(edge => edge.to == node)
}

fn leaks(summaries: Summaries<Value, Site>, rule: Rule, jumps: Jumps) -> Bool {
  log = Value.local("log")
  forward = summaries.forward_slice([:secret], rule, jumps)
  backward = summaries.backward_slice([log], rule, jumps)
  summaries.reaches(:secret, log, rule, jumps)
    and ends_at(summaries.path(:secret, log, rule, jumps), log)
    and ends_at(forward.witness(log), log)
    and forward.nodes().has(log)
    and backward.has(:secret)
}

fn main() {
  site = Site { file: "a", line: 1 }
  var graph = Graph<Value, Site>.new()
  graph.add_node(:secret)
  graph.add_open(:secret, :local("in"), site)
  graph.add_plain(:local("in"), :local("out"))
  graph.add_close(:local("out"), :local("key"), site)
  graph.add_jump(:local("key"), :local("cache"))
  graph.add(Edge { from: :local("cache"), to: :local("log"), kind: :jump })

  summaries = graph.summarize()
  for jumps in [Jumps.followed, :left_out, :at_most(1), :at_most(2)] {
    Console.print("{leaks(summaries, :balanced, jumps) catch _ { false }}")
  }
}
END
  stet release
  test "$(out/main | tr '\n' ' ')" = 'true false false true '
}

release_every_call 'must terminate
must not panic' 'result_of(Site)'

# The package mustn't make the demand for its importers. Hashing a recursive type could run out of
# stack, so this one would be refused.
release_every_call '' 'field_of(Value)'
