#!/bin/sh
# Proves an importer's own claim about a query that its code never makes.
set -eu

package=$PWD
project=$(mktemp -d)
trap 'rm -rf "$project"' EXIT
cd "$project"

stet new . tool empty
stet add "$package" me/matched
cat > src/main.stet <<'END'
import me/matched { Graph, Summaries }

fn affects(summaries: Summaries<Int, Int>, from: Int, to: Int) -> Bool {
  claim if summaries.has_nodes([from, to]) { succeeds and result == summaries.reaches(from, to) }

  summaries.forward_slice([from]).has(to)
}

fn main() {
  var graph = Graph<Int, Int>.new()
  graph.add_plain(1, 2)
  Console.print("{affects(graph.summarize(), 1, 2)}")
}
END

stet prove
