#!/bin/sh
# Releases programs that import the package and demand proof that they finish, or can't panic.
set -eu

package=$PWD
project=$(mktemp -d)
trap 'rm -rf "$project"' EXIT
cd "$project"

stet new . tool empty
stet add "$package" me/matched

for demand in 'must terminate' 'must not panic'; do
  cat > src/main.stet <<END
$demand

import me/matched { Graph }

fn main() {
  var graph = Graph<Int, Int>.new()
  graph.add_plain(1, 2)
  reaches = graph.summarize().reaches(1, 2) catch _ { false }
  Console.print("{reaches}")
}
END
  stet release
  test "$(out/main)" = true
done
