# Importers that both test/ and slow/ try. Each function writes src/main.stet.

# Claims that all the queries agree, on three functions that have the given bodies.
write_claims_with_bodies() {
  cat > src/main.stet <<END
import me/matched { Graph, JumpLimit, Summaries }

fn affects(summaries: Summaries<Int, Int>, from: Int, to: Int) -> Bool {
  claim if summaries.has_nodes([from, to]) {
    succeeds
      and result == summaries.reaches(from, to)
      and result == (summaries.path(from, to) is not none)
      and result == summaries.forward_slice([from]).nodes().has(to)
      and result == summaries.backward_slice([to]).has(from)
      and result == (summaries.forward_slice([from]).witness(to) is not none)
  }

  $1
}

// Leaving jumps out is covered too.
fn affects_directly(summaries: Summaries<Int, Int>, from: Int, to: Int) -> Bool {
  claim if summaries.has_nodes([from, to]) {
    succeeds
      and result == summaries.reaches(from, to, jumps: :left_out)
      and result == summaries.forward_slice([from], jumps: :left_out).has(to)
      and result == summaries.backward_slice([to], jumps: :left_out).has(from)
  }

  $2
}

// So is a jump limit.
fn affects_within(summaries: Summaries<Int, Int>, from: Int, to: Int, limit: JumpLimit) -> Bool {
  claim if summaries.has_nodes([from, to]) {
    succeeds
      and result == summaries.reaches(from, to, jumps: :at_most(limit))
      and result == summaries.forward_slice([from], jumps: :at_most(limit)).has(to)
      and result == summaries.backward_slice([to], jumps: :at_most(limit)).has(from)
  }

  $3
}

fn main() {
  var graph = Graph<Int, Int>.new()
  graph.add_plain(1, 2)
  Console.print("{affects(graph.summarize(), 1, 2)} {affects_directly(graph.summarize(), 1, 2)}")
  Console.print("{affects_within(graph.summarize(), 1, 2, 2)}")
}
END
}

write_claims_on_reaches() {
  write_claims_with_bodies 'summaries.reaches(from, to)' \
    'summaries.reaches(from, to, jumps: :left_out)' \
    'summaries.reaches(from, to, jumps: :at_most(limit))'
}

# Makes a small edit to one of those programs.
add_an_edge() {
  awk '{ print } /add_plain/ { print "  graph.add_plain(2, 3)" }' src/main.stet > edited
  mv edited src/main.stet
}

write_readme_example() {
  awk '/^```$/ { exit } is_code; /^```stet$/ { is_code = 1 }' "$package/README.md" > src/main.stet
}
