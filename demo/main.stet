// Finds out where a secret can flow in this program, where both values pass through `trim`:
//
//   fn trim(text) { trimmed = ...text...; return trimmed }
//   1: name = trim(form)
//   2: key = trim(secret)
//   3: log = name
//   4: header = key
//
// An ordinary search would say that the secret reaches the log.

import matched { Graph, Witness }

// The nodes are variables, and a tag is the line of a call.
fn data_flow() -> Graph<Text, Int> {
  var graph = Graph<Text, Int>.new()
  graph.add_plain("text", "trimmed")

  graph.add_open("form", "text", 1)
  graph.add_close("trimmed", "name", 1)

  graph.add_open("secret", "text", 2)
  graph.add_close("trimmed", "key", 2)

  graph.add_plain("name", "log")
  graph.add_plain("key", "header")
  graph
}

fn print_path(witness: Witness<Text, Int>) {
  for edge in witness.iter() {
    how = match edge.kind {
      :plain => ""
      :open(line) => " (call on line {line})"
      :close(line) => " (return to line {line})"
      :jump => " (through shared state)"
    }

    Console.print("  {edge.from} -> {edge.to}{how}")
  }
}

fn main() {
  summaries = data_flow().summarize()
  for sink in ["log", "header"] {
    // The default rule would miss a sink that's inside a routine, or a secret that starts in one.
    if summaries.path("secret", sink, :partial) is some(witness) {
      Console.print("The secret reaches the {sink}:")
      print_path(witness)
    } else {
      Console.print("The secret doesn't reach the {sink}.")
    }
  }

  affected = summaries.forward_slice(["secret"], :unfinished)
  Console.print("The secret affects: {affected.nodes().join(", ")}")
  needed = summaries.backward_slice(["log"], :partial)
  Console.print("The log depends on: {needed.nodes().join(", ")}")
}
