// One routine calls a helper many times in a row, and each result depends on every argument.

import matched { Graph, Summaries }

// Each value has an opening edge and a closing edge of its own.
fn value_by_value(calls: Int, width: Int) -> Summaries<Text, Int> {
  var graph = Graph<Text, Int>.new()
  for at in 0..width {
    graph.add_plain("in{at}", "body")
    graph.add_plain("body", "out{at}")
    graph.add_open("caller", "v0.{at}", -1)
    graph.add_close("v{calls}.{at}", "result", -1)
    for call in 0..calls {
      graph.add_open("v{call}.{at}", "in{at}", call)
      graph.add_close("out{at}", "v{call + 1}.{at}", call)
    }
  }

  graph.summarize()
}

// The same flow, modeled as README.md advises.
fn bundled(calls: Int, width: Int) -> Summaries<Text, Int> {
  var graph = Graph<Text, Int>.new()
  graph.add_open("caller", "entry", -1)
  graph.add_close("exit", "result", -1)
  for at in 0..width {
    graph.add_plain("entry", "v0.{at}")
    graph.add_plain("v{calls}.{at}", "exit")
  }

  for call in 0..calls {
    graph.add_open("arguments{call}", "body", call)
    graph.add_close("body", "results{call}", call)
    for at in 0..width {
      graph.add_plain("v{call}.{at}", "arguments{call}")
      graph.add_plain("results{call}", "v{call + 1}.{at}")
    }
  }

  graph.summarize()
}

test "the way through calls of many values has four edges for each call" {
  (calls, width) = each((1, 1), (500, 5), (5, 50))
  expect (try value_by_value(calls, width).path("caller", "result")).length == 4 * calls + 2
}

test "bundling a call's values changes no flow between them" {
  (calls, width) = (4, 3)
  (apart, together) = (value_by_value(calls, width), bundled(calls, width))
  values = List.filled_by((calls + 1) * width, at => "v{at / width}.{at % width}")
  for from in values {
    for to in values {
      expect apart.path(from, to)?.length == together.path(from, to)?.length
    }
  }
}

// Value by value, this would exceed a test's limit on steps.
test "500 calls of 200 values are summarized quickly if they're bundled" {
  expect (try bundled(500, 200).path("caller", "result")).length == 4 * 500 + 4
}
