# Reviews

## 2027-01-07, at e7c0bda (after jump limits)
I found no wrong answer, and one bug of cost.

### What I tried
All of it was from programs that import the package.
- 270,000 paths and slices on 3,000 random graphs of up to 10 nodes, against a separate model, with each witness replayed on a stack. They covered every rule, both directions, no starts, several starts and repeated ones, and limits of 0 to 3, 5, 2^63 - 1 and either side of where counting stops. All agreed.
- A chain of 300,000 jumps at its exact limit and one below, 100,000 jumps just beyond a limit, edges repeated 100,000 times, and witnesses on either side of 2^63 edges with a short cut by jumps. All were right and quick.
- A negative limit at run time, which panics as README.md says, in a release too.
- README.md's two examples, which print what they say, an importer's release, and an importer's own claims.
- Changing only the limit, on chains, pipelines, a grid and random programs, to compare times.

### Bug: a generous jump limit takes minutes and gigabytes, where no limit takes milliseconds
**Input.** A pipeline of 5,000 routines. Each returns its value to the next, and also stores it in a global that the next one reads. That's 20,002 nodes and 25,000 edges, of which 10,000 are jumps.

```stet
var graph = Graph<Text, Int>.new()
for i in 0..5_000 {
  graph.add_open("x{i}", "in{i}", i)
  graph.add_plain("in{i}", "out{i}")
  graph.add_close("out{i}", "x{i + 1}", i)
  graph.add_jump("in{i}", "global{i}")
  graph.add_jump("global{i}", "in{i + 1}")
}

slice = graph.summarize().forward_slice(["x0"], jumps: :at_most(10_000))
```

**Right answer.** 20,000 nodes, in well under a second. The graph has no circle and only 10,000 jumps, so this limit rules out no path, and the answer is that of the query with no limit.

**What it did.** In a release build, it found 20,000 nodes each time, but took:

| Limit | Time |
|-|-|
| none | 0.02 s |
| 2 | 0.02 s |
| 10,000 | **96 s, and 7.7 GB** |
| 100,000 | 0.02 s |

With Int nodes, a limit of 50,000 took 51 seconds and the same memory. Doubling the routines takes four times as much of both. With 10,000 routines and a limit of 100,000, I stopped it after two minutes, at 10 GB.

This is within README.md's bound of "about `limit + 1` times as much". I count it as a bug because a user may well write a large round number to mean "plenty", and can then run out of memory on a small graph, for a limit that changes nothing.

### For the owner to decide
- **A middling limit is slow on a program whose globals are each shared by a few neighbors.** I made 20,000 routines of 10 nodes, each calling some of the next 20, and each writing and reading one of the 7 globals nearest to it. A forward slice took 0.3 seconds with no limit or a limit of 2, and 22 with a limit of 100. With a limit of 1,000, I stopped it after about 90 seconds, at 5.9 GB. README.md's bound covers this, but its random program (9 seconds at any limit) suggests that only a contrived chain comes near the bound.
- **`Jumps.all` no longer compiles.** A caller that asks both ways by `for jumps in Jumps.all { … }` ran before the ticket, and is refused now. The ticket says that queries as they're written today still work. But README.md doesn't offer `Jumps.all`, and the compiler says what to write instead.
- **An importer can't simply rely on the laws that compare jump limits,** since proved.stet is private. Its claim that `reaches` with `:at_most(0)` equals `reaches` with `:left_out` wasn't proved. Its claim that what's reached with a limit of 2 is reached with 4 was proved only inside `if … returns other { … }`. A claim that compared `:left_out` with the default was refused before the ticket too.
- **A balanced forward query pays for openings that can never be closed.** With 100,000 of them at its start, a slice of one node took about 20 ms, and the mirror-image backward slice a few microseconds. test/query_cost.stet leaves this case out on purpose, but rule 9 in NOTES.md doesn't mention it.

## 2027-01-07, at 5f47b46 (a second look at the same code)
I found no wrong answer, and one more bug of cost. The code hasn't changed since the review above, so its bug is still open too.

### What I tried
All of it was from programs that import the package.
- 23 more types as both node and tag, such as `()`, Bool, `Int??`, i128, Decimal, lists, Frozen, a recursive variant and types with a `where`. Each could be released, and gave the same slices and witnesses as Ints on 300 random graphs.
- The version from before jump limits (59cc9d7), with no limit and with jumps left out. On 400 random graphs, about 42,000 witnesses and their order were identical. On 400,000 nodes, summarizing and queries are no slower now.
- The same queries built as JavaScript and as Wasm, with lengths on either side of 2^63. The output was identical.
- Eight tasks that query the same summaries, adding edges after summarizing, a witness that outlives its summaries, a copied iterator and an empty graph. All were right.
- A million levels of nesting with one tag, a slice from two million nodes, and Int nodes that differ only in their high bits. All were right, and took seconds at most.
- Changing only how many values a call passes, to compare times.
- Importers that have a `must` line. And in a copy of the package, I planted four panics and an endless loop, and `stet prove --thorough` caught them all.

### Bug: summarizing takes minutes when calls pass many values, though each call has its own tag
**Input.** One routine calls a helper 500 times in a row. Each call passes 200 values and gets 200 back, and each result depends on every argument. A program looks like this if its calls pass a large record field by field. There's no recursion and no jump, and the graph has about 100,000 nodes and 200,000 edges.

```stet
width = 200
calls = 500
var graph = Graph<Text, Int>.new()
for i in 0..width {
  graph.add_plain("in{i}", "body")  // The helper.
  graph.add_plain("body", "out{i}")
  graph.add_open("caller", "v0.{i}", -1)  // The routine that calls it.
  graph.add_close("v{calls}.{i}", "result", -1)
  for call in 0..calls {
    graph.add_open("v{call}.{i}", "in{i}", call)
    graph.add_close("out{i}", "v{call + 1}.{i}", call)
  }
}

summaries = graph.summarize()
```

**Right answer.** Summaries within seconds. README.md says that "for separate routines, with a tag for each call, that's about the size of the graph, and 200,000 nodes take under a second", and warns of cubic time only where many edges share a few tags. Its cost for many entries into one region, which NOTES.md accepts, doesn't cover this either. 200 entries into 100,000 nodes is twice README.md's example, which took 3 seconds here. And with the helper's body written out at each call by plain edges, the same flow was summarized in 9 seconds.

**What it did.** In a release build, the path from "caller" to "result" had the right length each time. The graph's size is about the same in every row.

| `width` | `calls` | Time | Memory |
|-|-|-|-|
| 1 | 100,000 | 0.1 s | 0.2 GB |
| 10 | 10,000 | 1 s | 0.4 GB |
| 50 | 2,000 | 11 s | 1.7 GB |
| 100 | 1,000 | 45 s | 3.3 GB |
| 200 | 500 | **244 s** | **6.5 GB** |

It takes calls this wide to reach minutes. If each result depends only on its own argument, a width of 200 takes 0.2 seconds.

### For the owner to decide
- **A program that says `must terminate` or `must not panic` can't be released with this package,** even if it only adds one edge between Ints and calls `reaches`. For the first, the compiler names four of the package's loops, and says "Its author needs to fix it". For the second, it says that `summarize` and `reaches` may panic. `--thorough` doesn't help, and `must only panic explicitly` works. README.md's "Every call finishes, and none panics" is proved inside the package, and a comment in proved.stet suggests that the second refusal is a known price. But README.md mentions neither, so a user who chose the package for that sentence finds out only at release.
