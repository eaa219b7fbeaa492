# Reviews

## 2027-01-07, at e7c0bda (after jump limits)
I found no wrong answer, and one bug of cost.

### What I tried
All of it was from programs that import the package.
- 270,000 paths and slices on 3,000 random graphs of up to 10 nodes, against a separate model, with each witness replayed on a stack. They covered every rule, both directions, no starts, several starts and repeated ones, and limits of 0 to 3, 5, 2^63 - 1 and either side of where counting stops. All agreed.
- A chain of 300,000 jumps at its exact limit and one below, 100,000 jumps just beyond a limit, edges repeated 100,000 times, and witnesses on either side of 2^63 edges with a short cut by jumps. All were right and quick.
- A negative limit at run time, which panics as README.md says, in a release too.
- README.md's two examples, which print what they say, an importer's release, and an importer's own claims.
- Changing only the limit, on chains, pipelines, a grid and random programs, to compare times.

### Bug: a generous jump limit takes minutes and gigabytes, where no limit takes milliseconds
**Input.** A pipeline of 5,000 routines. Each returns its value to the next, and also stores it in a global that the next one reads. That's 20,002 nodes and 25,000 edges, of which 10,000 are jumps.

```stet
var graph = Graph<Text, Int>.new()
for i in 0..5_000 {
  graph.add_open("x{i}", "in{i}", i)
  graph.add_plain("in{i}", "out{i}")
  graph.add_close("out{i}", "x{i + 1}", i)
  graph.add_jump("in{i}", "global{i}")
  graph.add_jump("global{i}", "in{i + 1}")
}

slice = graph.summarize().forward_slice(["x0"], jumps: :at_most(10_000))
```

**Right answer.** 20,000 nodes, in well under a second. The graph has no circle and only 10,000 jumps, so this limit rules out no path, and the answer is that of the query with no limit.

**What it did.** In a release build, it found 20,000 nodes each time, but took:

| Limit | Time |
|-|-|
| none | 0.02 s |
| 2 | 0.02 s |
| 10,000 | **96 s, and 7.7 GB** |
| 100,000 | 0.02 s |

With Int nodes, a limit of 50,000 took 51 seconds and the same memory. Doubling the routines takes four times as much of both. With 10,000 routines and a limit of 100,000, I stopped it after two minutes, at 10 GB.

This is within README.md's bound of "about `limit + 1` times as much". I count it as a bug because a user may well write a large round number to mean "plenty", and can then run out of memory on a small graph, for a limit that changes nothing.

### For the owner to decide
- **A middling limit is slow on a program whose globals are each shared by a few neighbors.** I made 20,000 routines of 10 nodes, each calling some of the next 20, and each writing and reading one of the 7 globals nearest to it. A forward slice took 0.3 seconds with no limit or a limit of 2, and 22 with a limit of 100. With a limit of 1,000, I stopped it after about 90 seconds, at 5.9 GB. README.md's bound covers this, but its random program (9 seconds at any limit) suggests that only a contrived chain comes near the bound.
- **`Jumps.all` no longer compiles.** A caller that asks both ways by `for jumps in Jumps.all { … }` ran before the ticket, and is refused now. The ticket says that queries as they're written today still work. But README.md doesn't offer `Jumps.all`, and the compiler says what to write instead.
- **An importer can't simply rely on the laws that compare jump limits,** since proved.stet is private. Its claim that `reaches` with `:at_most(0)` equals `reaches` with `:left_out` wasn't proved. Its claim that what's reached with a limit of 2 is reached with 4 was proved only inside `if … returns other { … }`. A claim that compared `:left_out` with the default was refused before the ticket too.
- **A balanced forward query pays for openings that can never be closed.** With 100,000 of them at its start, a slice of one node took about 20 ms, and the mirror-image backward slice a few microseconds. test/query_cost.stet leaves this case out on purpose, but rule 9 in NOTES.md doesn't mention it.
