# matched
Reachability for graphs whose entry and exit edges have to pair up like brackets.

When several callers share one routine or subflow, an ordinary search invents paths that enter from one caller and return to another. Here each edge is *plain*, *opening* or *closing*, and a closing edge can only be taken if its tag is that of the most recent unclosed opening. Sections may enter themselves recursively, and there's no depth cutoff. A fourth kind of edge, the *jump*, is for flow through shared state, such as a global.

Add the package to your project with `stet add PATH/TO/matched me/matched`.

```stet
import me/matched { Graph }

fn main() {
  var graph = Graph<Text, Int>.new()  // The nodes are Texts, and the tags are Ints.
  graph.add_plain("in", "out")  // The shared routine.
  graph.add_open("a calls", "in", 1)
  graph.add_close("out", "a resumes", 1)
  graph.add_open("b calls", "in", 2)
  graph.add_close("out", "b resumes", 2)

  summaries = graph.summarize()  // Do this once, and then ask as often as you like.
  Console.print("{summaries.reaches("a calls", "a resumes")}")  // true
  Console.print("{summaries.reaches("a calls", "b resumes")}")  // false

  slice = summaries.forward_slice(["a calls"], :unfinished)
  Console.print(slice.nodes().join(", "))  // a calls, in, out, a resumes
  if slice.witness("a resumes") is some(witness) {
    // a calls -> in (open 1), then in -> out, then out -> a resumes (close 1)
    for edge in witness.iter() { Console.print("{edge}") }
  }
}
```

demo/main.stet is a longer example, which traces a secret through a program.

## Calls
Nodes and tags can be of any type that can be a Map's key and owns its data, such as numbers, Texts, tuples, variants and records.

| Call | What it does |
|-|-|
| `graph.add_plain(from, to)`, `add_open(from, to, tag)`, `add_close(from, to, tag)`, `add_jump(from, to)`, `add(edge)` | Adds an edge and its ends. |
| `graph.add_node(node)` | Adds a node that may have no edges. |
| `graph.summarize()` | Summarizes the balanced stretches. Edges that are added later need a new call. |
| `summaries.reaches(from, to, rule, jumps)` | Says whether there's a path. Every node reaches itself. |
| `summaries.path(from, to, rule, jumps)` | Returns a shortest path as a witness, or none. |
| `summaries.forward_slice(nodes, rule, jumps)` | Finds everything that the nodes affect, by the paths that the rule allows. |
| `summaries.backward_slice(nodes, rule, jumps)` | Finds everything that the nodes depend on, by those paths. |
| `slice.has(node)`, `slice.nodes()` | Tests one node, or lists them all, nearest first. |
| `slice.witness(node)` | Returns a shortest path that puts the node in the slice, or none. |
| `witness.length`, `witness.edges()`, `witness.iter()` | Counts the edges, lists them, or gives them one at a time. Each has a `from`, a `to` and a `kind`, which is `:plain`, `:open(tag)`, `:close(tag)` or `:jump`. |

A query on the summaries fails with `UnknownNode` if it names a node that isn't in the graph.

`jumps` is `:followed`, the default, `:left_out` or `:at_most(limit)`. The rule says which paths count. None of them lets an opening be closed by the wrong tag. This table is for paths that don't jump.

| Rule | A path | Like |
|-|-|-|
| `:balanced`, the default | closes every section that it enters, and no others | `( [ ] )` |
| `:unfinished` | may also end inside sections that it has entered | `( ) ( [` |
| `:partial` | may also begin inside sections, and return from those to any caller | `] ) ( ) [` |

A balanced slice steps over the routines that it passes through, though its witnesses show their edges. To get the nodes inside them too, as in a classic program slice, use `:partial`. Use it too to show that a value can't get somewhere, if either end may be inside a routine.

## Shared state
A value that's stored in a global, a heap cell or a queue outlives the call that stored it. Give that state a node, with a jump to it from each write, and a jump from it to each read.

```stet
import me/matched { Graph }

fn main() {
  var graph = Graph<Text, Int>.new()
  graph.add_open("secret", "value", 1)  // 1: set(secret)
  graph.add_jump("value", "global")  // fn set(value) { global = value }
  graph.add_jump("global", "result")  // fn get() { return global }
  graph.add_close("result", "log", 2)  // 2: log = get()

  summaries = graph.summarize()
  Console.print("{summaries.reaches("secret", "log")}")  // true
  Console.print("{summaries.reaches("secret", "log", jumps: :left_out)}")  // false
  Console.print("{summaries.reaches("secret", "log", jumps: :at_most(2))}")  // true
  Console.print("{summaries.reaches("secret", "log", jumps: :at_most(1))}")  // false

  if summaries.path("secret", "log") is some(witness) {
    // secret -> value (open 1), value -> global (jump), global -> result (jump),
    // result -> log (close 2)
    for edge in witness.iter() { Console.print("{edge}") }
  }
}
```

**Use a plain edge** where the value stays within one call, as with a local variable. The path remembers who called, and returns only there. **Use a jump** where another call may read the value. With plain edges to and from the global, the secret above would still have call 1 open, so it couldn't leave by call 2, and every rule would miss the leak. A jump that isn't needed makes the opposite mistake, and reports flow to callers that never get the value.

- A jump counts as one edge, and may be taken at any depth, under every rule. It abandons all of the path's unclosed openings.
- Once a path has jumped, nothing says who entered the section that it's in. So under every rule, it may take any closing edge while it has nothing open.
- An opening that's made after a jump has to be matched as usual, unless another jump abandons it. A `:balanced` path still has to end with nothing open, so above, the balanced slice of "secret" has "global" and "result", but not "value".

Flow through shared state is less certain than direct flow. To tell them apart, ask again with `jumps: :left_out`, on the same summaries. The query then answers as if the jumps hadn't been added, except that their ends are still known nodes.

Each further trip through shared state is less certain again, so any query can give a **jump limit**, as `jumps: :at_most(limit)`. A write to a global and a read from it are two jumps, so `:at_most(2)` finds the leaks that need at most one global.

- The limit is the most jumps that a path may take. Each jump counts as one, also a jump from a node to itself, and no other edge counts. In a slice from several nodes, each path has the whole limit.
- A node that's beyond the limit is just not reached. `:at_most(0)` finds the same nodes as `:left_out`, with witnesses of the same lengths.
- A witness is the shortest path that keeps to the limit, so it may be longer than it is with no limit.
- The limit is a `JumpLimit`, which is any Int from 0 up. A negative literal doesn't compile, and a negative Int panics, so convert one from outside with `JumpLimit.of(n)`, which returns none for it.

## Costs
- Summarizing stores a stretch for each entry and each node that the entry reaches by a balanced path. For separate routines that each have one entry, with a tag for each call, that's about the size of the graph, and 200,000 nodes take under a second. An *entry* is a node that an opening edge leads to, so a routine may have one for each value that it's passed. That costs far more if the values depend on one another (see "Calls that pass many values").
- If many entries flow into one large region, it's their product: 1,000 entries into 10,000 nodes took 2 seconds and 1 GB. Routines become one region if they all read and write one global node by plain edges, or all call one helper with the same tag. Either way, 3,000 small ones took 5 seconds and 1.3 GB.
- Jumps are never part of a stretch, so they don't join routines into a region. With jumps, 100,000 small routines around one global were summarized and sliced both ways in about a second. Summarizing also lists the ways to each jump, in time and memory that are linear in the edges and summaries. That added a fifth to the time for those routines, and up to tripled it for a graph with no sections to summarize.
- If many edges share a few tags, the time can be cubic in the number of nodes, even in a sparse graph. A random one with 5,000 nodes, 10,000 edges and 10 tags took 26 seconds.
- A query is one shortest-path search, over just the edges and summaries that it can take. If its rule won't let it stop inside a section, it steps over that section, and only goes in along the ways to a jump. So a balanced query never looks at an opening that can't be closed and leads to no jump.
- A jump limit that rules out no shortest path costs about as much time and memory as no limit, whatever else the graph holds, so it's safe to write a large number for "plenty". For `path` and `reaches`, only the shortest paths to the goal matter. The query searches as if it had no limit, and checks its answers. Wherever that takes it beyond the limit, a second search that keeps to the limit gets an equal turn, and the first to finish answers. That can take up to about three times as long as the quicker of the two alone, but the query doesn't pay for all that lies beyond its limit.
- A limit that does rule out a shortest path can cost up to about `limit + 1` times as much **time and memory**, even if an equally short path keeps to it. The query then goes on from a node again whenever a longer way gets there with fewer jumps, and keeps each of those visits, though it never goes round a circle to use up its limit. This happens in ordinary programs, such as those whose globals are each shared by a few neighboring routines. One with 200,000 nodes was summarized in 270 MB, and a slice of it took 0.3 seconds with no limit or a limit of 2 or 10,000, but 4 seconds and 600 MB more with a limit of 50. In a pipeline of 5,000 routines that each pass a value both directly and through a global, a limit of 1,000 took 5 seconds and 1.3 GB, and one of 10,000 took 0.02 seconds and 23 MB.
- `slice.witness` retraces its path, an edge or a summary at a time. So asking for every node's witness is quadratic on a long chain, and took 6 seconds for 40,000 nodes.
- Even a shortest witness can be exponentially long, as when each routine calls the next one twice. Its `length` is known at once (it's none from 2^63 - 1 edges up), and `iter()` doesn't store the path. `edges()` does, so look at the length first if the graph isn't your own.

## Calls that pass many values
Say that a call passes W values and gets W back, each by an edge of its own, and each result depends on every argument. Summarizing then stores W² summaries for that call, and follows them all again from each entry of the calling routine that reaches them. So if that routine is passed W values too, **C calls take memory in proportion to C × W², and time to C × W³**, though they have only C × W edges. A query that passes through them takes time in proportion to C × W². Each graph here has about 200,000 edges.

| Calls | Values | Time to summarize | Memory |
|-|-|-|-|
| 100,000 | 1 | 0.1 s | 0.2 GB |
| 10,000 | 10 | 1 s | 0.4 GB |
| 2,000 | 50 | 10 s | 1.7 GB |
| 1,000 | 100 | 40 s | 3.2 GB |
| 500 | 200 | 3 to 4 minutes | 6.5 GB |
| 500 | 200, bundled as below | 0.1 s | 0.1 GB |

**Bundle the values that depend on one another,** so that a call has one opening edge and one closing edge for them all.

```stet
import me/matched { Graph }

fn main() {
  var graph = Graph<Text, Int>.new()
  for call in 0..500 {
    graph.add_open("arguments{call}", "body", call)  // "body" is the helper.
    graph.add_close("body", "results{call}", call)
    for at in 0..200 {
      graph.add_plain("v{call}.{at}", "arguments{call}")
      graph.add_plain("results{call}", "v{call + 1}.{at}")
    }
  }

  Console.print("{graph.summarize().reaches("v0.0", "v500.199")}")  // true
}
```

Do the same where the calling routine is called, so that it has one entry, with plain edges from there to its values. The same values then reach one another, and witnesses pass through the bundles' nodes. Don't bundle values that are independent, since that would report flow between them, and they're cheap as they are: if each result depends only on its own argument, 500 calls of 200 values take 0.2 seconds. If they fall into groups, give each group a bundle, and W is then the number of bundles that depend on one another.

## What's proved
A *path* here is a list of the edges that you added, joined end to end, that obeys the rule. It has no jumps if the query leaves them out, and no more than its limit if it has one. `is_allowed_path` in paths.stet is the exact definition.

- `reaches` is true exactly when there's a path, of any length or depth, and `path` returns a witness exactly then.
- A forward slice has exactly the nodes that a path leads to from one of the given nodes, and a backward slice exactly those that a path leads from. Each of those nodes has a witness, and no other node has.
- Every witness is such a path, between the nodes that were asked about, and no such path is shorter. In a slice from several nodes, no path from any of them is shorter (or to any of them, in a backward slice).
- `witness.length` is exactly the number of edges that `edges()` and `iter()` give. It's none exactly when there are 2^63 - 1 or more.
- `slice.nodes()` lists each of the slice's nodes once, and a node never comes before one with a shorter witness.
- No witness has more jumps than its query's limit.
- A limit of 0 finds the same nodes as leaving jumps out, with witnesses of the same lengths.
- If `reaches` is true with one limit, it's true with any higher limit, and with no limit.
- A query fails exactly when it names an unknown node, and `UnknownNode` has the position of the first.
- Every call finishes, and none panics. Your program may say `must terminate` and `must not panic`, and its release then proves that for your own types. The second refuses a recursive type of node or tag, since hashing one could run out of stack.

The definition of a path is checked too. Laws in proved.stet say the same thing by counting brackets, with no stack:

- The edge that ends a section has the tag of the edge that began it, under every rule, unless the path itself jumps between the two.
- Before its first jump, a `:balanced` or `:unfinished` path never takes a closing edge while nothing is open. A `:balanced` one closes or abandons each of its openings.
- Any list of the graph's edges that's joined end to end, and keeps those two laws, is a path.
- With only plain edges, the paths are just the ordinary ones, under every rule.

Where the proofs stop:

- In "shorter", all lengths of 2^63 - 1 edges or more count as equal.
- The calls are proved for five types, each as both node and tag: Int, Text, and one tuple, one record and one variant. The code only hashes, compares and copies nodes and tags, but there's no proof for all types at once. The laws that compare two queries' jump limits are proved for Ints. The laws about brackets are proved for the numbers that stand for nodes and tags inside the package, and numbering is proved not to change what's a path.
- A call can still run out of memory, or take very long. A high jump limit that still rules out shortest paths can do that even on a graph that's otherwise quick to search.
- A negative Int in `:at_most(n)` panics in your own code, before the query is called.
- std's Map, Set and Heap are taken to do what they claim.

Your own claims can rely on what's proved of each call. They can't use the laws in proved.stet, such as that a limit of 0 is the same as leaving jumps out, since that file is private. In a claim:

- Write `witness.edge_list()` in place of `witness.edges()`. The prover refuses `edges()` unless your code reads a witness's edges too.
- If your code makes a query, and the claim repeats it with other `jumps`, put the claim inside `if summaries.reaches(…) returns other { … }`. Otherwise the prover doesn't know that the second call returns.

## What's only tested
- That by default the rule is `:balanced` and jumps are followed with no limit, that a negative limit is refused, and how an edge prints.
- Other types of nodes and tags. tests/types.tests compares a few with a slow model, tests/model.tests, which also checks the proved answers on graphs of up to 48 nodes.
- That a program that imports the package can be released, which proves many of the claims again (test/importer.sh), also if it says `must terminate` and `must not panic` (test/importer_demands.sh), and can prove claims of its own about the queries (test/importer_claims.sh).
- The costs are only measured. test/large.stet runs graphs with 200,000 callers or levels of nesting, test/query_cost.stet checks that edges which a query can't take don't slow it down, and test/jump_cost.stet compares jumps with dead ends. It and tests/costs.tests also check that a high jump limit doesn't make a query slow where jumps go round in circles, and test/limit_cost.stet compares the time of every query under a generous limit with its time under none. tests/wide_calls.tests checks that bundling a call's values is quick, and keeps the flow between them. Memory was measured by hand.
