# matched
This Stet package finds which nodes of a graph reach which, when the edges that enter and leave a shared section have to pair up like brackets. You can use it to trace where a value goes in a program, or what a result depends on, and to get a path that shows why.

When several callers share one routine or subflow, an ordinary search invents paths that enter from one caller and return to another. Here you mark each edge as *plain*, *opening* or *closing*, and a path can only take a closing edge whose tag is that of its most recent unclosed opening. Sections may enter themselves recursively, and there's no depth cutoff.

## Getting started
Add the package to your project with `stet add PATH/TO/matched me/matched`. Then build a graph, summarize it, and ask your questions. A *slice* is everything that some nodes affect or depend on, and a *witness* is a shortest path that shows why.

```stet
import me/matched { Graph }

fn main() {
  var graph = Graph<Text, Int>.new()  // The nodes are Texts, and the tags are Ints.
  graph.add_plain("in", "out")  // The shared routine.
  graph.add_open("a calls", "in", 1)
  graph.add_close("out", "a resumes", 1)
  graph.add_open("b calls", "in", 2)
  graph.add_close("out", "b resumes", 2)

  summaries = graph.summarize()  // Do this once, and then ask as often as you like.
  Console.print("{summaries.reaches("a calls", "a resumes")}")  // true
  Console.print("{summaries.reaches("a calls", "b resumes")}")  // false

  slice = summaries.forward_slice(["a calls"], :unfinished)
  Console.print(slice.nodes().join(", "))  // a calls, in, out, a resumes
  if slice.witness("a resumes") is some(witness) {
    // a calls -> in (open 1), then in -> out, then out -> a resumes (close 1)
    for edge in witness.iter() { Console.print("{edge}") }
  }
}
```

demo/main.stet is a longer example, which traces a secret through a program.

## Calls
Nodes and tags can be of any type that can be a Map's key and owns its data, such as numbers, Texts, tuples, variants and records.

| Call | What it does |
|-|-|
| `graph.add_plain(from, to)`, `add_open(from, to, tag)`, `add_close(from, to, tag)`, `add_jump(from, to)`, `add(edge)` | Adds an edge and its ends. |
| `graph.add_node(node)` | Adds a node that may have no edges. |
| `graph.summarize()` | Summarizes the balanced stretches. Edges that are added later need a new call. |
| `summaries.reaches(from, to, rule, jumps)` | Says whether there's a path. Every node reaches itself. |
| `summaries.path(from, to, rule, jumps)` | Returns a shortest path as a witness, or none. |
| `summaries.forward_slice(nodes, rule, jumps)` | Finds everything that the nodes affect, by the paths that the rule allows. |
| `summaries.backward_slice(nodes, rule, jumps)` | Finds everything that the nodes depend on, by those paths. |
| `slice.has(node)`, `slice.nodes()` | Tests one node, or lists them all, nearest first. |
| `slice.witness(node)` | Returns a shortest path that puts the node in the slice, or none. |
| `witness.length`, `witness.edges()`, `witness.iter()` | Counts the edges, lists them, or gives them one at a time. Each has a `from`, a `to` and a `kind`, which is `:plain`, `:open(tag)`, `:close(tag)` or `:jump`. |

A query on the summaries fails with `UnknownNode` if it names a node that isn't in the graph.

You can leave out `rule` and `jumps`. The rule says which paths count, and no rule lets an opening be closed by the wrong tag. This table is for paths without jumps, which the next section explains.

| Rule | A path | Like |
|-|-|-|
| `:balanced`, the default | closes every section that it enters, and no others | `( [ ] )` |
| `:unfinished` | may also end inside sections that it has entered | `( ) ( [` |
| `:partial` | may also begin inside sections, and return from those to any caller | `] ) ( ) [` |

A balanced slice steps over the routines that it passes through, though its witnesses show their edges. To get the nodes inside them too, as in a classic program slice, use `:partial`. Use it too to show that a value can't get somewhere, if either end may be inside a routine.

## Shared state
A value that's stored in a global, a heap cell or a queue outlives the call that stored it. A fourth kind of edge, the *jump*, is for that. Give the state a node, with a jump to it from each write, and a jump from it to each read.

```stet
import me/matched { Graph }

fn main() {
  var graph = Graph<Text, Int>.new()
  graph.add_open("secret", "value", 1)  // 1: set(secret)
  graph.add_jump("value", "global")  // fn set(value) { global = value }
  graph.add_jump("global", "result")  // fn get() { return global }
  graph.add_close("result", "log", 2)  // 2: log = get()

  summaries = graph.summarize()
  Console.print("{summaries.reaches("secret", "log")}")  // true
  Console.print("{summaries.reaches("secret", "log", jumps: :left_out)}")  // false
  Console.print("{summaries.reaches("secret", "log", jumps: :at_most(2))}")  // true
  Console.print("{summaries.reaches("secret", "log", jumps: :at_most(1))}")  // false
}
```

Use a jump only where another call may read the value. With plain edges to and from the global, the secret above couldn't leave by call 2, so you'd miss the leak. A jump that isn't needed makes the opposite mistake, and reports flow to callers that never get the value.

A jump counts as one edge, and may be taken at any depth, under every rule. It abandons the path's unclosed openings, and from then on the path may take any closing edge while it has nothing open. A later opening has to be matched as usual, unless another jump abandons it, and a balanced path still has to end with nothing open.

Flow through shared state is less certain than direct flow, so each query chooses its `jumps`:

- `:followed`, the default, lets a path take any number of jumps.
- `:left_out` answers as if the jumps hadn't been added, though their ends are still known nodes.
- `:at_most(limit)` lets each path take up to that many, counting any from a node to itself. A write to a global and a read from it are two jumps. A node that's beyond the limit is just not reached. A witness is the shortest path that keeps to the limit, so it may be longer than it is with no limit.

A limit is any Int from 0 up. A negative literal doesn't compile, and a negative Int panics in your own code, so convert one from outside with `JumpLimit.of(n)`, which returns none for it.

## Costs
For separate routines that each have one entry, with a tag for each call, summarizing takes time and memory in proportion to the graph, and 200,000 nodes take under a second. (An *entry* is a node that an opening edge leads to.) Jumps keep it in proportion, though they can triple the time. A query only pays for the edges that it can take. These things cost much more:

- **Many entries that lead into one large region** cost their number times its size, which can be gigabytes for a few thousand routines. Routines merge into one region if they share a global by plain edges, or call one helper with the same tag. So use jumps for shared state, and give each call its own tag.
- **Many edges that share a few tags** can make the time to summarize cubic in the number of nodes, even in a sparse graph. Here too, give each call its own tag.
- **A jump limit that rules out a shortest path** can cost up to about `limit + 1` times the time and memory of no limit, even if an equally short path keeps to it. That happens in ordinary programs, where a limit of 50 or 1,000 can take seconds and a gigabyte. So keep a limit small, or give none. One so large that it rules out no shortest path costs about as much as none. For `path` and `reaches`, only the paths between their two nodes matter.
- **Asking for every node's witness** takes quadratic time on a long chain. Use `has` and `nodes` to see what's in a slice, and ask for just the witnesses that you need.
- **A witness can be exponentially long,** as when each routine calls the next one twice, and `edges()` stores all of it. If the graph isn't your own, look at `length` first, or use `iter()`, which doesn't store the path.
- **Calls that pass many values** are costly if each value has its own edges, and each result depends on every argument. Summarizing C calls of W values can then take memory in proportion to C × W², and time to C × W³, so 500 calls of 200 values take minutes and over 6 GB. A query through them takes time in proportion to C × W².

To make such calls cheap, bundle the values that depend on one another, so that a call has one opening edge and one closing edge for them all. These 500 calls of 200 values take well under a second:

```stet
import me/matched { Graph }

fn main() {
  var graph = Graph<Text, Int>.new()
  for call in 0..500 {
    graph.add_open("arguments{call}", "body", call)  // "body" is the helper.
    graph.add_close("body", "results{call}", call)
    for at in 0..200 {
      graph.add_plain("v{call}.{at}", "arguments{call}")
      graph.add_plain("results{call}", "v{call + 1}.{at}")
    }
  }

  Console.print("{graph.summarize().reaches("v0.0", "v500.199")}")  // true
}
```

Do the same where the calling routine is called, so that it has one entry, with plain edges from there to its values. The same values then reach one another, and witnesses pass through the bundles' nodes. If the values fall into groups, give each group a bundle. Don't bundle independent values, since that would report flow between them, and they're cheap as they are.

## What's proved
A *path* here is a list of the edges that you added, joined end to end, that obeys the rule. It has no jumps if the query leaves them out, and no more than its limit if it has one. `is_allowed_path` in paths.stet is the exact definition.

- `reaches` is true exactly when there's a path, of any length or depth, and `path` returns a witness exactly then.
- A forward slice has exactly the nodes that a path leads to from one of the given nodes, and a backward slice exactly those that a path leads from. Each of those nodes has a witness, and no other node has.
- Every witness is such a path, between the nodes that were asked about, and no such path is shorter. In a slice from several nodes, no path from any of them is shorter (or to any of them, in a backward slice).
- `witness.length` is exactly the number of edges that `edges()` and `iter()` give. It's none exactly when there are 2^63 - 1 or more.
- `slice.nodes()` lists each of the slice's nodes once, and a node never comes before one with a shorter witness.
- No witness has more jumps than its query's limit.
- A limit of 0 finds the same nodes as leaving jumps out, with witnesses of the same lengths. Leaving them out allows just the paths that the graph would have without them.
- If `reaches` is true with one limit, it's true with any higher limit, and with no limit.
- A query fails exactly when it names an unknown node, and `UnknownNode` has the position of the first.
- Every call finishes, and none panics. Your program may say `must terminate` and `must not panic`, and its release then proves that for your own types. The second refuses a recursive type of node or tag, since hashing one could run out of stack.

The definition of a path is itself checked, by laws in proved.stet:

- The edge that ends a section has the tag of the edge that began it, under every rule, unless the path itself jumps between the two.
- Before its first jump, a `:balanced` or `:unfinished` path never takes a closing edge while nothing is open. A `:balanced` one closes or abandons each of its openings.
- Any list of the graph's edges that's joined end to end, and keeps to those two laws and the query's choice of jumps, is a path.
- With only plain edges, the paths are just the ordinary ones, under every rule.

The proofs have these limits:

- In "shorter", all lengths of 2^63 - 1 edges or more count as equal.
- The calls are proved for five types, each as both node and tag: Int, Text, and one tuple, one record and one variant. The laws that compare choices of jumps are proved for Ints. The laws about brackets are proved for the numbers that stand for nodes and tags inside the package, and numbering is proved not to change what's a path.
- A call can still run out of memory, or take very long.
- The standard library's Map, Set and Heap are taken to do what they claim.

## What's only tested
- Tests check that the defaults are `:balanced` and `:followed`, that a negative limit is refused, and how an edge and an `UnknownNode` print.
- A few other types of nodes and tags are compared with a slow model, tests/model.tests, which also checks the proved answers on graphs of up to 48 nodes.
- Scripts in test/ check that a program that imports the package can be released, also if it says `must terminate` and `must not panic`, and can prove claims of its own.
- No cost is proved. Tests run graphs with 200,000 callers or levels of nesting, and check that jumps, generous limits, bundled calls and edges that a query can't take all stay cheap. Memory was measured by hand.

## Writing your own claims
Your own claims can rely on what's proved of each call. They can't cite the laws in proved.stet, such as those that compare jump limits, since that file is private.

- Write `witness.edge_list()` in place of `witness.edges()`. The prover refuses `edges()` unless your code reads a witness's edges too.
- To say that no path that the query allows is shorter, write `witness.is_shortest(summaries.edge_list(), from, to, rule, jumps)`.
- If your code makes a query, and the claim repeats it with other `jumps`, put the claim inside `if summaries.reaches(…) returns other { … }`. Otherwise the prover doesn't know that the second call returns.

Claims that name queries that your code doesn't make can roughly double the time of a release from an empty cache, from about 20 seconds to 45 on four cores. With the cache, a release after a small edit takes under a second.
