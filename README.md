# matched
Reachability for graphs whose entry and exit edges have to pair up like brackets.

When several callers share one routine or subflow, an ordinary search invents paths that enter from one caller and return to another. Here each edge is *plain*, *opening* or *closing*, and a closing edge can only be taken if its tag is that of the most recent unclosed opening. Sections may enter themselves recursively, and there's no depth cutoff.

Add the package to your project with `stet add PATH/TO/matched me/matched`.

```stet
import me/matched { Graph }

fn main() {
  var graph = Graph<Text, Int>.new()  // The nodes are Texts, and the tags are Ints.
  graph.add_plain("in", "out")  // The shared routine.
  graph.add_open("a calls", "in", 1)
  graph.add_close("out", "a resumes", 1)
  graph.add_open("b calls", "in", 2)
  graph.add_close("out", "b resumes", 2)

  summaries = graph.summarize()  // Do this once, and then ask as often as you like.
  Console.print("{summaries.reaches("a calls", "a resumes")}")  // true
  Console.print("{summaries.reaches("a calls", "b resumes")}")  // false

  slice = summaries.forward_slice(["a calls"], :unfinished)
  Console.print(slice.nodes().join(", "))  // a calls, in, out, a resumes
  if slice.witness("a resumes") is some(witness) {
    // a calls -> in (open 1), then in -> out, then out -> a resumes (close 1)
    for edge in witness.edges() { Console.print("{edge}") }
  }
}
```

demo/main.stet is a longer example, which traces a secret through a program.

## Calls
Nodes and tags can be of any type that can be a Map's key and owns its data, such as numbers, Texts, tuples, variants and records.

| Call | What it does |
|-|-|
| `graph.add_plain(from, to)`, `add_open(from, to, tag)`, `add_close(from, to, tag)`, `add(edge)` | Adds an edge and its ends. |
| `graph.add_node(node)` | Adds a node that may have no edges. |
| `graph.summarize()` | Summarizes the balanced stretches. Edges that are added later need a new call. |
| `summaries.reaches(from, to, rule)` | Says whether there's a path. Every node reaches itself. |
| `summaries.path(from, to, rule)` | Returns a shortest path as a witness, or none. |
| `summaries.forward_slice(nodes, rule)` | Finds everything that the nodes affect. |
| `summaries.backward_slice(nodes, rule)` | Finds everything that the nodes depend on. |
| `slice.has(node)`, `slice.nodes()` | Tests one node, or lists them all, nearest first. |
| `slice.witness(node)` | Returns a shortest path that puts the node in the slice, or none. |
| `witness.length`, `witness.edges()`, `witness.iter()` | Counts the edges, lists them, or gives them one at a time. Each has a `from`, a `to` and a `kind`, which is `:plain`, `:open(tag)` or `:close(tag)`. |

A query on the summaries fails with `UnknownNode` if it names a node that isn't in the graph.

The rule says which paths count. None of them lets an opening be closed by the wrong tag.

| Rule | A path | Like |
|-|-|-|
| `:balanced`, the default | closes every section that it enters, and no others | `( [ ] )` |
| `:unfinished` | may also end inside sections that it has entered | `( ) ( [` |
| `:partial` | may also begin inside sections, and return from those to any caller | `] ) ( ) [` |

A balanced slice steps over the routines that it passes through, though its witnesses show their edges. To get the nodes inside them too, as in a classic program slice, use `:partial`.

## Costs
- Summarizing stores a stretch for each entry and each node that the entry reaches by a balanced path. For separate routines that's about the size of the graph, and 200,000 nodes take under a second. If many entries flow into one large region, it's their product: 1,000 entries into 10,000 nodes took 2 seconds and 1 GB. On a dense graph, the time can be cubic in the number of nodes.
- A query is one shortest-path search, over just the edges and summaries that it reaches.
- Even a shortest witness can be exponentially long, as when each routine calls the next one twice. Its `length` is known at once (it's none from 2^63 - 1 edges up), and `iter()` doesn't store the path. `edges()` does, so look at the length first if the graph isn't your own.

## What's proved
A *path* here is a list of the edges that you added, joined end to end, that obeys the rule. `is_path` in paths.stet is the exact definition.

- `reaches` is true exactly when there's a path, of any length or depth, and `path` returns a witness exactly then.
- A forward slice has exactly the nodes that a path leads to from one of the given nodes, and a backward slice exactly those that a path leads from. Each of those nodes has a witness, and no other node has.
- Every witness is such a path, between the nodes that were asked about. The edge that ends a section on it has the tag of the edge that began that section.
- With only plain edges, the paths are just the ordinary ones, under every rule.
- A query fails exactly when it names an unknown node.
- Every call finishes, and no index in the package is out of range. A call can still run out of memory.

The proofs are checked for nodes and tags that are Ints. The code only hashes, compares and copies them, and other types are tested.

These are only tested, against a slow model in tests/model.tests: that witnesses are the shortest, that `length` is right, and that `nodes()` lists each node once, nearest first. The costs are only measured. test/large.stet runs graphs with 200,000 callers or levels of nesting.
