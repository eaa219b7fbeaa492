# Notes

## Rules that must always hold
1. A path never leaves a section by the wrong door: every closing edge on a witness matches the most recent opening that's neither closed nor abandoned, if there is one. Only a jump on the path itself abandons an opening, so a jump somewhere else in the graph never excuses a wrong door.
2. A witness is a real path. It's made of the graph's own edges, joined end to end, and runs between the nodes that I asked about.
3. A query allows just the paths that obey my rule and my choice of jumps: any number if they're followed, no more than my limit if I give one, and none if they're left out, as with a limit of 0. Every witness is such a path, and a node is found exactly when one exists, however deep the nesting.
4. Every query finishes, even when sections enter themselves or jumps go round in a circle, however large its jump limit is.
5. With only plain edges, the answers are those of ordinary reachability.
6. Forward and backward agree: b is in a's forward slice exactly when a is in b's backward slice.
7. A witness is a shortest path among those that the query allows, and its `length` is the number of its edges, so I can trust it before I call `edges()`.
8. A slice lists each of its nodes once, nearest first.
9. A query doesn't pay for what it doesn't need. That goes for edges that it can't take, such as the returns to a shared routine's other callers, the jumps beyond its limit or, in a balanced query, openings that can't be closed and lead to no jump. It goes for counting jumps too: neither summarizing nor a query with no limit pays for that, and a limit that rules out no shortest path costs about as much time and memory as no limit, for every query and rule, whatever else the graph holds.
10. Summarizing a graph with jumps costs about as much as it would if they led to dead ends, however many routines share a global.
11. A program that imports the package can be released, also if it says `must terminate` or, unless its nodes or tags are of a recursive type, `must not panic`. One that doesn't say so isn't held to either.

## Other rules
- A jump may lie beside other edges with the same ends.
- SPEC.md's "tag of any type" leaves out floats, Maps, Sets, Deques, Paths, Urls and types with an `equals` of their own, and the same goes for nodes.
- Summarizing does all its work up front. The costs that README.md gives for routines that merge into one region, and for calls that pass many values, are accepted.
- `witness.edges()` has no limit, however long the path is.
- `UnknownNode`'s position is among the nodes that the call was given, counting from 0.
- `slice.has` and `slice.witness` don't fail on an unknown node. It's just not in the slice.
- A slice from no nodes is empty, and repeating a node or an edge changes no answer.
- Which of several equally short witnesses is returned isn't specified, and nor is the order of equally near nodes.
- A backward slice's witness reads in the edges' own direction, so it begins at the node and ends at one of the given nodes.
