# Notes

## Open questions
- Should a jump limit also be cheap where it rules out one shortest path to a node, but another that's as short keeps to it? For now, that counts as ruling out a shortest path, so it may be slow.

## Rules that must always hold
1. A path never leaves a section by the wrong door: every closing edge on a witness matches the most recent opening that's neither closed nor abandoned, if there is one. Only a jump on the path itself abandons an opening, so a jump somewhere else in the graph never excuses a wrong door.
2. A witness is a real path. It's made of the graph's own edges, joined end to end, and runs between the nodes that I asked about.
3. Nothing is missed. A query finds a node exactly when a path that obeys my rule and my jump limit exists, however deep the nesting.
4. Every query finishes, even when sections enter themselves or jumps go round in a circle, however large its jump limit is.
5. With only plain edges, the answers are those of ordinary reachability.
6. Forward and backward agree: b is in a's forward slice exactly when a is in b's backward slice.
7. A witness is a shortest path among those that the query allows, with jumps or without, and its `length` is the number of its edges, so I can trust it before I call `edges()`.
8. A slice lists each of its nodes once, nearest first.
9. A query doesn't pay for edges that it can't take, such as the returns to a shared routine's other callers, the jumps beyond its limit, or, in a balanced query, openings that can't be closed and lead to no jump.
10. With jumps left out, every answer is right for the graph that has the same nodes and all of the other edges.
11. Summarizing a graph with jumps costs about as much as it would if they led to dead ends, however many routines share a global.
12. No witness has more jumps than its query's limit.
13. A limit of 0 finds the same nodes, with witnesses of the same lengths, as leaving jumps out.
14. A query with no limit may take any number of jumps, and neither it nor summarizing pays for counting them.
15. A program that imports the package can be released, also if it says `must terminate` or, unless its nodes or tags are of a recursive type, `must not panic`. One that doesn't say so isn't held to either.
16. A jump limit that rules out no shortest path costs about as much time and memory as no limit, for every query and rule, whatever else the graph holds.

## Other rules
- A jump counts as one edge, and may be taken at any depth, under every rule. It abandons all of the path's unclosed openings. It may lead from a node to itself, or lie beside other edges with the same ends.
- Once a path has jumped, it may take any closing edge while it has nothing open, under every rule. Before its first jump, only `:partial` allows that.
- An opening that's made after a jump has to be matched as usual, unless another jump abandons it. A `:balanced` path has to end with nothing open.
- Every query follows any number of jumps, unless it gives a limit or asks to leave them out.
- A jump limit is any Int from 0 up, and a negative one is refused. A path with exactly that many jumps is allowed.
- Each jump that a path takes counts as one toward the limit, also one from a node to itself, and no other edge counts. In a slice from several nodes, each path has the whole limit.
- A node that's beyond the limit is just not reached, which is no failure.
- A limit can make a witness longer, where the shortest way has too many jumps. Within the limit, a witness has the fewest edges, and not the fewest jumps.
- Every query's default rule is `:balanced`, slices included. `:partial` stays, for those who ask for it.
- SPEC.md's "tag of any type" means any type that can be a Map's key and owns its data, and the same goes for nodes. That leaves out floats, Maps, Sets, Deques, Paths, Urls and types with an `equals` of their own.
- Summarizing does all its work up front. The cost that README.md gives for regions tangled by other edges than jumps is accepted, and so is its cost for calls that pass many values that depend on one another.
- `witness.edges()` has no limit, however long the path is.
- `UnknownNode` gives the position of the first unknown node among those that the call was given, counting from 0.
- `slice.has` and `slice.witness` don't fail on an unknown node. It's just not in the slice.
- A slice from no nodes is empty, and repeating a node or an edge changes no answer.
- Which of several equally short witnesses is returned isn't specified, and nor is the order of equally near nodes. Lengths of 2^63 - 1 edges or more all count as equal.
- A backward slice's witness reads in the edges' own direction, so it begins at the node and ends at one of the given nodes.
