# Notes

## Open questions
- **May a path return from a section that it never entered?** SPEC.md says that every closing edge on a witness matches the most recent unclosed opening, which rules that out. It also says that a slice is everything a node affects or depends on, and a value made inside a routine does affect the routine's callers. The default (`:balanced`) and the option that SPEC.md names (`:unfinished`) keep to the first sentence. A third rule, `:partial`, has to be asked for by name, and lets a path take a closing edge while nothing is open. It still never closes an opening with the wrong tag.
- **Should a slice include the insides of routines by default?** SPEC.md calls a slice everything a node affects or depends on, but makes unfinished entries an option. So slices default to `:balanced`, as `reaches` does, and leave out the nodes inside the routines that they pass through. The alternative is to default slices to `:partial`, which has them all, but then a default slice would disagree with a default `reaches`.
- **"A tag of any type"** is taken to mean any type that can be a Map's key and owns its data. That leaves out floats, Maps, Sets, Deques, Paths, Urls and types with an `equals` of their own. Allowing any type that has `==` would mean comparing each new tag with all the others.
- **How large a tangled graph has to fit?** SPEC.md gives no sizes. Summarizing does every entry's work up front, so its memory is quadratic when routines flow into one another, as through a global variable (README.md has measurements). Ten thousand such routines would need about 14 GB. The alternative is to summarize only what a query reaches, which helps local queries, but makes the first ones slow and the summaries changeable.

## Rules that must always hold
1. A path never leaves a section by the wrong door: every closing edge on a witness matches the most recent unclosed opening.
2. A witness is a real path. It's made of the graph's own edges, joined end to end, and runs between the nodes that I asked about.
3. Nothing is missed. If a path that obeys my rule exists, its node is in the slice, however deep the nesting.
4. Every query finishes, even when sections enter themselves.
5. With only plain edges, the answers are those of ordinary reachability.
6. Forward and backward agree: b is in a's forward slice exactly when a is in b's backward slice.
7. A witness is a shortest path, and its `length` is the number of its edges, so I can trust it before I call `edges()`.
8. A slice lists each of its nodes once, nearest first.
9. A query doesn't pay for edges that it can't take, such as the returns to a shared routine's other callers.

## Other rules
- `UnknownNode` gives the position of the first unknown node among those that the call was given, counting from 0.
- `slice.has` and `slice.witness` don't fail on an unknown node. It's just not in the slice.
- A slice from no nodes is empty, and repeating a node or an edge changes no answer.
- Which of several equally short witnesses is returned isn't specified, and nor is the order of equally near nodes. Lengths of 2^63 - 1 edges or more all count as equal.
- A backward slice's witness reads in the edges' own direction, so it begins at the node and ends at one of the given nodes.
