# Notes

## Open questions
- On a dark diagram, a combined edge has no `color` if its edges differ in theirs, so it's black on
  black. The same goes for its label and `fontcolor`. It keeps just what its edges agree on, as you
  asked. Should it fall back on the diagram's `fontcolor`, as a marker's edge does?

## Rules that must always hold
1. Moving attributes into defaults never changes how any of my nodes or edges is styled.
2. Two different nodes never get the same identifier, even if their labels are equal.
3. Folding never loses an edge or counts one twice. Each is drawn, counted in a combined edge, or
   counted inside a folded cluster, unless a view counts it in a marker or its note.
4. Folding hides just what's in the clusters that I chose, and an edge that's rerouted still joins
   the places where its two nodes are. In a view, a cluster that holds a suspect stays open.
5. Whatever is in my labels and styles is only ever text. It can't break the DOT, or add a node, a
   field or an attribute.
6. An edge leaves and arrives at the fields that I named, or else it's refused.
7. No diagram makes a call panic or run forever.
8. A view accounts for every node and every edge exactly once. Each is drawn, or counted in one
   combined edge, box, marker or note.
9. Every suspect is drawn as itself. No node is kept beyond my steps, or left out while a farther
   one is kept.
10. Only suspects take a view's highlight. Everything else in the view is styled just as it is
    without one.
11. A combined edge has the same `dir`, visibility and color scheme as every edge that it stands
    for.
12. Markers, their edges and the note take nothing from my styles but the diagram's `fontcolor` and
    its scheme.

## Other rules
- The same calls always give the same text.
- Edges are directed. The style `dir=none` hides the arrowheads, but folding still counts the two
  directions separately, and a view's steps still go by the way that the edge was added.
- Edges' values of `dir` and `colorscheme` are compared as they're written. So an edge with
  `colorscheme=x11` doesn't combine with one that has none, though Graphviz would draw them alike.
- A marker counts edges of every `dir`, visibility and scheme together. Its own edge is visible, and
  points the way that they were added.
- Nodes are identified as `n0`, `n1` and so on, in the order in which they were added. Clusters are
  `cluster_1` and so on, and the box of `cluster_1` is `folded_1`. Folding changes no identifier,
  and nor does a view. Its markers are `more_0` and so on, and its note is `not_shown`.
- An attribute only becomes a default if everything in that default's scope sets it, though their
  values may differ. A view's markers, their edges and its note are written before the defaults, so
  they're in no default's scope, and don't stop one from being declared.
- A default is the attribute's commonest value, where each inner cluster counts as one vote. It's
  only declared if it has two more votes than the value that would be inherited. That never takes
  more settings than having no defaults, but may not take the fewest. Labels never become defaults.
- A box takes its cluster's colors, line style, font, tooltip and link, and has the shape `box3d`.
  It's filled just as the frame would be, and an empty color counts as not set. It drops the style
  `invis`, but keeps a transparent color or a `penwidth` of 0, even if that hides its counts.
- `lhead` and `ltail` are written as given, even if they name a cluster that has no frame.
- A backslash is doubled in every value, even in one such as `image`, where Graphviz won't undo it.
- A record's rows are stacked from top to bottom, whichever `rankdir` the diagram's style has.
- A control character other than a new line is shown as its symbol, such as ␉ for a tab. Those from
  U+0080 to U+009F have no symbols, and are written as they are.
- A cluster with no nodes is written, though Graphviz draws no frame for it. It can be folded.
  A view never has it, even if no node is left out.
- Markers and the note have the shape `plaintext`. Their counts have commas, as a box's do.
- An edge between a box's kept node and a left-out node of the same cluster is counted in that box's
  marker, and not in the box.
- A record keeps its shape under a highlight even if the edges at its points are only counted in
  markers, since a marker attaches to the point too.
- A highlight is laid on before the defaults are chosen. So it can change which attributes are
  written on other nodes, though never which ones they have.
- A view with 200,000 nodes and 600,000 edges takes about as long as the whole picture at most,
  however many steps it allows.
- A long value, or a style that's large in any other way, costs about the same time and memory
  however many clusters there are. Each suspect does hold its own copy of a highlight.
