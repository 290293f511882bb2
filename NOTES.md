# Notes

## Rules that must always hold
1. Moving attributes into defaults never changes how any of my nodes or edges is styled.
2. Two different nodes never get the same identifier, even if their labels are equal.
3. Every node and every edge is accounted for exactly once, in a folded picture and in a view. Each
   is drawn, or counted in one combined edge, box, marker or note.
4. Folding hides just what's in the clusters that I chose, and an edge that's rerouted still joins
   the places where its two nodes are.
5. A combined edge has the same `dir`, visibility and color scheme as every edge that it stands
   for.
6. A view draws every suspect as itself, so a cluster that holds one stays open. No node is kept
   beyond my steps, or left out while a farther one is kept.
7. Only suspects take a view's highlight. Everything else in the view is styled just as it is
   without one.
8. Markers, their edges and the note take nothing from my styles but the diagram's `fontcolor` and
   its scheme.
9. Whatever is in my labels and styles is only ever text. It can't break the DOT, or add a node, a
   field or an attribute.
10. An edge leaves and arrives at the fields that I named, or else it's refused.
11. No diagram makes a call panic or run forever.

## Other rules

### The text
- The same calls always give the same text.
- Nodes are identified as `n0`, `n1` and so on, in the order in which they were added, whatever is
  folded or left out. Clusters are `cluster_1` and so on, and the box of `cluster_1` is `folded_1`.
  A view's markers are `more_0` and so on, and its note is `not_shown`.
- A line is indented by two spaces for each graph or cluster around it, up to 32 spaces.
- A record's rows are stacked from top to bottom, whichever `rankdir` the diagram's style has.
- A control character other than a new line is shown as its symbol, such as ␉ for a tab. Those from
  U+0080 to U+009F have no symbols, and are written as they are.
- `lhead` and `ltail` are written as given, even if they name a cluster that has no frame.
- A cluster with no nodes is written, though Graphviz draws no frame for it, and can be folded. A
  view never has it, even if no node is left out.

### Defaults
- An attribute only becomes a default if everything in that default's scope sets it, though their
  values may differ. Markers, their edges and the note are in no default's scope, so they don't stop
  one from being declared. Labels never become defaults.
- A default is the attribute's commonest value, where each inner cluster counts as one vote, and a
  tie goes to the first value. It's only declared if it has two more votes than the value that would
  be inherited. That never takes more settings than having no defaults, but may not take the fewest.
- A highlight is laid on before the defaults are chosen. So it can change which attributes are
  written on other nodes, though never which ones they have.

### Folding and views
- An edge goes the way that it was added, whatever its `dir`. Folding counts the two directions
  separately, and a view's steps and a marker's edge go by that direction.
- Edges' values of `dir` and `colorscheme` are compared as they're written. So an edge with
  `colorscheme=x11` doesn't combine with one that has none, though Graphviz would draw them alike.
- A box takes its cluster's colors, line style, font, tooltip and link, and has the shape `box3d`.
  It's filled just as the frame would be, and an empty color counts as not set. It drops the style
  `invis`, but keeps a transparent color or a `penwidth` of 0, even if that hides its counts.
- An edge between a box's kept node and a left-out node of the same cluster is counted in that box's
  marker, and not in the box.
- Counts have commas, as in "1,000 more edges".

### Cost
- A view with 200,000 nodes and 600,000 edges takes about as long as the whole picture at most,
  however many steps it allows.
- A long value, or a style that's large in any other way, costs about the same time and memory
  however many clusters there are. Each suspect does hold its own copy of a highlight.
