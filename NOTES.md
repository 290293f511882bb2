# Notes

## Open questions
- **Are undirected graphs wanted?** The spec only says "edges". They are taken to be directed, as
  references between objects are. The style `dir=none` hides the arrowheads, but folding still
  counts the two directions separately.
- **How common must an attribute be to become a default?** It's taken to need every node in a
  cluster (or in the diagram) to set that attribute, though their values may differ. DOT can only
  take a default back by an empty value, which not every drawing tool reads as "not set".
- **Should a backslash be left alone in a value that isn't text?** It's doubled in every value, but
  Graphviz doesn't undo that in `image` or `fontname`, so `C:\a.png` names `C:\\a.png`. To write
  those as they are, the package would need a list of the attributes that have escapes, and would
  have to refuse a value that ends in a backslash.
- **Should a box always be readable?** It keeps its cluster's colors, so a cluster whose label was
  hidden by a transparent `fontcolor` folds into a box whose counts can't be seen either.
- **Should folding rewrite `lhead` and `ltail`?** They're written as they were given, so one that
  names a folded cluster names a frame that isn't there. They could be dropped instead.

## Rules that must always hold
1. Moving attributes into defaults never changes how any of my nodes or edges is styled.
2. Two different nodes never get the same identifier, even if their labels are equal.
3. Folding never loses an edge or counts one twice. Each is drawn, counted in a combined edge, or
   counted inside a folded cluster.
4. Folding hides just what's in the clusters that I chose, and an edge that's rerouted still joins
   the places where its two nodes are.
5. Whatever is in my labels and styles is only ever text. It can't break the DOT, or add a node, a
   field or an attribute.
6. An edge leaves and arrives at the fields that I named, or else it's refused.
7. No diagram makes a call panic or run forever.

## Other rules
- The same calls always give the same text.
- Nodes are identified as `n0`, `n1` and so on, in the order in which they were added. Clusters are
  `cluster_1` and so on, and the box of `cluster_1` is `folded_1`. Folding changes no identifier.
- A default is the attribute's commonest value, where each inner cluster counts as one vote. It's
  only declared if it has two more votes than the value that would be inherited. That never takes
  more settings than having no defaults, but may not take the fewest. Labels never become defaults.
- A box takes its cluster's colors, line style, font, tooltip and link, and has the shape `box3d`.
  It's filled just as the frame would be, and an empty color counts as not set. It drops the style
  `invis`, but keeps a transparent color or a `penwidth` of 0.
- A record's rows are stacked from top to bottom, whichever `rankdir` the diagram's style has.
- A control character other than a new line is shown as its symbol, such as ␉ for a tab. Those from
  U+0080 to U+009F have no symbols, and are written as they are.
- A cluster with no nodes is written, though Graphviz draws no frame for it. It can be folded.
