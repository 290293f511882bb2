# Reviews

## 2027-01-07, at ba188b6: no bug found

Tried, from a separate program that added the package with `stet add`:
- 10,000 random diagrams, and some 88,000 whole, folded and focused texts of them, read back by a
  new DOT and record reader and compared with a new model. They had hostile and long texts, empty
  rows, empty values, tied distances, extreme steps and limits, refused calls, and highlights that
  give fields or take them away. All agreed. Boxes' fills were only checked by reading the code.
- The README's example, and the ticket's cases. On 2,000 more diagrams, every text with no highlight
  was the same, byte for byte, as before the ticket.
- 200,000 nodes with 600,000 edges, 200,000 clusters nested or side by side, a record with 600,000
  points, and a label of 9 MB. No call took a second. The slowest view, with every node a
  highlighted suspect, took 0.6 s where the whole picture took 0.3 s.

Graphviz wasn't available, so the output has still never been drawn. What's said below about how a
text looks comes from Graphviz's rules.

### For the owner to decide
These follow README.md and NOTES.md, but could hurt a user.

1. **A highlight that only sets a shape can do nothing, with no warning.** Add two records that both
   read "Widget | next", and an edge from the first one's point `next` to the second. With the first
   as the suspect, 1 step and the highlight `shape=doubleoctagon`, the text is exactly that of no
   highlight. With both as suspects, only the second becomes an octagon, though the ticket says that
   every suspect gets the same highlight. This is the open question in NOTES.md. Having every record
   keep its shape would leave it just as unmarked, while refusing the view would tell the user.
   Until then, put a color in the highlight too.
2. **On a dark diagram, a view seems to leave nothing out.** Give the diagram `bgcolor=black`, and
   a→b white text and lines. In a view of a with 0 steps, the marker, its edge and the note have no
   color, and so are black on black. No call can style them. Should they take the diagram's
   `fontcolor`, or a style of their own?
3. **A combined edge can point a way that none of its edges did.** Add a→b with `dir=back` and a→c
   with `dir=none`, and fold the cluster of b and c. They disagree on `dir`, so it's dropped, and
   "2 edges" has an arrowhead at the box. Should edges that differ in `dir` be kept apart?

Also tried, and as the owner has already settled: backslashes in `image` and `tooltip`, an `lhead`
that names a folded cluster, and a box with a transparent `fontcolor`.
