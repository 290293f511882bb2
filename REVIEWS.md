# Reviews

## 2027-01-07, at ba188b6: no bug found

Tried, from a separate program that added the package with `stet add`:
- 10,000 random diagrams, and some 88,000 whole, folded and focused texts of them, read back by a
  new DOT and record reader and compared with a new model. They had hostile and long texts, empty
  rows, empty values, tied distances, extreme steps and limits, refused calls, and highlights that
  give fields or take them away. All agreed. Boxes' fills were only checked by reading the code.
- The README's example, and the ticket's cases. On 2,000 more diagrams, every text with no highlight
  was the same, byte for byte, as before the ticket.
- 200,000 nodes with 600,000 edges, 200,000 clusters nested or side by side, a record with 600,000
  points, and a label of 9 MB. No call took a second. The slowest view, with every node a
  highlighted suspect, took 0.6 s where the whole picture took 0.3 s.

Graphviz wasn't available, so the output has still never been drawn. What's said below about how a
text looks comes from Graphviz's rules.

### For the owner to decide
These follow README.md and NOTES.md, but could hurt a user.

1. **A highlight that only sets a shape can do nothing, with no warning.** Add two records that both
   read "Widget | next", and an edge from the first one's point `next` to the second. With the first
   as the suspect, 1 step and the highlight `shape=doubleoctagon`, the text is exactly that of no
   highlight. With both as suspects, only the second becomes an octagon, though the ticket says that
   every suspect gets the same highlight. This is the open question in NOTES.md. Having every record
   keep its shape would leave it just as unmarked, while refusing the view would tell the user.
   Until then, put a color in the highlight too.
2. **On a dark diagram, a view seems to leave nothing out.** Give the diagram `bgcolor=black`, and
   a→b white text and lines. In a view of a with 0 steps, the marker, its edge and the note have no
   color, and so are black on black. No call can style them. Should they take the diagram's
   `fontcolor`, or a style of their own?
3. **A combined edge can point a way that none of its edges did.** Add a→b with `dir=back` and a→c
   with `dir=none`, and fold the cluster of b and c. They disagree on `dir`, so it's dropped, and
   "2 edges" has an arrowhead at the box. Should edges that differ in `dir` be kept apart?

Also tried, and as the owner has already settled: backslashes in `image` and `tooltip`, an `lhead`
that names a folded cluster, and a box with a transparent `fontcolor`.

## 2027-01-07, at b93daab: one bug, in time and memory

Tried, from a separate program, where the last review hadn't looked:
- Two large things at once: many clusters with long values, 600,000 markers, and 200,000 boxes
  around one node. Also nodes that are addresses, or long texts with a common beginning.
- Nodes that are texts, optionals, tuples, records and lists. Empty names for clusters and points,
  names such as `n0`, `more_0` and `p0_0`, and one diagram's text as another's label.
- On 5,000 random diagrams: drawing between additions, adding to a copy, and reordering or repeating
  suspects and folded clusters changed no text. With every edge reversed, an inward view had the
  nodes, boxes and counts of the outward one. On 100 of them, tasks drew views at the same time.
- Boxes' fills, with gradients, stripes and color schemes. The demo. A caller's `claim never panics`
  with Text as the type of the nodes.

No text broke a rule. Graphviz still isn't available, so nothing has been drawn.

### Bug: a view of two nodes can take gigabytes, and longer than the whole picture
**Input.** Add 200,000 clusters side by side, and the unstyled nodes 0 to 199,999, one in each. For
each n below 600,000, add an edge from `n % 200_000` to `n * 7919 % 199_999`. Then ask for
`to_focused_dot([0, 1], 0, highlight: style)`, where the style has `color=red` and a `tooltip` of
30,000 bytes, such as a leak report.

**The right answer.** NOTES.md says that a view of 200,000 nodes and 600,000 edges takes about as
long as the whole picture at most, and README.md that after the search its time goes by how much it
draws. This one draws two nodes, so it should take about a tenth of a second and little memory.

**What it did.** The text has the right size, but it took three times as long as the whole picture,
and 14 times the memory. Both grow with the tooltip, so a longer one would exhaust the memory.

| Call | Text | Time | The program's peak memory |
|-|-|-|-|
| `to_dot()` | 30 MB | 0.5 s | 0.4 GB |
| That view | 31 KB | 1.5 s | 6.0 GB |
| With a tooltip of 60,000 bytes | 61 KB | 2.6 s | 11.7 GB |
| With a tooltip of 2,000 bytes | 3 KB | 0.3 s | 0.7 GB |
| With just one suspect | 30 KB | 0.1 s | 0.2 GB |
| With 1 step, which draws more | 63 KB | 0.2 s | 0.2 GB |

It's the same with no highlight, if the two nodes have that style as their own. It takes both many
clusters and a long value, so few users will meet it. With 10,000 clusters and a tooltip of 100,000
bytes, the view took 0.3 s and 1.1 GB, where the whole picture took 0.4 s and 0.3 GB.

### For the owner to decide
These follow README.md and NOTES.md, but could hurt a user. How they look comes from Graphviz's
rules.

1. **A color can end up in the wrong color scheme.** Give a suspect `colorscheme=blues9` and
   `color=7`, and highlight it with `color=red`. It keeps `blues9`, which has no "red", so Graphviz
   would warn and draw it black. Writing `/x11/red` avoids that. Likewise, two edges with `color=7`,
   one in `blues9` and one in `reds9`, combine into an edge with `color=7` and no scheme. Should a
   color and its scheme be kept or dropped together?
2. **An edge that's only there for layout is counted as a real one.** Add a→b labeled "owns" and a→c
   with `style=invis`, and fold the cluster of b and c. The one visible edge becomes "2 edges", and
   loses its label. A view that leaves out c shows the invisible edge as a dashed one, to "1 more
   edge". Rules 3 and 8 ask for that. Should README.md warn of it?
