# dotgraph

A Stet package that writes your nodes, edges and nested clusters as DOT text, for Graphviz to draw.
It assigns the identifiers, escapes the labels, moves common attributes into defaults, and can fold
clusters into single boxes or show just the part around a suspect. It uses no ports, and sets no
limits.

Add it with `stet add DIR local/dotgraph`, where DIR is this folder. That proves that it can't
panic, which takes about half a minute the first time. To rely on that in your own program, write
`claim never panics`, since `must not panic` is refused at this package's guards.

```stet
import local/dotgraph { Diagram, Field, Style }

type Object = list | cell(Int)

fn main() {
  var diagram = Diagram<Object>.new("A linked list")
  diagram.add_cluster("heap")
  diagram.add_node(:list, "list")
  for n in 0..3 {
    row: List<Field> = [Field { text: "{n * 10}" }, Field { text: "next", point: "next" }]
    diagram.add_record(:cell(n), [row], Style([("color", "blue")]), inside: "heap")
  }

  diagram.add_edge(:list, :cell(0), "head")
  diagram.add_edge(:list, :cell(2), "tail")
  for n in 0..2 { diagram.add_edge(:cell(n), :cell(n + 1), from_point: "next") }

  Console.print(diagram.to_dot())
  Console.print(diagram.to_folded_dot(["heap"]))
  thick_red = Style([("color", "red"), ("penwidth", "3")])
  Console.print(diagram.to_focused_dot([:cell(0)], 1, :outward, highlight: thick_red))
}
```

The second text that it prints is:

```dot
digraph {
  n0 [label=list];
  folded_1 [label="heap\n3 nodes, 2 edges", shape=box3d];
  n0 -> folded_1 [label="2 edges"];
  graph [label="A linked list"];
}
```

Save any of them, and draw it with `dot -Tsvg list.dot -o list.svg`. demo/main.stet is a longer
example, which folds the clusters that you name:

    stet build demo/main.stet -o tmp/demo && tmp/demo orders

## Calls

| Call | What it does |
|-|-|
| `Diagram<Node>.new(title?, style?)` | Starts a directed graph. `Node` is any type that can be a Map's key, and equal values are the same node. For an object with floats in it, use its id. |
| `add_cluster(name, label?, style?, inside?)` | Adds a cluster. Its name is unique in the diagram, and is its label unless you give one. |
| `add_node(node, label, style?, inside?)` | Adds a node that shows a text. |
| `add_record(node, rows, style?, inside?)` | Adds a node that shows rows of `Field { text, point? }`. Its shape is `record`, or `Mrecord` if the style says so. |
| `add_edge(from, to, label?, style?, from_point?, to_point?)` | Adds an edge, which may attach to a field by the name of its point. |
| `has_node(node)`, `id_of(node)` | Says whether a node was added, and returns its identifier in the DOT text. |
| `to_dot()` | Returns the DOT text. |
| `to_folded_dot(names)` | Returns it with those clusters folded. The diagram isn't changed. |
| `to_focused_dot(suspects, steps, direction?, limit?, folded?, highlight?)` | Returns a view of just the nodes near the suspects, which a highlight makes stand out. The diagram isn't changed. |
| `Style(pairs)`, `Style.plain()`, `set(name, value)` | Makes or changes a set of Graphviz attributes. |

Add a cluster before what's inside it, and nodes before their edges. A call fails with a `Problem`,
and changes nothing, if it repeats a node, a cluster or a record's point, or names one that isn't
there. So does a style that sets `label`, `headport`, `tailport` or `key`, and a record with any
other shape.

Labels and values are plain text, with `"\n"` for a new line. Graphviz's own escapes, such as `\N`
and `\l`, and HTML are shown as they're written. For that, each backslash is doubled. Graphviz only
undoes it in text such as labels and links, so write a path, as in `image`, with `/`. A backslash
in a tooltip may not show as written.

A style applies to just the thing that it's given to, so a cluster's isn't inherited by what's
inside it.

## Folding

- A folded cluster becomes one box, which shows its label and counts the nodes and edges inside it,
  at any depth. If folded clusters nest, only the outermost is drawn.
- An edge to or from a hidden node is rerouted to the box. It keeps its label and style, and its
  attachment point on a node that's still visible.
- Rerouted edges that are alike, and go from the same place to the same place, become one. It's
  labeled "3 edges", or "calls (3 edges)" if they were all labeled "calls", and has the attributes
  that they all agree on.
- Edges are alike if they have the same `dir` and `colorscheme`, and are both visible or both
  invisible. An empty value counts as missing, and a missing `dir` as `forward`.
- An edge is invisible if its `style` contains `invis`. If such edges differ in `style`, the
  combined one has `style=invis`.
- Edges between visible nodes are left as they are.

**A combined edge can be black on black.** It only has a `color` that all its edges agree on, and
doesn't take the diagram's. So on a dark diagram, edges of different colors combine into a black
one. The same goes for its label, if they differ in `fontcolor`.

**Invisible edges still count.** Boxes, and a view's markers and note, count them like any others,
and a view's steps follow them. So an edge that's only there for layout can bring a node into a
view, or show up as "1 more edge".

## Focused views

The example's third text shows what's within one step outward of `:cell(0)`, with that suspect
highlighted:

```dot
digraph {
  more_0 [label="1 more edge", shape=plaintext];
  more_1 [label="1 more edge", shape=plaintext];
  not_shown [label="Not shown: 2 nodes, 1 edge", shape=plaintext];
  subgraph cluster_1 {
    node [shape=record];
    n1 [label="{{0|<p0_1>next}}", color=red, penwidth=3];
    n2 [label="{{10|<p0_1>next}}", color=blue];
    graph [label=heap];
  }
  more_0 -> n1 [style=dashed];
  n2:p0_1 -> more_1 [style=dashed];
  n1:p0_1 -> n2;
  graph [label="A linked list"];
}
```

- A node's distance is the fewest steps to it from any suspect. A step follows an edge if the
  direction is `:outward`, goes against one if it's `:inward`, and may do either if it's `:both`,
  which is the default.
- The nodes within `steps` are kept. If there are more than `limit`, the nearest are, and a tie goes
  to the one added first. Suspects count toward the limit, but are always kept.
- Kept nodes, and all the edges between them, are drawn as in the whole picture. A cluster with no
  kept node has neither a frame nor a box.
- The edges from a node, a point or a box to left-out nodes become one dashed edge, to a marker that
  counts them all, whatever their styles. Those that arrive from left-out nodes get another. The
  note counts the left-out nodes, and the edges between them. Both have the shape `plaintext`.
- **On a dark diagram, set `fontcolor` in the diagram's own style,** or the markers and the note are
  black on black. They take it as their `fontcolor`, and the markers' edges as their `color`, each
  with the diagram's `colorscheme`. An empty value counts as missing, and without a `fontcolor` they
  take nothing.
- The clusters named in `folded` fold as above, except that one that holds a suspect stays open.
  That changes no distance. A box counts only what's kept, as in "2 of 5 nodes, 1 edge".
- `highlight` is a style that's laid over each suspect's own, in this view alone. Where both set an
  attribute, the highlight's value replaces the node's whole, even if it's empty. Nothing else takes
  anything from it.
- A node has one `colorscheme`, so a highlight's colors and a suspect's own share it. If the suspect
  is in `blues9`, a highlight's `red` doesn't exist. A name like `/x11/red` works in any scheme.
- Only the shapes `record` and `Mrecord` have fields. If the highlight sets another, a record with
  an edge at one of its points keeps its own shape and takes the rest, even if that edge is only
  counted in a marker. Any other record takes the shape, and shows each row as a line of text, as in
  "20 | next". So put a color in the highlight too, since a shape alone can leave a suspect
  unmarked.

A view is refused if it has no suspect, names a node or a cluster that isn't there, or has negative
steps or a negative limit.

## What's proved, and what's tested

A diagram becomes a picture, which lists the nodes, boxes, frames, edges, markers and note to draw.
The writer then moves the picture's common attributes into defaults, escapes its texts, and puts the
DOT text together. That last step is only tested, so the proofs are about the picture, the defaults
and each escaped text, and not about the finished DOT.

Proved for every diagram:
- **A call stores the node, cluster or edge that you gave it,** adds nothing else, and changes
  nothing that was added before. A call to add one that's refused changes nothing at all.
- **A style holds the last value that you gave each attribute,** and only the four names above are
  refused.
- **An edge is stored at the fields that you named,** and is only refused if a node or a point isn't
  there.
- **Different nodes have different identifiers,** whatever their labels, and no node's identifier is
  also a box's or a cluster's. They're the ones in the picture, and the ones that `id_of` returns.
  The identifiers for markers and the note differ from all of those, and from each other.
- **Folding hides just what's in the clusters that you named.** The picture has every other node
  once, and one box for each outermost folded cluster, where that cluster was. The box's label has
  the number of nodes inside it, and of the edges with both ends inside it.
- **Folding accounts for each edge exactly once.** An edge that no box counts belongs to one edge of
  the picture, whose ends are its own nodes and points, or else the boxes around them. Those ends
  are in the picture too. Rerouted edges that are alike and have the same ends are always combined,
  with the label, count and attributes described above, and edges between visible nodes never are.
- **A combined edge has the same `dir`, visibility and color scheme as every edge that it stands
  for.**
- **A view keeps the nearest nodes.** Each suspect is drawn as itself. No node is kept beyond your
  steps, or left out while a farther one is kept, and a tie goes to the one added first. Only
  suspects exceed the limit, and a node within the steps is only left out if the limit is reached.
  A view is refused for just the reasons above.
- **A view accounts for each node and each edge exactly once.** Kept nodes and the edges between
  them are drawn or folded as above, except that a cluster that holds a suspect stays open. Only
  clusters that hold a kept node have a frame or a box. An edge with one end left out is counted in
  one marker, at its other end. The note counts the left-out nodes and the edges between them, and
  is only missing if no node is left out.
- **Markers, their edges and the note take the diagram's `fontcolor` and its scheme,** as described
  above, and nothing else from your styles or a highlight.
- **A highlight changes no node but a suspect, and no edge or frame.** A suspect has the attributes
  of both styles, and the highlight's value wins, apart from a record's shape as described above.
  A highlight that sets nothing changes no node. The other points here hold with any highlight.
- **A highlight never takes away a field that an edge attaches to.** A suspect's label only changes
  if the highlight turns it into a record, or turns a record into another shape.
- **A box has its cluster's font, `penwidth`, tooltip and link,** and never has the style `invis`.
- **Factoring defaults changes no style.** Looking up any attribute of a node or an edge, first in
  its own settings and then in the defaults around it, gives the value that it had, or nothing if it
  had none.
- **Escaped text is only ever text.** Once a label or a value is escaped and quoted, it's one whole
  DOT identifier. It reads back as what you wrote, with symbols for ASCII's control characters. That
  doesn't cover a backslash in a tooltip, or a backslash or a new line in a value such as `image`,
  where Graphviz reads no escapes. A field's text can't add a field or an attachment point, and a
  record's label can't get out of its quotes.
- **No call panics or runs forever,** unless memory runs out. That leaves out hashing and comparing
  your own nodes.

The claims about `Diagram`'s own methods are checked with Int as the type of the nodes, and most of
them with the demo's type too. The code behind those methods doesn't depend on the type.

These are only tested:
- **Putting the DOT text together:** that each frame, default, node, edge, marker and note is
  written once, in its place and with its own settings, and that each text gets the right kind of
  escaping.
- That markers, their edges and the note take nothing from a default.
- That a record is written with all its fields in their rows, with their spaces kept, and with each
  attachment point on its own field, so that an edge is drawn where it was stored.
- What a suspect's label reads when a highlight's shape gives it fields or takes them away.
- A box's colors and line style, and that a box takes nothing from a highlight.
- The diagram's title and style, and which values become defaults.
- Which `Problem` a refusal gives, and which records are accepted.

The tests read the text back and compare it with a plain model, on generated diagrams and views,
hostile texts and records of 300 fields. They compare how a box and its cluster's frame would be
painted, for each mix of colors. test/large.stet writes 200,000 nodes and 600,000 edges, which takes
about a second and 750 MB, and checks their identifiers, frames, ends and counts. It checks views of
them too, with up to every node highlighted. Finding what to keep takes about a tenth of a second,
however many steps are allowed, and the rest of a view's time goes by how much it draws.
test/long_values.stet checks that a long value, a long name or 1,000 attributes cost about the same
time and memory as a small style, among many clusters that are side by side or nested.

The tests' DOT reader and rules for painting, and the reader that the proofs use in
core/reading.stet, are all written from Graphviz's rules. The output hasn't yet been run through
Graphviz itself, so they could share a mistake with the writer.
