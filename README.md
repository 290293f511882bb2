# dotgraph

This Stet package helps you get a picture of a network of objects, such as a heap that you're
debugging. You give it your own nodes, edges and nested clusters, and it returns DOT text for
Graphviz to draw. It assigns the identifiers, escapes the labels and moves common attributes into
defaults. When the network is too large to read, it can fold clusters into single boxes, or show
just the part around the nodes that you suspect.

**Graphviz has never drawn this package's output.** The package, its tests and its proofs are all
written from Graphviz's rules, so they could share a mistake.

## An example

In your own project, run `stet add DIR local/dotgraph`, where DIR is this folder. That can take a
minute the first time. Then save this program as src/main.stet, and run it with `stet run`.

```stet
import local/dotgraph { Diagram, Field, Style }

type Object = list | cell(Int)

fn main() {
  var diagram = Diagram<Object>.new("A linked list")
  diagram.add_cluster("heap")
  diagram.add_node(:list, "list")
  for n in 0..3 {
    row: List<Field> = [Field { text: "{n * 10}" }, Field { text: "next", point: "next" }]
    diagram.add_record(:cell(n), [row], Style([("color", "blue")]), inside: "heap")
  }

  diagram.add_edge(:list, :cell(0), "head")
  diagram.add_edge(:list, :cell(2), "tail")
  for n in 0..2 { diagram.add_edge(:cell(n), :cell(n + 1), from_point: "next") }

  Console.print(diagram.to_dot())
  Console.print(diagram.to_folded_dot(["heap"]))
  thick_red = Style([("color", "red"), ("penwidth", "3")])
  Console.print(diagram.to_focused_dot([:cell(0)], 1, :outward, highlight: thick_red))
}
```

It prints three texts: the whole diagram, the diagram with the heap folded, and a view around the
first cell. This is the second:

```dot
digraph {
  n0 [label=list];
  folded_1 [label="heap\n3 nodes, 2 edges", shape=box3d];
  n0 -> folded_1 [label="2 edges"];
  graph [label="A linked list"];
}
```

Save any one of them as list.dot, and draw it with `dot -Tsvg list.dot -o list.svg`.

There's a longer example in demo/main.stet, which folds the clusters that you name. To try it, run
`stet build demo/main.stet -o tmp/demo && tmp/demo orders` in this folder.

## Building a diagram

| Call | What it does |
|-|-|
| `Diagram<Node>.new(title?, style?)` | Starts a directed graph. `Node` is any type that can be a Map's key, and equal values are the same node. For an object with floats in it, use its id. |
| `add_cluster(name, label?, style?, inside?)` | Adds a cluster. Its name is unique in the diagram, and is its label unless you give one. |
| `add_node(node, label, style?, inside?)` | Adds a node that shows a text. |
| `add_record(node, rows, style?, inside?)` | Adds a node that shows rows of `Field { text, point? }`. Its shape is `record`, or `Mrecord` if the style says so. |
| `add_edge(from, to, label?, style?, from_point?, to_point?)` | Adds an edge, which may attach to a field by the name of its point. |
| `has_node(node)`, `id_of(node)` | Says whether a node was added, and returns its identifier in the DOT text. |
| `to_dot()` | Returns the DOT text. |
| `to_folded_dot(names)` | Returns it with those clusters folded. The diagram isn't changed. |
| `to_focused_dot(suspects, steps, direction?, limit?, folded?, highlight?)` | Returns a view of just the nodes near the suspects, which a highlight makes stand out. The diagram isn't changed. |
| `Style(pairs)`, `Style.plain()`, `set(name, value)` | Makes or changes a set of Graphviz attributes. |

Add a cluster before what's inside it, and nodes before their edges. A call fails with a `Problem`,
and changes nothing, if it repeats a node, a cluster or a record's point, or names one that isn't
there. It also fails if a style sets `label`, `headport`, `tailport` or `key`, or gives a record a
shape other than `record` or `Mrecord`.

A style applies to just the thing that it's given to, so a cluster's isn't inherited by what's
inside it. Labels and values are plain text, with `"\n"` for a new line. Graphviz's own escapes,
such as `\N` and `\l`, and HTML are shown as they're written.

The package uses no ports, and sets no limits. Writing 200,000 nodes and 600,000 edges takes about a
second and 750 MB. A view of them takes about a tenth of a second to find what to keep, however many
steps you allow, and the rest of its time depends on how much it draws.

## Folding

- A folded cluster becomes one box, which shows its label and counts the nodes and edges inside it,
  at any depth. If folded clusters nest, only the outermost is drawn.
- An edge to or from a hidden node is rerouted to the box. It keeps its label and style, and its
  attachment point on a node that's still visible. Edges between visible nodes are left as they are.
- Rerouted edges that are alike, and go from the same place to the same place, become one. It's
  labeled "3 edges", or "calls (3 edges)" if they were all labeled "calls", and has the attributes
  that they all agree on.
- Edges are alike if they have the same `dir` and `colorscheme`, and are both visible or both
  invisible. An empty value counts as missing, and a missing `dir` as `forward`.
- An edge is invisible if its `style` contains `invis`. If such edges differ in `style`, the
  combined one has `style=invis`.

## Focused views

A view shows the nodes near one or more *suspects*. The example's third text shows what's within one
step outward of `:cell(0)`, with that suspect highlighted:

```dot
digraph {
  more_0 [label="1 more edge", shape=plaintext];
  more_1 [label="1 more edge", shape=plaintext];
  not_shown [label="Not shown: 2 nodes, 1 edge", shape=plaintext];
  subgraph cluster_1 {
    node [shape=record];
    n1 [label="{{0|<p0_1>next}}", color=red, penwidth=3];
    n2 [label="{{10|<p0_1>next}}", color=blue];
    graph [label=heap];
  }
  more_0 -> n1 [style=dashed];
  n2:p0_1 -> more_1 [style=dashed];
  n1:p0_1 -> n2;
  graph [label="A linked list"];
}
```

- A node's distance is the fewest steps to it from any suspect. A step follows an edge if the
  direction is `:outward`, goes against one if it's `:inward`, and may do either if it's `:both`,
  which is the default.
- The nodes within `steps` are kept. If there are more than `limit`, the nearest are, and a tie goes
  to the one added first. Suspects count toward the limit, but are always kept.
- Kept nodes, and all the edges between them, are drawn as in the whole picture. A cluster with no
  kept node has neither a frame nor a box.
- The clusters named in `folded` fold as above, except that one that holds a suspect stays open.
  That changes no distance. A box counts only what's kept, as in "2 of 5 nodes, 1 edge".
- The edges from a node, a point or a box to left-out nodes become one dashed edge to a *marker*,
  which counts them all, whatever their styles. Those that arrive from left-out nodes get another.
  If any node is left out, a *note* counts those nodes, and the edges between them.
- Markers and the note have the shape `plaintext`. If the diagram's own style has a `fontcolor` that
  isn't empty, they take it as their `fontcolor`, and the markers' edges take it as their `color`,
  each with the diagram's `colorscheme`. Otherwise they take nothing.
- `highlight` is a style that's laid over each suspect's own, in this view alone. Where both set an
  attribute, the highlight's value replaces the node's whole, even if it's empty. Nothing else takes
  anything from it.
- Only the shapes `record` and `Mrecord` have fields. If the highlight sets another, a record with
  an edge at one of its points keeps its own shape and takes the rest, even if that edge is only
  counted in a marker. Any other record takes the shape, and shows each row as a line of text, as in
  "20 | next".
- A view is refused if it has no suspect, names a node or a cluster that isn't there, or has
  negative steps or a negative limit.

## Warnings

- **On a dark diagram, set `fontcolor` in the diagram's own style,** or a view's markers and note
  are black on black.
- **A combined edge can still be black on black.** It only has a `color` that all its edges agree
  on, and doesn't take one from the diagram. The same goes for its label, if they differ in
  `fontcolor`.
- **Invisible edges still count.** Boxes, markers and the note count them like any others, and a
  view's steps follow them. So an edge that's only there for layout can bring a node into a view, or
  show up as "1 more edge".
- **Put a color in a highlight.** A shape alone can leave a suspect unmarked, since a record may
  keep its own.
- **A highlight's colors share the suspect's `colorscheme`.** If the suspect is in `blues9`, a
  highlight's `red` doesn't exist. A name like `/x11/red` works in any scheme.
- **Write a path, as in `image`, with `/`.** Each backslash in every value is doubled, and Graphviz
  only undoes that in text such as labels and links. A backslash in a tooltip may not show as
  written.

## What's proved, and what's only tested

A diagram first becomes a *picture*, which is a list of what to draw, and that's then written as
DOT text. The proofs are about the picture, the defaults and each escaped text. **Putting the DOT
text together is only tested.**

These are proved:
- **A call stores the node, cluster or edge that you gave it,** and changes nothing else. One that's
  refused changes nothing at all. An edge is stored at the fields that you named, and a style holds
  the last value that you gave each attribute.
- **Calls are refused for just the reasons above,** apart from `add_record`, where that's tested.
- **No two nodes, boxes, clusters, markers or notes share an identifier,** whatever their labels. A
  node's identifier in the picture is the one that `id_of` returns.
- **Every node and every edge is drawn or counted exactly once,** and each edge in the picture has
  both its ends there.
- **The picture follows the rules under Folding and Focused views,** apart from the two points about
  highlights that are listed as tested below. A highlight never takes away a field that an edge
  attaches to.
- **A box has its cluster's font, `penwidth`, tooltip and link,** and never has the style `invis`.
- **Factoring defaults changes no style** of any node or edge.
- **Escaped text is only ever text.** A label or a value reads back as what you wrote, with symbols
  for ASCII's control characters, and can't get out of its quotes or add a field or a point. That
  doesn't cover a backslash in a tooltip, or a backslash or a new line in a value such as `image`,
  where Graphviz reads no escapes.
- **No call panics or runs forever,** unless memory runs out. That leaves out hashing and comparing
  your own nodes. To rely on it in your own program, write `claim never panics`, since
  `must not panic` is refused at this package's guards.

The claims about `Diagram`'s own methods are proved with Int as the type of the nodes, and most of
them with the demo's type too. The code behind those methods doesn't depend on the type.

These are only tested:
- Each thing in the picture is written once, in its place, with its own settings and the right kind
  of escaping. Markers, their edges and the note take nothing from a default.
- A record is written with all its fields in their rows, with their spaces kept, and with each
  attachment point on its own field.
- A suspect's label reads as it should when a highlight's shape gives it fields or takes them away.
- A box has its cluster's colors and line style, and takes nothing from a highlight.
- The diagram has its title and style, and the right values become defaults.
- A refusal gives the right `Problem`.
- Time and memory stay in proportion on very large diagrams, and with very long values.

The tests read the text back, and compare generated diagrams and views with a plain model. They also
try hostile texts, and the scripts in test/ try the largest sizes. To check it all, run
`stet prove --thorough` and then `stet test --thorough --scripts`.
