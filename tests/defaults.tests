import dotgraph { Diagram, Style }
import ./reader { Settings, read_dot }

fn colored(color: Str) -> Style { Style([("color", color)]) }

test "the commonest value becomes the default, of the diagram or of a cluster" {
  var diagram = Diagram<Int>.new()
  diagram.add_cluster("sea")
  for n in 0..3 {
    diagram.add_node(n, "land", colored(if n == 0 { "gray" } else { "green" }))
  }

  for n in 3..5 { diagram.add_node(n, "fish", colored("blue"), inside: "sea") }
  for n in 0..3 {
    diagram.add_edge(n, 3, style: colored(if n == 0 { "red" } else { "gray" }))
  }

  expect diagram.to_dot() == """
    digraph \{
      node [color=green];
      n0 [label=land, color=gray];
      n1 [label=land];
      n2 [label=land];
      subgraph cluster_1 \{
        node [color=blue];
        n3 [label=fish];
        n4 [label=fish];
        graph [label=sea];
      }
      edge [color=gray];
      n0 -> n3 [color=red];
      n1 -> n3;
      n2 -> n3;
    }

    """
}

test "what separate clusters share is written once, and an empty cluster isn't in the way" {
  var diagram = Diagram<Text>.new()
  diagram.add_cluster("empty")
  for name in ["a", "b"] {
    diagram.add_cluster(name)
    diagram.add_node(name, name, colored("red"), inside: name)
  }

  dot = diagram.to_dot()
  expect dot.lines()[1] == "  node [color=red];" and dot.count("color") == 1
}

test "an attribute isn't a default if a node deep inside leaves it out" {
  var diagram = Diagram<Int>.new()
  diagram.add_cluster("outer")
  diagram.add_cluster("inner", inside: "outer")
  for n in 0..5 { diagram.add_node(n, "red", colored("red")) }
  diagram.add_node(5, "plain", inside: "inner")
  expect not diagram.to_dot().contains("node [")
}

table Paint | color: Str? {
  unset     | none
  empty     | ""
  red       | "red"
  blue      | "blue"
}

// Two nodes at the top, one in a cluster, two in a cluster within that, and one in a cluster
// beside.
test "every way to color six nodes keeps their styles, and never takes more settings" {
  homes: List<Str?> = [none, none, "outer", "inner", "inner", "beside"]
  for choice in 0..Int(4).pow(homes.size) {
    var diagram = Diagram<Int>.new(), wanted = List<Settings>()
    diagram.add_cluster("outer")
    diagram.add_cluster("beside")
    diagram.add_cluster("inner", inside: "outer")
    for n, home in homes {
      color = Paint.all[choice / Int(4).pow(n) % 4].color
      style = if color is some(value) { colored(value) } else { Style.plain() }
      diagram.add_node(n, "x", style, inside: home)
      wanted.push(style.attributes)
    }

    dot = diagram.to_dot()
    drawing = read_dot(dot)
    for n, style in wanted {
      expect drawing.nodes["n{n}"].settings.filter((name, _) => name != "label") == style
    }

    expect dot.count("color=") <= wanted.sum(style => style.size)
  }
}
