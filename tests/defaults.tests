import dotgraph { Diagram, Style }
import ./reader { Settings, read_dot }

fn colored(color: Str) -> Style { Style([("color", color)]) }

test "the commonest value becomes the default, of the diagram or of a cluster" {
  var diagram = Diagram<Int>.new()
  diagram.add_cluster("sea")
  for n in 0..3 {
    diagram.add_node(n, "land", colored(if n == 0 { "gray" } else { "green" }))
  }

  for n in 3..5 { diagram.add_node(n, "fish", colored("blue"), inside: "sea") }
  for n in 0..3 {
    diagram.add_edge(n, 3, style: colored(if n == 0 { "red" } else { "gray" }))
  }

  expect diagram.to_dot() == """
    digraph \{
      node [color=green];
      n0 [label=land, color=gray];
      n1 [label=land];
      n2 [label=land];
      subgraph cluster_1 \{
        node [color=blue];
        n3 [label=fish];
        n4 [label=fish];
        graph [label=sea];
      }
      edge [color=gray];
      n0 -> n3 [color=red];
      n1 -> n3;
      n2 -> n3;
    }

    """
}

test "a tie goes to the first value" {
  var diagram = Diagram<Int>.new()
  for n, color in ["blue", "red", "red", "blue"] { diagram.add_node(n, "x", colored(color)) }
  expect diagram.to_dot().lines() == [
    `digraph {`,
    `  node [color=blue];`,
    `  n0 [label=x];`,
    `  n1 [label=x, color=red];`,
    `  n2 [label=x, color=red];`,
    `  n3 [label=x];`,
    `}`,
  ]
}

test "a cluster has one vote in its parent, and needs two more votes to replace a default" {
  var diagram = Diagram<Int>.new()
  for name in ["k", "m"] { diagram.add_cluster(name) }
  for n in 0..2 { diagram.add_node(n, "x", colored("red")) }
  for n in 2..6 {
    diagram.add_node(n, "x", colored(if n == 2 { "red" } else { "blue" }), "k")
  }

  for n in 6..9 {
    diagram.add_node(n, "x", colored(if n == 6 { "red" } else { "blue" }), "m")
  }

  expect diagram.to_dot().lines() == [
    `digraph {`,
    `  node [color=red];`,
    `  n0 [label=x];`,
    `  n1 [label=x];`,
    `  subgraph cluster_1 {`,
    `    node [color=blue];`,
    `    n2 [label=x, color=red];`,
    `    n3 [label=x];`,
    `    n4 [label=x];`,
    `    n5 [label=x];`,
    `    graph [label=k];`,
    `  }`,
    `  subgraph cluster_2 {`,
    `    n6 [label=x];`,
    `    n7 [label=x, color=blue];`,
    `    n8 [label=x, color=blue];`,
    `    graph [label=m];`,
    `  }`,
    `}`,
  ]
}

test "a cluster declares the defaults that it replaces in their old order, and then new ones" {
  var diagram = Diagram<Int>.new()
  diagram.add_cluster("k")
  for n in 0..2 {
    diagram.add_node(n, "x", Style([("color", "red"), ("shape", "box")]))
  }

  for n in 2..4 {
    diagram.add_node(n, "x", Style([("penwidth", "2"), ("shape", "oval"), ("color", "blue")]), "k")
  }

  expect diagram.to_dot().lines().filter(line => line.contains("node ["))
    == ["  node [color=red, shape=box];", "    node [color=blue, shape=oval, penwidth=2];"]
}

test "what separate clusters share is written once, and an empty cluster isn't in the way" {
  var diagram = Diagram<Text>.new()
  diagram.add_cluster("empty")
  for name in ["a", "b"] {
    diagram.add_cluster(name)
    diagram.add_node(name, name, colored("red"), inside: name)
  }

  dot = diagram.to_dot()
  expect dot.lines()[1] == "  node [color=red];" and dot.count("color") == 1
}

test "an attribute isn't a default if a node deep inside leaves it out" {
  var diagram = Diagram<Int>.new()
  diagram.add_cluster("outer")
  diagram.add_cluster("inner", inside: "outer")
  for n in 0..5 { diagram.add_node(n, "red", colored("red")) }
  diagram.add_node(5, "plain", inside: "inner")
  expect not diagram.to_dot().contains("node [")
}

table Paint | color: Str? {
  unset     | none
  empty     | ""
  red       | "red"
  blue      | "blue"
}

// Two nodes at the top, one in a cluster, two in a cluster within that, and one in a cluster
// beside.
test "every way to color six nodes keeps their styles, and never takes more settings" {
  homes: List<Str?> = [none, none, "outer", "inner", "inner", "beside"]
  for choice in 0..Int(4).pow(homes.size) {
    var diagram = Diagram<Int>.new(), wanted = List<Settings>()
    diagram.add_cluster("outer")
    diagram.add_cluster("beside")
    diagram.add_cluster("inner", inside: "outer")
    for n, home in homes {
      color = Paint.all[choice / Int(4).pow(n) % 4].color
      style = if color is some(value) { colored(value) } else { Style.plain() }
      diagram.add_node(n, "x", style, inside: home)
      wanted.push(style.attributes)
    }

    dot = diagram.to_dot()
    drawing = read_dot(dot)
    for n, style in wanted {
      expect drawing.nodes["n{n}"].settings.filter((name, _) => name != "label") == style
    }

    expect dot.count("color=") <= wanted.sum(style => style.size)
  }
}
