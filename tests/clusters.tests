import dotgraph { Diagram, Style }

test "clusters nest, and each sets its attributes too late for those inside it to inherit them" {
  var diagram = Diagram<Int>.new("Town")
  diagram.add_cluster("street", style: Style([("color", "red")]))
  diagram.add_cluster("park", label: "")
  diagram.add_cluster("house", label: "No. 7", inside: "street")
  diagram.add_node(1, "cat", inside: "house")
  diagram.add_node(2, "dog", inside: "park")
  diagram.add_node(3, "van", inside: "street")
  diagram.add_node(4, "sun")
  diagram.add_edge(2, 1)
  expect diagram.to_dot() == """
    digraph \{
      n3 [label=sun];
      subgraph cluster_1 \{
        n2 [label=van];
        subgraph cluster_3 \{
          n0 [label=cat];
          graph [label="No. 7"];
        }
        graph [label=street, color=red];
      }
      subgraph cluster_2 \{
        n1 [label=dog];
      }
      n1 -> n0;
      graph [label=Town];
    }

    """
}

test "a repeated or unknown cluster is refused, and changes nothing" {
  var diagram = Diagram<Int>.new()
  diagram.add_cluster("a")
  before = diagram.to_dot()
  expect diagram.add_cluster("a") fails :duplicate_cluster("a")
  expect diagram.add_cluster("b", inside: "b") fails :unknown_cluster("b")
  expect diagram.add_node(1, "one", inside: "b") fails :unknown_cluster("b")
  expect diagram.to_dot() == before and not diagram.has_node(1)
}

test "no line is indented by more than 32 spaces" {
  var diagram = Diagram<Int>.new()
  diagram.add_cluster("1")
  for level in 2..=20 { diagram.add_cluster("{level}", inside: "{level - 1}") }
  diagram.add_node(0, "x", inside: "20")
  dot = diagram.to_dot()
  lines = dot.lines()
  expect lines.has(" ".repeat(30) + "subgraph cluster_15 \{")
  for level in 16..=20 {
    expect lines.has(" ".repeat(32) + "subgraph cluster_{level} \{")
  }

  expect lines.has(" ".repeat(32) + "n0 [label=x];")
  expect not dot.contains(" ".repeat(33))
}

test "clusters may nest more deeply than a recursion could follow" {
  depth = 100_000
  var diagram = Diagram<Int>.new()
  diagram.add_cluster("0")
  for level in 1..depth { diagram.add_cluster("{level}", inside: "{level - 1}") }
  dot = diagram.to_dot()
  expect dot.count("subgraph") == depth and dot.count("}") == depth + 1
  expect dot.size < 200 * depth
}
