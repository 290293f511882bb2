import dotgraph { Diagram, Problem, Style }

type Thing = user(Int) | order(Int)

expect Diagram<Int>.new().to_dot() == "digraph \{\n}\n"

test "nodes of the caller's own type are written with their labels and styles" {
  var diagram = Diagram<Thing>.new("Shop", Style([("rankdir", "LR")]))
  diagram.add_node(:user(1), "Ann", Style([("color", "#f00"), ("shape", "box")]))
  diagram.add_node(:order(1), "")
  diagram.add_edge(:user(1), :order(1), "paid for", Style([("style", "dashed")]))
  diagram.add_edge(:order(1), :order(1))
  expect diagram.to_dot() == """
    digraph \{
      n0 [label=Ann, color="#f00", shape=box];
      n1 [label=""];
      n0 -> n1 [label="paid for", style=dashed];
      n1 -> n1;
      graph [label=Shop, rankdir=LR];
    }

    """
}

test "nodes with equal labels have different identifiers" {
  var diagram = Diagram<Thing>.new()
  diagram.add_node(:user(1), "Ann")
  diagram.add_node(:user(2), "Ann")
  expect diagram.id_of(:user(1)) == "n0" and diagram.id_of(:user(2)) == "n1"
  expect diagram.has_node(:user(2)) and not diagram.has_node(:user(3))
  expect diagram.id_of(:user(3)) is none
}

test "a repeated node or a dangling edge is refused, and changes nothing" {
  var diagram = Diagram<Int>.new()
  diagram.add_node(1, "one")
  before = diagram.to_dot()
  expect diagram.add_node(1, "uno") fails :duplicate_node
  expect diagram.add_edge(2, 1) fails :unknown_source
  expect diagram.add_edge(1, 2) fails :unknown_target
  expect diagram.to_dot() == before
}

test "a style keeps the last value that it was given" {
  var style = Style([("color", "red"), ("shape", "box"), ("color", "blue")])
  style.set("shape", "oval")
  expect style.attributes == Map.of_pairs([("color", "blue"), ("shape", "oval")])
}

test "a style can't set what the diagram sets itself" {
  name = each("label", "headport", "tailport", "key")
  expect Style([(name, "x")]) fails :reserved_attribute(name)
}

test "an attribute's name and value are escaped" {
  var diagram = Diagram<Int>.new()
  diagram.add_node(1, "a", Style([("x]", `"\`), ("xlabel", "a&b"), ("URL", "?a&b")]))
  expect diagram.to_dot().contains(`[label=a, "x]"="\"\\", xlabel="a&amp;b", URL="?a&b"];`)
}

test "each problem says what's wrong" {
  messages: List<(Problem, Str)> = [
    (:duplicate_node, "the node is already in the diagram"),
    (:unknown_source, "the edge starts at a node that hasn't been added"),
    (:unknown_target, "the edge ends at a node that hasn't been added"),
    (:duplicate_cluster("x"), `there is already a cluster named "x"`),
    (:unknown_cluster("x"), `there is no cluster named "x"`),
    (:duplicate_point("x"), `two fields have an attachment point named "x"`),
    (:unknown_point("x"), `the node has no attachment point named "x"`),
    (:not_a_record_shape("x"), `fields need the shape record or Mrecord, and not "x"`),
    (:reserved_attribute("x"), `a style can't set "x", which the diagram sets itself`),
    (:no_suspects, "a view needs at least one suspect"),
    (:unknown_suspect, "a suspect is a node that hasn't been added"),
    (:negative_steps, "the number of steps can't be negative"),
    (:negative_limit, "the limit on nodes can't be negative"),
  ]

  for (problem, message) in messages { expect "{problem}" == message }
}
