// Pictures the objects of a small shop. Name clusters on the command line to fold them: "heap",
// "orders" or "catalog".
import dotgraph { Diagram, Field, Style }

// Any type that can be a Map's key can be a node.
type Object = session | customer(Int) | order(Int) | product(Int)

data Order { customer: Int, products: List<Int> }

const customers: List<Text> = ["Ann", "Ann"]  // Two people, who have the same name.
const products: List<Text> = ["Tea <green>", "Mug \"XL\"", "Salt | Pepper"]

const orders: List<Order> = [
  Order { customer: 0, products: [0, 1] },
  Order { customer: 0, products: [0] },
  Order { customer: 1, products: [0, 2] },
]

fn filled(color: Str) -> Style {
  Style([("fontname", "Helvetica"), ("style", "filled"), ("fillcolor", color)])
}

fn describe_shop() -> Diagram<Object> {
  var diagram = Diagram<Object>.new(style: Style([("rankdir", "LR")]))
  diagram.add_cluster("heap", style: filled("gray96"))
  diagram.add_cluster("orders", style: filled("lightyellow"), inside: "heap")
  diagram.add_cluster("catalog", style: filled("honeydew"), inside: "heap")

  diagram.add_node(:session, "session", filled("white"))
  for id, name in customers {
    diagram.add_node(:customer(id), name, filled("white"), inside: "heap")
  }

  for id, name in products {
    diagram.add_node(:product(id), name, filled("palegreen"), inside: "catalog")
  }

  link = Style([("color", "gray40"), ("fontname", "Helvetica")])
  diagram.add_edge(:session, :customer(0), "signed in", link)
  for id, order in orders {
    rows: List<List<Field>> = [
      [Field { text: "Order {id}" }],
      [Field { text: "buyer", point: "buyer" }],
      [Field { text: order.products.size.with_noun("item"), point: "items" }],
    ]

    diagram.add_record(:order(id), rows, filled("khaki"), inside: "orders")
    diagram.add_edge(:customer(order.customer), :order(id), style: link, to_point: "buyer")
    for product in order.products {
      diagram.add_edge(:order(id), :product(product), style: link, from_point: "items")
    }
  }

  diagram
}

fn main() {
  names = Env.args().map(name => "{name}")
  Console.print(describe_shop().to_folded_dot(names).trim_end())
}
