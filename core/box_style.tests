// Takes and returns attributes as words such as "color=red". It leaves out the shape.
fn look_of_box(cluster: Str) -> Text {
  var box = box_style(Map.of(cluster.words().list(), word => {
    (name, value) = word.cut('=')
    ("{name}", "{value else ""}")
  }))

  expect box.swap_remove("shape") == "box3d"
  box.map((name, value) => "{name}={value}").sorted().join(" ")
}

expect look_of_box("") == ""
expect look_of_box("color=red fontname=Arial margin=20 shape=oval") == "color=red fontname=Arial"

test "a box keeps each attribute of its cluster that means the same on a node" {
  name = each(
    "color",
    "fillcolor",
    "colorscheme",
    "gradientangle",
    "style",
    "penwidth",
    "fontname",
    "fontsize",
    "fontcolor",
    "tooltip",
    "URL",
    "href",
    "target",
    "id",
    "class",
    "layer",
  )

  expect look_of_box("{name}=7") == "{name}=7"
}

// A background becomes a fill, unless the cluster already has one.
expect look_of_box("bgcolor=navy fontcolor=white") == "fillcolor=navy fontcolor=white style=filled"
expect look_of_box("bgcolor=navy style=dashed") == "fillcolor=navy style=dashed,filled"
expect look_of_box("bgcolor=navy style=filled") == "fillcolor=navy style=filled"
expect look_of_box("bgcolor=navy style=filled fillcolor=pink") == "fillcolor=pink style=filled"

expect look_of_box("bgcolor=navy style=radial color=pink")
  == "color=pink fillcolor=pink style=radial"

// A fill's own color comes before the general one.
expect look_of_box("style=filled color=red fillcolor=pink")
  == "color=red fillcolor=pink style=filled"

// A pen's color is only for the outline, even where color was also the fill.
expect look_of_box("color=pink pencolor=red style=filled")
  == "color=red fillcolor=pink style=filled"

// A box is never invisible, or its counts would be too.
expect look_of_box("style=invis") == ""
expect look_of_box("style=invisible,bold") == "style=bold"

test "a box is visible wherever the word is in its cluster's style" {
  word = each("invis", "invisible", " invis", "invis ")
  style = each("{word},dashed,bold", "dashed,{word},bold", "dashed, bold,{word}")
  expect box_style(Map.of_pairs([("style", style)])).get("style") == "dashed,bold"
}

test "a box is visible, and keeps its line width, when no comma comes between the two" {
  (before, after) = each(("", ",dashed,bold"), ("dashed,", ",bold"), ("dashed,bold,", ""))
  box = box_style(Map.of_pairs([("style", "{before}setlinewidth(2) invis{after}")]))
  expect box.get("style") == "{before}setlinewidth(2){after}"
}

test "a fill is found among words that have spaces around them" {
  cluster: Attributes =
    Map.of_pairs([("style", "dashed, filled"), ("color", "pink"), ("bgcolor", "navy")])
  box = box_style(cluster)
  expect box["style"] == "dashed,filled" and box["fillcolor"] == "pink"
}
