// The edges to draw, which are folding's lines with their labels and styles.
import ./combining {
  are_alike, combined_label, combined_style, is_combined_label, is_combined_style,
}
import ./folding { Anchor, Line }
import ./graph { Edge }
import ./style { Attributes }

pub data Arrow { from: Anchor, to: Anchor, label: Text, style: Attributes }

pub fn arrow(edges: [Edge], line: Line) -> Arrow {
  proved require line.originals.size > 0 and every at in line.originals { at < edges.size }
  proved require every at in line.originals {
    are_alike(edges[line.originals[0]].style, edges[at].style)
  }

  claim shows_line(result, edges, line)

  Arrow {
    from: line.from,
    to: line.to,
    label: combined_label(edges, line.originals),
    style: combined_style(edges, line.originals),
  }
}

// There's one arrow for each line.
pub spec fn are_arrows_of(arrows: [Arrow], edges: [Edge], lines: [Line]) -> Bool {
  arrows.size == lines.size and every at, line in lines { shows_line(arrows[at], edges, line) }
}

// The arrow has the line's ends, and misstates no edge that it stands for.
spec fn shows_line(arrow: Arrow, edges: [Edge], line: Line) -> Bool {
  arrow.from == line.from
    and arrow.to == line.to
    and is_combined_label(arrow.label, edges, line.originals)
    and is_combined_style(arrow.style, edges, line.originals)
    and every at in line.originals { at < edges.size and are_alike(arrow.style, edges[at].style) }
}
