// Paints the shadow that's beside two hands, and marks and labels its features.
import ../rules/look { Look }
import ./brush { Pen }
import ./figure
import ./labels { Label }
import ./layout { Layout }

const marker = "#e2574c"

// The shadow, with a dot at each place where a feature was found.
pub fn paint_shadow(pen: Pen, seen: Look, layout: Layout) {
  placement = layout.shadow()
  brush.within(
    pen,
    placement.origin,
    scale: placement.scale,
    draw: () => figure.shadow(pen, seen.path),
  )
  for mark in seen.marks {
    brush.disc(pen, marker, placement.place(mark.at), labels.dot_radius)
  }
}

// These come last in a picture, so that nothing is painted over them.
pub fn paint_labels(pen: Pen, seen: Look, layout: Layout) {
  all = labels.of(seen, layout)
  for label in all {
    Label { target, at, .. } = label
    brush.line(pen, marker, 1.5, "M{target.x} {target.y}L{at.x} {at.y}")
  }

  for label in all { paint_label(pen, label) }
}

fn paint_label(pen: Pen, label: Label) {
  claim before brush.words(_, _, written, _) { written == label.text }

  (corner, size) = (label.at - labels.middle, labels.size)
  brush.box(pen, "#b93c34", corner.x, corner.y, size.x, size.y, radius: labels.middle.y)
  brush.words(pen, "#fff6e6", label.text, label.at, size: 18)
}
