// Paints a tree, with the sunbeam or the cloud above it. Its leaves show how much sugar it has.
import browser
import math { tau }
import ../growth/planting { Species }
import ../rules/ground
import ../rules/tree { Light, Tree }
import ./pen { Pen, circle, downward, mix }
import ./tree_shape { Shape }

const surface = F64(ground.surface)

// A tree with this much sugar is in full leaf.
const plenty = 32.0

// Vigor runs from 0 for a bare tree to 1 for one in full leaf.
pub data Look { light: Light, vigor: F64 }

pub fn Look.of(tree: Tree) -> Look {
  Look { light: tree.light, vigor: min(F64(tree.sugar) / plenty, 1.0) }
}

table coloring(species: Species) -> (Str, F64, F64) {
  // The color of the bark, and the hue and lightness of healthy leaves.
  :oak   => ("#4d3526", 98.0, 29.0)
  :birch => ("#efe9dc", 88.0, 36.0)
  :fir   => ("#46322a", 142.0, 21.0)
}

pub fn paint_light(pen: Pen, id: Int, tree: Tree, seconds: F64) {
  x = F64(id)
  if tree.light == :sun {
    glow = 0.2 + 0.04 * (seconds * 0.8 + x).sin()
    colors = ["rgb(255 247 205 / {glow * 1.5})", "rgb(255 236 160 / {glow})"]
    pen.fill_style = downward(pen, 0.0, surface, colors)
    for half in [70.0, 50.0, 24.0] { paint_shaft(pen, (x - 46.0, 0.0), half * 0.4, x, half) }
  } else {
    cloud_x = x + 5.0 * (seconds * 0.35 + x).sin()
    pen.fill_style = "rgb(36 48 78 / 0.15)"
    for half in [72.0, 58.0] { paint_shaft(pen, (cloud_x, 62.0), half - 14.0, x, half) }
    paint_cloud(pen, cloud_x, 58.0)
  }
}

// A shaft of light or shadow, which widens on its way down to the ground at `x`.
fn paint_shaft(pen: Pen, top: (F64, F64), top_half_width: F64, x: F64, half_width: F64) {
  pen.begin_path()
  pen.move_to(top.0 - top_half_width, top.1)
  pen.line_to(top.0 + top_half_width, top.1)
  pen.line_to(x + half_width, surface - 2.0)
  pen.line_to(x - half_width, surface - 2.0)
  pen.fill()
}

fn paint_cloud(pen: Pen, x: F64, y: F64) {
  pen.fill_style = downward(pen, y - 42.0, y + 14.0, ["#e4e8ee", "#8794ab"])
  pen.begin_path()
  pen.round_rect(x - 68.0, y - 12.0, 136, 26, 13)
  for (across, up, radius) in [(-36.0, 10.0, 19.0), (-5.0, 17.0, 27.0), (31.0, 10.0, 21.0)] {
    circle(pen, x + across, y - up, radius)
  }

  pen.fill()
}

// Paints the tree with the foot of its trunk at the origin.
pub fn paint(pen: Pen, id: Int, look: Look) {
  (bark, hue, lightness) = coloring(planting.species_at(id))
  shape = tree_shape.shape_of(id)
  paint_branches(pen, shape, bark)

  vigor = look.vigor
  for tone in 0..tree_shape.tone_count {
    light = mix(36.0, lightness, vigor) + F64(tone) * (if look.light == :sun { 8.0 } else { 4.5 })
    pen.fill_style = "hsl({mix(24.0, hue, vigor * vigor) - 7.0 * F64(tone) * vigor} 44% {light}%)"
    paint_leaves(pen, shape, tone, vigor)
  }
}

fn paint_branches(pen: Pen, shape: Shape, bark: Str) {
  pen.stroke_style = bark
  for branch in shape.branches {
    (x, y) = branch.end()
    pen.line_width = branch.width
    pen.begin_path()
    pen.move_to(branch.x, branch.y)
    pen.line_to(x, y)
    pen.stroke()
  }
}

fn paint_leaves(pen: Pen, shape: Shape, tone: Int, vigor: F64) {
  pen.begin_path()
  for leaf in shape.leaves {
    if leaf.tone != tone or leaf.need > vigor { continue }
    size = leaf.size * mix(0.6, 1.0, vigor)
    pen.move_to(leaf.x + leaf.tilt.cos() * size, leaf.y + leaf.tilt.sin() * size)
    pen.ellipse(leaf.x, leaf.y, size, size * 0.55, leaf.tilt, 0, tau)
  }

  pen.fill()
}
