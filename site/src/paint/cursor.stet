// Shows what a press would do at the pointer.
import browser
import ../growth/erasing
import ../growth/planting
import ../growth/watering
import ../rules/forest { Forest }
import ../rules/ground { Stone }
import ../rules/web { Reach }
import ../tools { Position, Tool }
import ./pen { Pen, circle }
import ./stones
import ./trees

pub fn paint(pen: Pen, forest: Forest, tool: Tool, at: Position, reach: Reach) {
  paint_ring(pen, at, 2.0, "rgb(255 255 255 / 0.8)")
  match tool {
    :move => {}
    :eraser => paint_ring(pen, at, F64(erasing.radius), "rgb(255 190 170 / 0.9)")
    :tree => paint_ghost_tree(pen, forest, at.x)
    _ if at.is_in_sky() => paint_ghost_tree(pen, forest, at.x)
    :root => paint_ring(pen, at, F64(reach), "rgb(230 240 240 / 0.25)")
    :stone => paint_stone_ring(pen, forest, at)
    :water => paint_ring(pen, at, F64(watering.radius), "rgb(90 190 255 / 0.9)")
    :dry => paint_ring(pen, at, F64(watering.radius), "rgb(240 205 140 / 0.9)")
  }
}

// A stone that's still being sized.
pub fn paint_ghost_stone(pen: Pen, stone: Stone) {
  pen.global_alpha = 0.7
  stones.paint(pen, stone)
  pen.global_alpha = 1
}

// A copy of a stone that's being moved. It follows the pointer even where the stone couldn't land.
pub fn paint_held_stone(pen: Pen, stone: Stone, shift: (F64, F64)) {
  pen.save()
  pen.translate(shift.0, shift.1)
  paint_ghost_stone(pen, stone)
  pen.restore()
}

// The ring goes round the stone that a press would take, or else the one that it would make.
fn paint_stone_ring(pen: Pen, forest: Forest, at: Position) {
  color = "rgb(210 215 235 / 0.55)"
  if at.stone_among(forest.web.stones) is some(index) {
    stone = forest.web.stones[index]
    center = Position { x: F64(stone.center.x), y: F64(stone.center.y) }
    paint_ring(pen, center, F64(stone.radius), color)
  } else {
    paint_ring(pen, at, F64(tools.clicked_stone_radius), color)
  }
}

fn paint_ring(pen: Pen, at: Position, radius: F64, color: Str) {
  pen.stroke_style = color
  pen.line_width = 1.2
  pen.begin_path()
  circle(pen, at.x, at.y, radius)
  pen.stroke()
}

fn paint_ghost_tree(pen: Pen, forest: Forest, x: F64) {
  spot = planting.spot_for(x)
  if planting.obstacle_at(forest, spot) is not none { return }
  pen.save()
  pen.global_alpha = 0.4
  pen.translate(spot.x, spot.y)
  trees.paint(pen, spot.x, trees.Look { light: :sun, vigor: 1.0 })
  pen.restore()
}
