// Paints the roots, which are thick where they start and taper to their tips.
import browser
import ../rules/web { Knot, Web }
import ./pen { Pen }

const drawn_color = "#a8603c"
const tree_color = "#8f5c3a"
const wet_color = "#3fb4ff"

pub fn paint(pen: Pen, web: Web) {
  loads = loads_of(web)
  for id, knot in web.knots {
    load = loads[id]
    pen.stroke_style = if knot.tree is none { drawn_color } else { tree_color }
    pen.line_width = if knot.tree is none {
      min(1.2 + 0.25 * F64(load).sqrt(), 3.0)
    } else {
      0.4 + 0.85 * F64(load).sqrt()
    }

    pen.begin_path()
    trace(pen, web, knot, is_tip: load == 1)
    pen.stroke()
  }
}

// Paints the knots from `first` on, which a stroke has just added. It has no taper yet.
pub fn paint_fresh(pen: Pen, web: Web, first: Int) {
  pen.stroke_style = drawn_color
  pen.line_width = 2.4
  pen.begin_path()
  for id in first..web.next_id {
    trace(pen, web, web.knots.get(id) else continue, is_tip: true)
  }

  pen.stroke()
}

// Marks the wet knots, from the one that was wetted `first` on.
pub fn paint_wet(pen: Pen, web: Web, first: Int) {
  pen.stroke_style = wet_color
  pen.line_width = 4.5
  pen.begin_path()
  for position in first..web.wet.size {
    id = web.wet.key_at(position)
    trace_wet(pen, web, id)

    // The next knot of the root may have been marked while this one was dry.
    if web.wet.position(id + 1) is some(next) and next < first { trace_wet(pen, web, id + 1) }
  }

  pen.stroke()
}

// A wet knot's mark runs back to its parent if that's wet too, and is otherwise a dot.
fn trace_wet(pen: Pen, web: Web, id: Int) {
  knot = web.knots[id]
  from = if knot.parent is some(parent) and web.wet.has(parent) {
    web.knots[parent].at
  } else {
    knot.at
  }

  pen.move_to(from.x, from.y)
  pen.line_to(F64(knot.at.x) + 0.01, knot.at.y)
}

// How many knots each one feeds, counting itself.
fn loads_of(web: Web) -> Map<Int, Int> {
  var loads = Map<Int, Int>()
  for id in web.knots.keys().reversed() {
    loads.get_or_insert(id, 0) += 1
    if web.knots[id].parent is some(parent) { loads.get_or_insert(parent, 0) += loads[id] }
  }

  loads
}

// Each knot's piece curves round its parent, from the middle of one step to the middle of the next.
fn trace(pen: Pen, web: Web, knot: Knot, is_tip: Bool) {
  parent = parent_or_self(web, knot)
  (from, corner, to) = (parent_or_self(web, parent).at, parent.at, knot.at)
  pen.move_to(halfway(from.x, corner.x), halfway(from.y, corner.y))
  pen.quadratic_curve_to(corner.x, corner.y, halfway(corner.x, to.x), halfway(corner.y, to.y))

  // A browser leaves out a line that has no length, so a lone knot needs a nudge to show as a dot.
  if is_tip { pen.line_to(F64(to.x) + 0.01, to.y) }
}

// The first knot of a root stands in for its own parent.
fn parent_or_self(web: Web, knot: Knot) -> Knot { web.parent_of(knot) else knot }

fn halfway(a: Int, b: Int) -> F64 { F64(a + b) / 2.0 }
