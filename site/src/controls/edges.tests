// Outside the stage counts as off the picture.
import test_tabs { BoundingBox, BrowserTab, css, wait }
import ../helpers {
  click_stones, drag_through, marks, move_to, open_bare_soil, open_paused, saved_sketch, stones,
  whole_save,
}
import ../rules/ground { Across, Down }
import ../rules/web { Reach }
import ../sketch { Sketch }
import ../tools { Tool }

with test_tabs

// Drags through these spots of the picture, in a window where the stage ends at y = 800.
fn drag_in_wide_window(tab: BrowserTab, points: [(F64, F64)]) {
  box = tab.bounding_box(css(".stage"))
  scale = box.height.round() / 800.0
  for i, (x, y) in points {
    tab.point_at(css(".stage"), box.width / 2.0 + (x - 800.0) * scale, y * scale)
    if i == 0 { tab.pointer_down() }
  }

  tab.pointer_up()
}

test "over the bar of tools, a stone isn't dropped, and nothing is erased or drawn" {
  tab = open_bare_soil()
  drag_through(tab, [(600, 850), (1000, 850)])
  click_stones(tab, [(800, 500)])
  before = whole_save(tab)
  tab.resize(1366, 650)
  wait(200ms)
  drag_in_wide_window(tab, [(800.0, 500.0), (800.0, 850.0)])
  tab.click("Erase")
  drag_in_wide_window(tab, [(580.0, 700.0), (580.0, 850.0), (1020.0, 850.0)])
  expect stones(tab) == [(800, 500, 42)] and marks(tab).size == 41
  expect whole_save(tab) == before
  tab.click("Root")
  drag_in_wide_window(tab, [(1200.0, 700.0), (1200.0, 795.0), (1200.0, 820.0), (1200.0, 850.0)])
  expect marks(tab)[41..] == List.filled_by(10, i => (1200, 700 + 10 * i))
}

// Dots all over the middle of the soil, which are wet if they're to be dried.
fn dotted_soil(is_wet: Bool) -> Sketch {
  knots: List<(Across, Down, Reach, Size?, Across?)> =
    List.filled_by(29 * 19, i => (450 + 25 * (i % 29), 310 + 25 * (i / 29), 30, none, none))
  wet: List<(Size, List<Size>)> = List.filled_by(if is_wet { knots.size } else { 0 }, i => (i, []))
  Sketch { knots, wet }
}

fn points_of(sketch: Sketch) -> List<(F64, F64, Bool)> {
  wet = Set.of(sketch.wet.map(((id, _)) => id))
  List.filled_by(
    sketch.knots.size,
    i => (F64(sketch.knots[i].0), F64(sketch.knots[i].1), wet.has(i)),
  )
}

// The points that have been drawn, erased, watered or dried.
fn changed_points(before: Sketch, after: Sketch) -> List<(F64, F64)> {
  (was, now) = (points_of(before), points_of(after))
  changed = was.filter(point => not now.has(point)) + now.filter(point => not was.has(point))
  changed.map(((x, y, _)) => (x, y))
}

// Each unit is then two pixels, and the soil goes on past each side of the stage. The stage's
// middle is at x = 800, and at a y that's its height in pixels.
fn zoom_into_soil(tab: BrowserTab) -> BoundingBox {
  for _ in 0..2 { tab.click("Zoom in") }
  tab.bounding_box(css(".stage"))
}

// A test's pointer can't leave the window, so these leave the stage only upward and downward.
test "when a drag leaves the stage, only its part on the stage draws, erases, waters or dries" {
  set_time_limit(240s)
  (tool, radius) = each((Tool.root, 0.0), (Tool.eraser, 18.0), (Tool.water, 60.0), (Tool.dry, 60.0))
  before = dotted_soil(is_wet: tool == :dry)
  tab = open_paused(before)
  box = zoom_into_soil(tab)
  tab.click(tool.title)
  for down in [-1.0, 1.0] {
    tab.point_at(css(".stage"), 400.0, box.height / 2.0)
    tab.pointer_down()
    outside = box.height / 2.0 + down * (box.height / 2.0 + 30.0)
    for x in [400.0, 700.0] { tab.point_at(css(".stage"), x, outside) }
    tab.pointer_up()

    (middle, edge) = (box.height, box.height + down * box.height / 4.0)
    changed = changed_points(before, saved_sketch(tab))
    expect not changed.is_empty()
    for (x, y) in changed {
      expect (x - 800.0).hypot(y - y.clamp(min(middle, edge), max(middle, edge))) < radius + 2.0
    }

    // A root breaks off where the pointer was last seen, and the other tools go right to the edge.
    expect tool == :root or changed.any(((x, y)) => (x - 800.0).hypot(y - edge) < 25.0)
    tab.click("Undo")
  }
}

test "letting go just outside the stage moves no stone and plants no tree, but makes a new stone" {
  set_time_limit(120s)
  (key, start, is_edit) = each(("s", 400.0, false), ("t", 200.0, false), ("s", 200.0, true))
  tab = open_paused(Sketch { stones: [(800, 450, 42)] })
  box = zoom_into_soil(tab)
  tab.press(key)
  for end in [-2.0, 2.0, box.height - 2.0, box.height + 2.0] {
    tab.point_at(css(".stage"), start, box.height / 2.0)
    tab.pointer_down()
    tab.point_at(css(".stage"), start, end)
    tab.pointer_up()
    expect tab.is_enabled("Undo") == (is_edit or 0.0 < end < box.height)
    tab.press("ctrl+z")
  }
}

test "the keyboard's tool does nothing while a zoom has left its cursor out of view" {
  (before, after) = each(("s space right", "space"), ("e", "space space"))
  for is_zoomed in [true, false] {
    tab = open_paused(Sketch { stones: [(200, 600, 42)] })
    move_to(tab, 200, 600)
    zoom = if is_zoomed { "+" } else { "" }
    for key in "{before} {zoom} {after}".words() { tab.press_in(css(".stage"), key) }
    expect tab.is_disabled("Undo") == is_zoomed
    tab.close()
  }
}
