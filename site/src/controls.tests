import test_tabs { BoundingBox, BrowserTab, css, wait }
import ./helpers {
  click_at, click_stones, drag_through, move_to, open_bare_soil, open_paused, paused, saved_sketch,
  shows_root, stage, stones, touch_screen, whole_save,
}
import ./rules/ground { Across, Down }
import ./rules/web { Reach }
import ./sketch { SavedTree, Sketch }
import ./tools { Tool }

with test_tabs

fn middle_of_tag(tab: BrowserTab) -> F64 {
  box = tab.bounding_box(css(".tag"))
  (box.x + box.width / 2.0).round()
}

test "a stroke lands under the pointer after zooming and panning" {
  tab = open_bare_soil()
  click_at(tab, 900, 200)
  tab.click("Zoom in")
  expect middle_of_tag(tab) == 500.0
  tab.click("Move")
  drag_through(tab, [(800, 600), (700, 600), (600, 600)])
  expect middle_of_tag(tab) == 400.0
  tab.click("Root")
  drag_through(tab, [(200, 700), (500, 700)])
  expect shows_root(tab, 350, 700)
}

test "a pinch zooms, and leaves no mark from its first finger" {
  tab = open_bare_soil(setup: touch_screen)
  click_at(tab, 900, 200)
  tab.finger_down(css(stage), 200.0, 300.0)
  tab.finger_down(css(stage), 300.0, 300.0, finger: 2)
  tab.finger_move(css(stage), 400.0, 300.0, finger: 2)
  tab.finger_up(finger: 2)
  tab.finger_up()
  wait(200ms)
  expect middle_of_tag(tab) == 700.0
    and not shows_root(tab, 400, 600)
    and not shows_root(tab, 600, 600)
  tab.click("Undo")
  expect tab.count(css(".tag")) == 0
}

test "an interrupted touch keeps its stroke, but doesn't place its stone" {
  tab = open_bare_soil(setup: touch_screen)
  for tool in ["Root", "Stone"] {
    tab.click(tool)
    tab.finger_down(css(stage), 200.0, 300.0)
    tab.finger_move(css(stage), 300.0, 300.0)
    tab.cancel_touch()
  }

  wait(200ms)
  expect shows_root(tab, 450, 600)
  tab.click("Undo")
  wait(200ms)
  expect not shows_root(tab, 450, 600)
}

test "the right button draws nothing" {
  tab = open_bare_soil()
  move_to(tab, 400, 200)
  tab.right_click(css(stage))
  expect tab.count(css(".tag")) == 0
}

test "the keyboard alone can draw a root and plant a tree" {
  tab = open_bare_soil()
  move_to(tab, 400, 340)
  tab.press_in(css(stage), "space")
  for _ in 0..6 { tab.press("right") }
  tab.press("space")
  for _ in 0..6 { tab.press("right") }
  for key in ["up", "up", "enter"] { tab.press(key) }
  wait(200ms)
  expect shows_root(tab, 470, 340) and not shows_root(tab, 570, 340) and middle_of_tag(tab) == 344.0
}

test "the page fits a phone" {
  tab = open_bare_soil()
  tab.resize(360, 700)
  expect not tab.overflows_horizontally(css("html"))
  expect not tab.overflows_horizontally(css(".top"))
    and not tab.overflows_horizontally(css(".dock"))
  expect tab.bounding_box(css(stage)).height > 500.0
}

test "moving the mouse away doesn't sweep the keyboard's eraser across the drawing" {
  tab = open_bare_soil()
  drag_through(tab, [(600, 400), (600, 800)])
  tab.click("Erase")
  move_to(tab, 200, 600)
  tab.press_in(css(stage), "space")
  tab.hover("Pause")
  for key in ["right", "space"] { tab.press(key) }
  expect saved_sketch(tab).knots.size == 41
}

test "a keyboard's gesture comes out the same, whatever the mouse does meanwhile" {
  set_time_limit(120s)
  tool = each("Root", "Stone", "Erase")
  tab = open_bare_soil(setup: paused)
  drag_through(tab, [(400, 400), (400, 800)])
  tab.click(tool)
  var results = List<Sketch>()
  for mouse in ["still", "moves", "leaves"] {
    move_to(tab, 360, 600)
    tab.press_in(css(stage), "space")
    tab.press("right")
    if mouse == "moves" { move_to(tab, 420, 400) }
    if mouse == "leaves" { tab.hover("Play") }
    for key in ["down", "space"] { tab.press(key) }
    results.push(saved_sketch(tab))
    tab.click("Undo")
  }

  expect results.all(result => result == results[0]) and results[0] != saved_sketch(tab)
}

test "with the Move tool, Space in the sky plants nothing" {
  tab = open_bare_soil()
  tab.click("Move")
  move_to(tab, 400, 200)
  tab.press_in(css(stage), "space")
  expect tab.count(css(".tag")) == 0
}

test "with any tool, Space does just what a click does" {
  set_time_limit(120s)
  tool = each(Tool.all)
  var results = List<Sketch>()
  for uses_keys in [false, true] {
    tab = open_paused(Sketch {
      knots: [(400, 300, 60, none, 400), (400, 600, 60, none, none)],
      trees: [SavedTree { foot: 0, light: :sun, sugar: 30 }],
    })

    tab.click(tool.title)
    for (x, y) in [(400, 200), (800, 200), (400, 600)] {
      move_to(tab, x, y)
      if uses_keys {
        // In the soil, a second press picks the tool up again.
        presses = if y > 300 and tool != :tree { 2 } else { 1 }
        for _ in 0..presses { tab.press_in(css(stage), "space") }
      } else {
        click_at(tab, x, y)
      }
    }

    results.push(saved_sketch(tab))
    tab.close()
  }

  expect results[0] == results[1]
}

test "a palm that lands before the pen leaves no mark, and doesn't move the view" {
  tab = open_bare_soil(setup: touch_screen)
  tab.finger_down(css(stage), 600.0, 400.0)
  wait(1s)
  drag_through(tab, [(400, 600), (200, 600)])
  tab.finger_move(css(stage), 500.0, 350.0)
  tab.finger_up()
  wait(200ms)
  expect marks(tab) == List.filled_by(21, i => (400 - 10 * i, 600)) and shows_root(tab, 350, 600)
  tab.click("Undo")
  expect marks(tab).is_empty() and tab.is_disabled("Undo")
}

// Where the hand-drawn points of the save are.
fn marks(tab: BrowserTab) -> List<(Int, Int)> {
  saved_sketch(tab).knots.filter(knot => knot.4 is none).map(knot => (Int(knot.0), Int(knot.1)))
}

// How a hand meets the screen. If it spreads, a second part lands a second after the first.
type Hand = away | one_part | two_parts | spreads | spreads_and_rocks | lands_late

test "with any tool, a pen does the same however a hand rests beside it" {
  set_time_limit(480s)
  tool = each(Tool.all)
  var results = List<(Sketch, F64, Sketch, Bool)>()
  for hand in Hand.all {
    tab = open_paused(Sketch {
      knots: [(800, 300, 60, none, 800), (1000, 500, 60, none, none), (600, 500, 60, none, none)],
      trees: [SavedTree { foot: 0, light: :shade, sugar: 30 }],
    })

    for label in ["Zoom in", tool.title] { tab.click(label) }
    if hand is not (:away | :lands_late) {
      tab.finger_down(css(stage), 600.0, 350.0)
      tab.finger_move(css(stage), 600.0, 200.0)
    }

    if hand is :spreads | :spreads_and_rocks { wait(1s) }
    if hand is :two_parts | :spreads | :spreads_and_rocks {
      tab.finger_down(css(stage), 650.0, 300.0, finger: 2)
    }

    if hand == :spreads_and_rocks { tab.finger_up(finger: 2) }
    tab.point_at(css(stage), 200.0, 350.0)
    tab.pointer_down()
    if hand == :lands_late { tab.finger_down(css(stage), 600.0, 350.0) }
    if hand != :away { tab.finger_move(css(stage), 550.0, 300.0) }
    tab.point_at(css(stage), 190.0, 200.0)
    tab.pointer_up()
    if hand != :away {
      tab.finger_move(css(stage), 500.0, 250.0)
      tab.finger_up()
    }

    if hand is :two_parts | :spreads { tab.finger_up(finger: 2) }
    (drawn, view) = (saved_sketch(tab), tab.bounding_box(css(".tag.shade")).x)
    tab.press("ctrl+z")
    results.push((drawn, view, saved_sketch(tab), tab.is_enabled("Undo")))
    tab.close()
    expect (hand, results[results.size - 1]) == (hand, results[0])
  }
}

test "a pen takes over from a palm when it presses a button too" {
  tab = open_bare_soil(setup: touch_screen)
  click_at(tab, 400, 200)
  tab.finger_down(css(stage), 600.0, 400.0)
  wait(1s)
  tab.click(each(css(".tag"), "Undo"))
  tab.finger_up()
  expect marks(tab).is_empty() and tab.count(css(".tag.sun")) == 0
}

test "a finger's stroke is kept if a second finger comes later, and the two then pinch" {
  tab = open_bare_soil(setup: touch_screen)
  click_at(tab, 900, 200)
  tab.finger_down(css(stage), 150.0, 300.0)
  tab.finger_move(css(stage), 200.0, 300.0)
  wait(1s)
  tab.finger_down(css(stage), 300.0, 300.0, finger: 2)
  tab.finger_move(css(stage), 400.0, 300.0, finger: 2)
  for finger in each([1, 2], [2, 1]) { tab.finger_up(finger: finger) }
  expect middle_of_tag(tab) == 700.0 and marks(tab) == List.filled_by(11, i => (300 + 10 * i, 600))
  tab.click("Undo")
  expect marks(tab).is_empty() and tab.count(css(".tag")) == 1
}

test "a resize of one pixel keeps the zoom" {
  tab = open_bare_soil()
  click_at(tab, 900, 200)
  tab.click("Zoom in")
  expect middle_of_tag(tab) == 500.0
  tab.resize(800, 559)
  wait(200ms)
  expect middle_of_tag(tab) == 500.0
}

// The stage's size, the scale, and the spot in the stage's middle.
data Outlook { width: F64, height: F64, scale: F64, x: F64, y: F64 }

// It's read back from the tags of two trees at 600 and 1000, which stand 7.2 pixels above the soil.
fn outlook(tab: BrowserTab) -> Outlook {
  (box, tags) = (tab.bounding_box(css(stage)), tab.bounding_boxes(css(".tag")))
  scale = (tags[1].x - tags[0].x) / 400.0
  x = 600.0 + (box.width / 2.0 - tags[0].x - tags[0].width / 2.0) / scale
  y = 300.0 + (box.y + box.height / 2.0 - tags[0].y - tags[0].height - 7.2) / scale
  Outlook { width: box.width, height: box.height, scale, x, y }
}

// How near to a spot the middle of a view can be, if it shows this much of the picture's length.
fn as_near_as_fits(spot: F64, shown: F64, length: F64) -> F64 {
  if shown >= length { length / 2.0 } else { spot.clamp(shown / 2.0, length - shown / 2.0) }
}

// The last three leave the view where it was.
type Input = button | key | wheel | drag | pinch | arrows | nothing | cursor | blocked_drag

test "however the view was moved, resizes keep its scale and middle, and otherwise it's framed anew" {
  set_time_limit(240s)
  input = each(Input.all)
  tab = open_paused(Sketch {
    knots: [(600, 300, 60, none, 600), (1000, 300, 60, none, 1000)],
    trees: [0, 1].map(foot => SavedTree { foot, light: :sun, sugar: 30 }),
  })

  tab.resize(803, 701)
  wait(200ms)
  match input {
    :button => tab.click("Zoom in")
    :key => tab.press_in(css(stage), "-")
    :wheel => tab.scroll_by(css(stage), 60.0, 0.0)
    :drag | :blocked_drag => {
      tab.click("Move")
      drag_through(tab, [(800, 600), if input == :drag { (900, 600) } else { (800, 700) }])
    }
    :pinch => {
      tab.finger_down(css(stage), 200.0, 400.0)
      tab.finger_down(css(stage), 300.0, 400.0, finger: 2)
      tab.finger_move(css(stage), 550.0, 400.0, finger: 2)
      tab.cancel_touch()
    }
    :arrows => for _ in 0..36 { tab.press_in(css(stage), "left") }
    :cursor => for key in ["left", "left", "up", "left"] { tab.press_in(css(stage), key) }
    :nothing => {}
  }

  for (width, height) in [(803, 700), (390, 800), (400, 300), (1400, 900)] {
    before = outlook(tab)
    tab.resize(width, height)
    wait(200ms)
    now = outlook(tab)
    (across, down) = (now.width / 1600.0, now.height / 960.0)
    (scale, x, y) = if input is :nothing | :cursor | :blocked_drag {
      (min(max(across, down), now.height / 800.0), 800.0, 0.0)
    } else {
      (before.scale.clamp(min(across, down), 4.0 * max(across, down)), before.x, before.y)
    }

    // The page rounds the stage's size to whole pixels.
    expect (now.scale - scale).abs() * 400.0 < 1.0
    expect (now.x - as_near_as_fits(x, now.width / scale, 1600.0)).abs() < 3.0
    expect (now.y - as_near_as_fits(y, now.height / scale, 960.0)).abs() < 3.0
  }
}

// When the person goes to another tab or window, the stage gets a blur, but keeps the page's focus.
test "the keyboard's stroke is left open for another tab, and ends if the focus moves in this one" {
  tab = open_bare_soil()
  move_to(tab, 400, 600)
  for key in ["space", "right"] { tab.press_in(css(stage), key) }
  tab.fire_event(css(stage), "blur")
  expect marks(tab).is_empty()
  tab.press("right")
  tab.focus("Pause")
  expect marks(tab).size == 5
}

// Drags through these spots of the picture, in a window where the stage ends at y = 800.
fn drag_in_wide_window(tab: BrowserTab, points: [(F64, F64)]) {
  box = tab.bounding_box(css(stage))
  scale = box.height.round() / 800.0
  for i, (x, y) in points {
    tab.point_at(css(stage), box.width / 2.0 + (x - 800.0) * scale, y * scale)
    if i == 0 { tab.pointer_down() }
  }

  tab.pointer_up()
}

test "over the bar of tools, a stone isn't dropped, and nothing is erased or drawn" {
  tab = open_bare_soil()
  drag_through(tab, [(600, 850), (1000, 850)])
  click_stones(tab, [(800, 500)])
  before = whole_save(tab)
  tab.resize(1366, 650)
  wait(200ms)
  drag_in_wide_window(tab, [(800.0, 500.0), (800.0, 850.0)])
  tab.click("Erase")
  drag_in_wide_window(tab, [(580.0, 700.0), (580.0, 850.0), (1020.0, 850.0)])
  expect stones(tab) == [(800, 500, 42)] and marks(tab).size == 41
  expect whole_save(tab) == before
  tab.click("Root")
  drag_in_wide_window(tab, [(1200.0, 700.0), (1200.0, 795.0), (1200.0, 820.0), (1200.0, 850.0)])
  expect marks(tab)[41..] == List.filled_by(10, i => (1200, 700 + 10 * i))
}

// Dots all over the middle of the soil, which are wet if they're to be dried.
fn dotted_soil(is_wet: Bool) -> Sketch {
  knots: List<(Across, Down, Reach, Size?, Across?)> =
    List.filled_by(29 * 19, i => (450 + 25 * (i % 29), 310 + 25 * (i / 29), 30, none, none))
  wet: List<(Size, List<Size>)> = List.filled_by(if is_wet { knots.size } else { 0 }, i => (i, []))
  Sketch { knots, wet }
}

fn points_of(sketch: Sketch) -> List<(F64, F64, Bool)> {
  wet = Set.of(sketch.wet.map(((id, _)) => id))
  List.filled_by(
    sketch.knots.size,
    i => (F64(sketch.knots[i].0), F64(sketch.knots[i].1), wet.has(i)),
  )
}

// The points that have been drawn, erased, watered or dried.
fn changed_points(before: Sketch, after: Sketch) -> List<(F64, F64)> {
  (was, now) = (points_of(before), points_of(after))
  changed = was.filter(point => not now.has(point)) + now.filter(point => not was.has(point))
  changed.map(((x, y, _)) => (x, y))
}

// Each unit is then two pixels, and the soil goes on past each side of the stage. The stage's
// middle is at x = 800, and at a y that's its height in pixels.
fn zoom_into_soil(tab: BrowserTab) -> BoundingBox {
  for _ in 0..2 { tab.click("Zoom in") }
  tab.bounding_box(css(stage))
}

// A test's pointer can't leave the window, so these leave the stage only upward and downward.
test "when a drag leaves the stage, only its part on the stage draws, erases, waters or dries" {
  set_time_limit(240s)
  (tool, radius) = each((Tool.root, 0.0), (Tool.eraser, 18.0), (Tool.water, 60.0), (Tool.dry, 60.0))
  before = dotted_soil(is_wet: tool == :dry)
  tab = open_paused(before)
  box = zoom_into_soil(tab)
  tab.click(tool.title)
  for down in [-1.0, 1.0] {
    tab.point_at(css(stage), 400.0, box.height / 2.0)
    tab.pointer_down()
    outside = box.height / 2.0 + down * (box.height / 2.0 + 30.0)
    for x in [400.0, 700.0] { tab.point_at(css(stage), x, outside) }
    tab.pointer_up()

    (middle, edge) = (box.height, box.height + down * box.height / 4.0)
    changed = changed_points(before, saved_sketch(tab))
    expect not changed.is_empty()
    for (x, y) in changed {
      expect (x - 800.0).hypot(y - y.clamp(min(middle, edge), max(middle, edge))) < radius + 2.0
    }

    // A root breaks off where the pointer was last seen, and the other tools go right to the edge.
    expect tool == :root or changed.any(((x, y)) => (x - 800.0).hypot(y - edge) < 25.0)
    tab.click("Undo")
  }
}

test "letting go just outside the stage moves no stone and plants no tree, but makes a new stone" {
  set_time_limit(120s)
  (key, start, is_edit) = each(("s", 400.0, false), ("t", 200.0, false), ("s", 200.0, true))
  tab = open_paused(Sketch { stones: [(800, 450, 42)] })
  box = zoom_into_soil(tab)
  tab.press(key)
  for end in [-2.0, 2.0, box.height - 2.0, box.height + 2.0] {
    tab.point_at(css(stage), start, box.height / 2.0)
    tab.pointer_down()
    tab.point_at(css(stage), start, end)
    tab.pointer_up()
    expect tab.is_enabled("Undo") == (is_edit or 0.0 < end < box.height)
    tab.press("ctrl+z")
  }
}

test "the keyboard's tool does nothing while a zoom has left its cursor out of view" {
  (before, after) = each(("s space right", "space"), ("e", "space space"))
  for is_zoomed in [true, false] {
    tab = open_paused(Sketch { stones: [(200, 600, 42)] })
    move_to(tab, 200, 600)
    zoom = if is_zoomed { "+" } else { "" }
    for key in "{before} {zoom} {after}".words() { tab.press_in(css(stage), key) }
    expect tab.is_disabled("Undo") == is_zoomed
    tab.close()
  }
}
