// Drawing with the keyboard.
import test_tabs { css, wait }
import ../helpers {
  click_at, drag_through, marks, middle_of_tag, move_to, open_bare_soil, open_paused, paused,
  saved_sketch, shows_root,
}
import ../sketch { SavedTree, Sketch }
import ../tools { Tool }

with test_tabs

test "the keyboard alone can draw a root and plant a tree" {
  tab = open_bare_soil()
  move_to(tab, 400, 340)
  tab.press_in(css(".stage"), "space")
  for _ in 0..6 { tab.press("right") }
  tab.press("space")
  for _ in 0..6 { tab.press("right") }
  for key in ["up", "up", "enter"] { tab.press(key) }
  wait(200ms)
  expect shows_root(tab, 470, 340) and not shows_root(tab, 570, 340) and middle_of_tag(tab) == 344.0
}

test "moving the mouse away doesn't sweep the keyboard's eraser across the drawing" {
  tab = open_bare_soil()
  drag_through(tab, [(600, 400), (600, 800)])
  tab.click("Erase")
  move_to(tab, 200, 600)
  tab.press_in(css(".stage"), "space")
  tab.hover("Pause")
  for key in ["right", "space"] { tab.press(key) }
  expect saved_sketch(tab).knots.size == 41
}

test "a keyboard's gesture comes out the same, whatever the mouse does meanwhile" {
  set_time_limit(120s)
  tool = each("Root", "Stone", "Erase")
  tab = open_bare_soil(setup: paused)
  drag_through(tab, [(400, 400), (400, 800)])
  tab.click(tool)
  var results = List<Sketch>()
  for mouse in ["still", "moves", "leaves"] {
    move_to(tab, 360, 600)
    tab.press_in(css(".stage"), "space")
    tab.press("right")
    if mouse == "moves" { move_to(tab, 420, 400) }
    if mouse == "leaves" { tab.hover("Play") }
    for key in ["down", "space"] { tab.press(key) }
    results.push(saved_sketch(tab))
    tab.click("Undo")
  }

  expect results.all(result => result == results[0]) and results[0] != saved_sketch(tab)
}

test "with the Move tool, Space in the sky plants nothing" {
  tab = open_bare_soil()
  tab.click("Move")
  move_to(tab, 400, 200)
  tab.press_in(css(".stage"), "space")
  expect tab.count(css(".tag")) == 0
}

test "with any tool, Space does just what a click does" {
  set_time_limit(120s)
  tool = each(Tool.all)
  var results = List<Sketch>()
  for uses_keys in [false, true] {
    tab = open_paused(Sketch {
      knots: [(400, 300, 60, none, 400), (400, 600, 60, none, none)],
      trees: [SavedTree { foot: 0, light: :sun, sugar: 30 }],
    })

    tab.click(tool.title)
    for (x, y) in [(400, 200), (800, 200), (400, 600)] {
      move_to(tab, x, y)
      if uses_keys {
        // In the soil, a second press picks the tool up again.
        presses = if y > 300 and tool != :tree { 2 } else { 1 }
        for _ in 0..presses { tab.press_in(css(".stage"), "space") }
      } else {
        click_at(tab, x, y)
      }
    }

    results.push(saved_sketch(tab))
    tab.close()
  }

  expect results[0] == results[1]
}

// When the person goes to another tab or window, the stage gets a blur, but keeps the page's focus.
test "the keyboard's stroke is left open for another tab, and ends if the focus moves in this one" {
  tab = open_bare_soil()
  move_to(tab, 400, 600)
  for key in ["space", "right"] { tab.press_in(css(".stage"), key) }
  tab.fire_event(css(".stage"), "blur")
  expect marks(tab).is_empty()
  tab.press("right")
  tab.focus("Pause")
  expect marks(tab).size == 5
}

test "the wheel doesn't move the view while the keyboard has the tool down" {
  tab = open_bare_soil(setup: paused)
  click_at(tab, 900, 200)
  tab.click("Zoom in")
  before = middle_of_tag(tab)
  tab.point_at(css(".stage"), 200.0, 350.0)
  tab.press_in(css(".stage"), "space")
  tab.scroll_by(css(".stage"), 50.0, 0.0)
  expect middle_of_tag(tab) == before
  tab.press("escape")
  tab.scroll_by(css(".stage"), 50.0, 0.0)
  expect middle_of_tag(tab) == before - 50.0
}

test "Space that's held until it repeats puts the tool down once" {
  tab = open_bare_soil(setup: paused)
  move_to(tab, 400, 600)
  tab.focus(css(".stage"))
  tab.key_down("space")
  for _ in 0..3 { tab.key_repeat("space") }
  tab.key_up("space")
  for _ in 0..5 { tab.press("right") }
  tab.press("space")
  expect marks(tab) == List.filled_by(13, i => (400 + 10 * i, 600))
  expect saved_sketch(tab).knots.count(knot => knot.3 is none) == 1
  tab.click("Undo")
  expect marks(tab).is_empty() and tab.is_disabled("Undo")
}
