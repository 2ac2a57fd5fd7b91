import test_tabs { BrowserTab, css, wait }
import ./helpers {
  choose_scene, click_at, drag_through, figure, hourglass, is_grown, is_young, marks, move_to,
  open_another_tab, open_bare_soil, open_grove, open_joined_trees, open_sketch, paused,
  saved_sketch, shows_root, slowed, time_saved, time_shown, whole_save,
}

with test_tabs

test "Undo takes back one stroke at a time, and Redo brings it back with its threads" {
  tab = open_bare_soil()
  for y in [500, 540] { drag_through(tab, [(400, y), (550, y), (700, y)]) }
  tab.click("Undo")
  wait(200ms)
  expect shows_root(tab, 450, 500) and not shows_root(tab, 450, 540) and figure(tab, "threads") == 0
  tab.press("ctrl+shift+z")
  wait(200ms)
  expect shows_root(tab, 450, 540) and figure(tab, "threads") == 186 and tab.is_disabled("Redo")
}

test "Undo brings back a drawing that New replaced" {
  set_time_limit(120s)
  tab = open_grove()
  expect tab.is_disabled("Undo")
  choose_scene(tab, "Bare soil")
  tab.press("ctrl+z")
  expect tab.count(css(".tag")) == 6 and tab.is_disabled("Undo")
}

test "a click that changes nothing isn't a step, even while time passes" {
  tab = open_bare_soil()
  click_at(tab, 400, 200)
  tab.click(css(".tag"))
  tab.press("e")
  drag_through(tab, [(900, 700), (1000, 700)])
  tab.click("Undo")
  expect tab.count(css(".tag.sun")) == 1
}

test "Escape or Undo in the middle of a stroke takes back just that stroke, and ends it" {
  tab = open_bare_soil()
  drag_through(tab, [(400, 400), (700, 400)])
  move_to(tab, 400, 600)
  tab.pointer_down()
  move_to(tab, 600, 600)
  wait(200ms)
  expect shows_root(tab, 500, 600)
  tab.press(each("escape", "ctrl+z"))
  move_to(tab, 800, 600)
  tab.pointer_up()
  wait(200ms)
  expect not shows_root(tab, 500, 600)
    and not shows_root(tab, 700, 600)
    and shows_root(tab, 500, 400)
}

test "a stroke keeps its tool if another is chosen halfway through" {
  tab = open_bare_soil()
  move_to(tab, 400, 600)
  tab.pointer_down()
  tab.press("t")
  move_to(tab, 600, 600)
  tab.pointer_up()
  wait(200ms)
  expect shows_root(tab, 500, 600) and tab.count(css(".tag")) == 0
  expect tab.attribute("Tree", "aria-pressed") == "true"
}

test "while the keyboard has the tool down, the veins are saved, and Escape leaves them" {
  set_time_limit(240s)
  first = open_joined_trees()
  first.click("Fast forward")
  click_at(first, 1200, 800)
  knots = saved_sketch(first).knots
  for key in ["space", "right", "right", "right", "right", "right"] { first.press(key) }
  wait(75s)
  second = open_another_tab(setup: paused)
  expect is_grown(second) and saved_sketch(second).knots == knots
  expect shows_root(first, 1260, 800) and not shows_root(second, 1260, 800)
  first.press("escape")
  wait(200ms)
  expect is_grown(first) and not shows_root(first, 1260, 800)
}

test "giving up a long drag of the eraser brings back the root, and leaves the veins" {
  set_time_limit(240s)
  tab = open_joined_trees()
  drag_through(tab, [(1100, 700), (1300, 700)])
  knots = saved_sketch(tab).knots
  for label in ["Fast forward", "Erase"] { tab.click(label) }
  move_to(tab, 1100, 700)
  tab.pointer_down()
  move_to(tab, 1300, 700)
  wait(75s)
  expect not shows_root(tab, 1200, 700)
  tab.press("escape")
  tab.pointer_up()
  wait(200ms)
  expect is_grown(tab) and shows_root(tab, 1200, 700)

  // Redo saves the forest that shows now.
  for label in ["Undo", "Redo"] { tab.click(label) }
  expect saved_sketch(tab).knots == knots
}

// What holds the tool down. The tests use a mouse for the pen.
type Grip = key | mouse | finger | finger_then_pinch

// Each of these passes over the hourglass's two dots, of which one is wet.
fn put_tool_down(tab: BrowserTab, grip: Grip) {
  match grip {
    :key => {
      move_to(tab, 600, 600)
      for key in ["space", "down", "down"] { tab.press_in(css(".stage"), key) }
    }
    :mouse => {
      move_to(tab, 600, 600)
      tab.pointer_down()
      move_to(tab, 600, 660)
    }
    :finger | :finger_then_pinch => {
      tab.finger_down(css(".stage"), 300.0, 300.0)
      tab.finger_move(css(".stage"), 300.0, 330.0)
      wait(1s)
      if grip == :finger_then_pinch { tab.finger_down(css(".stage"), 500.0, 300.0, finger: 2) }
    }
  }
}

fn saves_only_growth(tab: BrowserTab) -> Bool { whole_save(tab).is_same_drawing_as(hourglass) }

test "whatever holds any tool down, growth is saved without the stroke, and giving up costs none" {
  set_time_limit(240s)
  (grip, chosen) = (each(Grip.all), each(Tool.root, :stone, :eraser, :water, :dry))
  tab = slowed(open_sketch(hourglass))
  tab.click(chosen.title)
  put_tool_down(tab, grip)
  for _ in 0..2 {
    shown = time_shown(tab)
    wait(15s)
    expect time_saved(tab) > shown and saves_only_growth(tab)
  }

  // Fingers are given up by a pen that takes over.
  shown = time_shown(tab)
  if grip is :key | :mouse { tab.press("escape") } else { tab.click("Move") }
  expect time_shown(tab) >= shown
  wait(15s)
  expect time_saved(tab) > shown and saves_only_growth(tab) and tab.is_disabled("Undo")
}

test "Undo of a stroke that was held for minutes takes their veins too, and Redo brings them back" {
  set_time_limit(240s)
  tab = open_joined_trees()
  tab.click("Fast forward")
  move_to(tab, 1200, 800)
  tab.press_in(css(".stage"), "space")
  wait(75s)
  for key in ["p", "space"] { tab.press(key) }
  expect is_grown(tab) and marks(tab).has((1200, 800))
  veins = (figure(tab, "threads"), figure(tab, "cords"))
  tab.click("Undo")
  expect is_young(tab) and not marks(tab).has((1200, 800))
  tab.click("Redo")
  expect (figure(tab, "threads"), figure(tab, "cords")) == veins and marks(tab).has((1200, 800))
}
