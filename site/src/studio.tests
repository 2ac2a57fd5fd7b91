import test_tabs { BrowserTab, css, wait }
import ./helpers {
  choose_scene, click_at, click_stones, drag_along_the_roots, drag_through, draw_two_roots,
  faded_roots, figure, hourglass, is_grown, kept_count, move_to, open_another_tab, open_bare_soil,
  open_grove, open_joined_trees, open_paused, open_sketch, paused, saved_sketch, shows_root, slowed,
  stones, time_saved, time_shown, wet_points, whole_save,
}

with test_tabs

test "Undo takes back one stroke at a time, and Redo brings it back with its threads" {
  tab = open_bare_soil()
  for y in [500, 540] { drag_through(tab, [(400, y), (550, y), (700, y)]) }
  tab.click("Undo")
  wait(200ms)
  expect shows_root(tab, 450, 500) and not shows_root(tab, 450, 540) and figure(tab, "threads") == 0
  tab.press("ctrl+shift+z")
  wait(200ms)
  expect shows_root(tab, 450, 540) and figure(tab, "threads") == 186 and tab.is_disabled("Redo")
}

test "Undo brings back a drawing that New replaced" {
  set_time_limit(120s)
  tab = open_grove()
  expect tab.is_disabled("Undo")
  choose_scene(tab, "Bare soil")
  tab.press("ctrl+z")
  expect tab.count(css(".tag")) == 6 and tab.is_disabled("Undo")
}

test "a click that changes nothing isn't a step, even while time passes" {
  tab = open_bare_soil()
  click_at(tab, 400, 200)
  tab.click(css(".tag"))
  tab.press("e")
  drag_through(tab, [(900, 700), (1000, 700)])
  tab.click("Undo")
  expect tab.count(css(".tag.sun")) == 1
}

test "Escape or Undo in the middle of a stroke takes back just that stroke, and ends it" {
  tab = open_bare_soil()
  drag_through(tab, [(400, 400), (700, 400)])
  move_to(tab, 400, 600)
  tab.pointer_down()
  move_to(tab, 600, 600)
  wait(200ms)
  expect shows_root(tab, 500, 600)
  tab.press(each("escape", "ctrl+z"))
  move_to(tab, 800, 600)
  tab.pointer_up()
  wait(200ms)
  expect not shows_root(tab, 500, 600)
    and not shows_root(tab, 700, 600)
    and shows_root(tab, 500, 400)
}

test "a stroke keeps its tool if another is chosen halfway through" {
  tab = open_bare_soil()
  move_to(tab, 400, 600)
  tab.pointer_down()
  tab.press("t")
  move_to(tab, 600, 600)
  tab.pointer_up()
  wait(200ms)
  expect shows_root(tab, 500, 600) and tab.count(css(".tag")) == 0
  expect tab.attribute("Tree", "aria-pressed") == "true"
}

test "a click of Water wets the points within 60, and one that finds none isn't a step" {
  tab = open_paused(faded_roots())
  tab.press("w")
  click_at(tab, 400, 730)
  expect wet_points(tab) == List.filled_by(22, i => (350 + 10 * (i % 11), 700 + 60 * (i / 11)))
  expect kept_count(tab) == 66
  tab.click("Undo")
  click_at(tab, 400, 820)
  expect wet_points(tab) == [(400, 760)] and kept_count(tab) == 6
  tab.click("Undo")
  click_at(tab, 400, 822)
  expect wet_points(tab).is_empty() and tab.is_enabled("Redo") and tab.is_disabled("Undo")
}

test "watering again and again piles nothing up, and is one step to undo" {
  tab = open_bare_soil()
  draw_two_roots(tab)
  drag_along_the_roots(tab, "Dry")
  for _ in 0..3 {
    drag_along_the_roots(tab, "Water")
    expect figure(tab, "threads") == 246 and kept_count(tab) == 246
  }

  tab.click("Undo")
  expect wet_points(tab).is_empty() and figure(tab, "threads") == 246
  tab.click("Undo")
  expect saved_sketch(tab).knots.size == 41
}

test "drying is one step to undo, and removes no thread" {
  tab = open_bare_soil()
  draw_two_roots(tab)
  drag_along_the_roots(tab, "Water")
  tab.press("d")
  click_at(tab, 400, 820)
  expect wet_points(tab).size == 81 and kept_count(tab) == 240 and figure(tab, "threads") == 246
  tab.click("Undo")
  expect kept_count(tab) == 246
}

test "watering uses the reach that a root was drawn with, and not the slider's" {
  tab = open_bare_soil()
  tab.type("Reach", "30")
  draw_two_roots(tab)
  tab.type("Reach", "120")
  drag_along_the_roots(tab, "Water")
  expect figure(tab, "threads") == 0 and wet_points(tab).size == 82
}

test "a stone cuts kept threads, and only watering again makes them up" {
  tab = open_bare_soil()
  draw_two_roots(tab)
  drag_along_the_roots(tab, "Water")
  tab.click("Stone")
  click_at(tab, 400, 730)
  expect figure(tab, "threads") == 190 and kept_count(tab) == 190 and wet_points(tab).size == 82

  // Opening the save would leave out any thread that crossed the stone.
  drag_along_the_roots(tab, "Water")
  expect 190 < figure(tab, "threads") < 246
  expect saved_sketch(tab).restore().web.threads.size == figure(tab, "threads")
  for label in ["Undo", "Erase"] { tab.click(label) }
  click_at(tab, 400, 730)
  expect saved_sketch(tab).stones.is_empty() and figure(tab, "threads") == 190
  drag_along_the_roots(tab, "Water")
  expect figure(tab, "threads") == 246
}

test "Escape takes back a use of Water or Dry that's under way" {
  tab = open_paused(faded_roots())
  tab.press("w")
  click_at(tab, 400, 730)
  before = (saved_sketch(tab), figure(tab, "threads"))
  tab.press(each("w", "d"))
  move_to(tab, 200, 730)
  tab.pointer_down()
  move_to(tab, 600, 730)
  tab.press("escape")
  tab.pointer_up()
  for label in ["Undo", "Redo"] { tab.click(label) }
  expect (saved_sketch(tab), figure(tab, "threads")) == before
}

test "a press on a stone's edge takes hold of it, and one just outside makes a new stone" {
  tab = open_bare_soil()
  click_stones(tab, [(1000, 600)])
  drag_through(tab, [(1042, 600), (1052, 600)])
  expect stones(tab) == [(1010, 600, 42)]
  tab.click("Undo")
  drag_through(tab, [(1044, 600), (1104, 600)])
  expect stones(tab) == [(1000, 600, 42), (1044, 600, 60)]
}

test "the stone on top is the one that moves, even off another in the very same place" {
  tab = open_bare_soil()
  click_stones(tab, [(1000, 600), (1060, 600)])
  drag_through(tab, [(1030, 600), (1030, 800)])
  expect stones(tab) == [(1000, 600, 42), (1060, 800, 42)]
  drag_through(tab, [(1060, 800), (1000, 600)])
  drag_through(tab, [(1000, 600), (1300, 600)])
  expect stones(tab) == [(1000, 600, 42), (1300, 600, 42)]
}

test "a stone that stays put isn't an edit, and doesn't go on top" {
  tab = open_bare_soil()
  click_stones(tab, [(1000, 600), (1300, 600), (1300, 800)])
  tab.click("Undo")
  for (way, escapes) in [
    ([(1000, 600), (1000, 600)], false),
    ([(1100, 700), (1000, 600)], false),
    ([(1000, 400), (1000, 200)], false),
    ([(1050, 650), (1100, 700)], true),
  ] {
    move_to(tab, 1000, 600)
    tab.pointer_down()
    for (x, y) in way { move_to(tab, x, y) }
    if escapes { tab.press("escape") }
    tab.pointer_up()
    expect stones(tab) == [(1000, 600, 42), (1300, 600, 42)]
    expect tab.count(css(".tag")) == 0 and tab.is_enabled("Redo")
  }
}

test "a stone that's dragged across shading cuts none of it" {
  tab = open_bare_soil()
  draw_two_roots(tab)
  click_stones(tab, [(100, 730)])
  tab.pointer_down()
  for x in 150..=800 by 50 {
    move_to(tab, x, 730)
    wait(100ms)
    expect figure(tab, "threads") == 246
  }

  tab.pointer_up()
  expect stones(tab) == [(800, 730, 42)] and figure(tab, "threads") == 246
}

test "a stone that's let go on shading cuts what a new one would, and one Undo mends that" {
  tab = open_bare_soil()
  draw_two_roots(tab)
  drag_along_the_roots(tab, "Water")
  click_stones(tab, [(100, 730)])
  before = saved_sketch(tab)
  drag_through(tab, [(100, 730), (400, 730)])
  expect stones(tab) == [(400, 730, 42)] and figure(tab, "threads") == 190
  expect kept_count(tab) == 190 and saved_sketch(tab).knots == before.knots
  tab.click("Undo")
  expect saved_sketch(tab) == before
}

test "moving a stone off wet roots brings nothing back until they're watered again" {
  tab = open_bare_soil()
  draw_two_roots(tab)
  drag_along_the_roots(tab, "Water")
  click_stones(tab, [(400, 730)])
  expect figure(tab, "threads") == 190
  drag_through(tab, [(400, 730), (1000, 730)])
  expect stones(tab) == [(1000, 730, 42)] and figure(tab, "threads") == 190
  drag_along_the_roots(tab, "Water")
  expect figure(tab, "threads") == 246
}

test "while the keyboard has the tool down, the veins are saved, and Escape leaves them" {
  set_time_limit(240s)
  first = open_joined_trees()
  first.click("Fast forward")
  click_at(first, 1200, 800)
  knots = saved_sketch(first).knots
  for key in ["space", "right", "right", "right", "right", "right"] { first.press(key) }
  wait(75s)
  second = open_another_tab(setup: paused)
  expect is_grown(second) and saved_sketch(second).knots == knots
  expect shows_root(first, 1260, 800) and not shows_root(second, 1260, 800)
  first.press("escape")
  wait(200ms)
  expect is_grown(first) and not shows_root(first, 1260, 800)
}

test "giving up a long drag of the eraser brings back the root, and leaves the veins" {
  set_time_limit(240s)
  tab = open_joined_trees()
  drag_through(tab, [(1100, 700), (1300, 700)])
  knots = saved_sketch(tab).knots
  for label in ["Fast forward", "Erase"] { tab.click(label) }
  move_to(tab, 1100, 700)
  tab.pointer_down()
  move_to(tab, 1300, 700)
  wait(75s)
  expect not shows_root(tab, 1200, 700)
  tab.press("escape")
  tab.pointer_up()
  wait(200ms)
  expect is_grown(tab) and shows_root(tab, 1200, 700)

  // Redo saves the forest that shows now.
  for label in ["Undo", "Redo"] { tab.click(label) }
  expect saved_sketch(tab).knots == knots
}

// What holds the tool down. The tests use a mouse for the pen.
type Grip = key | mouse | finger | finger_then_pinch

// Each of these passes over the hourglass's two dots, of which one is wet.
fn put_tool_down(tab: BrowserTab, grip: Grip) {
  match grip {
    :key => {
      move_to(tab, 600, 600)
      for key in ["space", "down", "down"] { tab.press_in(css(".stage"), key) }
    }
    :mouse => {
      move_to(tab, 600, 600)
      tab.pointer_down()
      move_to(tab, 600, 660)
    }
    :finger | :finger_then_pinch => {
      tab.finger_down(css(".stage"), 300.0, 300.0)
      tab.finger_move(css(".stage"), 300.0, 330.0)
      wait(1s)
      if grip == :finger_then_pinch { tab.finger_down(css(".stage"), 500.0, 300.0, finger: 2) }
    }
  }
}

fn saves_only_growth(tab: BrowserTab) -> Bool { whole_save(tab).is_same_drawing_as(hourglass) }

test "whatever holds any tool down, growth is saved without the stroke, and giving up costs none" {
  set_time_limit(240s)
  (grip, chosen) = (each(Grip.all), each(Tool.root, :stone, :eraser, :water, :dry))
  tab = slowed(open_sketch(hourglass))
  tab.click(chosen.title)
  put_tool_down(tab, grip)
  for _ in 0..2 {
    shown = time_shown(tab)
    wait(15s)
    expect time_saved(tab) > shown and saves_only_growth(tab)
  }

  // Fingers are given up by a pen that takes over.
  shown = time_shown(tab)
  if grip is :key | :mouse { tab.press("escape") } else { tab.click("Move") }
  expect time_shown(tab) >= shown
  wait(15s)
  expect time_saved(tab) > shown and saves_only_growth(tab) and tab.is_disabled("Undo")
}
