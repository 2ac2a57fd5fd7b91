// Water and Dry, as they're used on the page. tools.tests has which points they reach.
import test_tabs { css }
import ./helpers {
  click_at, drag_along_the_roots, draw_two_roots, faded_roots, figure, kept_count, move_to,
  open_bare_soil, open_paused, saved_sketch, touch_screen, wet_points,
}

with test_tabs

test "a click of Water wets the points within 60, and one that finds none isn't a step" {
  tab = open_paused(faded_roots())
  tab.press("w")
  click_at(tab, 400, 730)
  expect wet_points(tab) == List.filled_by(22, i => (350 + 10 * (i % 11), 700 + 60 * (i / 11)))
  expect kept_count(tab) == 66
  tab.click("Undo")
  click_at(tab, 400, 820)
  expect wet_points(tab) == [(400, 760)] and kept_count(tab) == 6
  tab.click("Undo")
  click_at(tab, 400, 822)
  expect wet_points(tab).is_empty() and tab.is_enabled("Redo") and tab.is_disabled("Undo")
}

test "watering again and again piles nothing up, and is one step to undo" {
  tab = open_bare_soil()
  draw_two_roots(tab)
  drag_along_the_roots(tab, "Dry")
  for _ in 0..3 {
    drag_along_the_roots(tab, "Water")
    expect figure(tab, "threads") == 246 and kept_count(tab) == 246
  }

  tab.click("Undo")
  expect wet_points(tab).is_empty() and figure(tab, "threads") == 246
  tab.click("Undo")
  expect saved_sketch(tab).knots.size == 41
}

test "drying is one step to undo, and removes no thread" {
  tab = open_bare_soil()
  draw_two_roots(tab)
  drag_along_the_roots(tab, "Water")
  tab.press("d")
  click_at(tab, 400, 820)
  expect wet_points(tab).size == 81 and kept_count(tab) == 240 and figure(tab, "threads") == 246
  tab.click("Undo")
  expect kept_count(tab) == 246
}

test "watering uses the reach that a root was drawn with, and not the slider's" {
  tab = open_bare_soil()
  tab.type("Reach", "30")
  draw_two_roots(tab)
  tab.type("Reach", "120")
  drag_along_the_roots(tab, "Water")
  expect figure(tab, "threads") == 0 and wet_points(tab).size == 82
}

test "a stone cuts kept threads, and only watering again makes them up" {
  tab = open_bare_soil()
  draw_two_roots(tab)
  drag_along_the_roots(tab, "Water")
  tab.click("Stone")
  click_at(tab, 400, 730)
  expect figure(tab, "threads") == 190 and kept_count(tab) == 190 and wet_points(tab).size == 82

  // Opening the save would leave out any thread that crossed the stone.
  drag_along_the_roots(tab, "Water")
  expect 190 < figure(tab, "threads") < 246
  expect saved_sketch(tab).restore().web.threads.size == figure(tab, "threads")
  for label in ["Undo", "Erase"] { tab.click(label) }
  click_at(tab, 400, 730)
  expect saved_sketch(tab).stones.is_empty() and figure(tab, "threads") == 190
  drag_along_the_roots(tab, "Water")
  expect figure(tab, "threads") == 246
}

test "Escape takes back a use of Water or Dry that's under way" {
  tab = open_paused(faded_roots())
  tab.press("w")
  click_at(tab, 400, 730)
  before = (saved_sketch(tab), figure(tab, "threads"))
  tab.press(each("w", "d"))
  move_to(tab, 200, 730)
  tab.pointer_down()
  move_to(tab, 600, 730)
  tab.press("escape")
  tab.pointer_up()
  for label in ["Undo", "Redo"] { tab.click(label) }
  expect (saved_sketch(tab), figure(tab, "threads")) == before
}

test "a finger waters and the keyboard dries, all along their way" {
  tab = open_bare_soil(setup: touch_screen)
  draw_two_roots(tab)
  tab.tap("Water")
  tab.finger_down(css(".stage"), 100.0, 365.0)
  tab.finger_move(css(".stage"), 300.0, 365.0)
  tab.finger_up()
  expect kept_count(tab) == 246

  // Each press of an arrow is 24 units.
  move_to(tab, 200, 820)
  for key in ["d", "space", "right", "right", "space"] { tab.press_in(css(".stage"), key) }
  expect kept_count(tab) == 246 - 5 * 6
}
