// Making and moving stones on the page. tools.tests has just where a stone lands.
import test_tabs { css, wait }
import ./helpers {
  click_at, click_stones, color_at, drag_along_the_roots, drag_through, draw_two_roots, figure,
  kept_count, move_to, open_bare_soil, open_paused, paused, saved_sketch, shows_root, stones,
  touch_screen,
}
import ./rules/ground { Across, Down, Radius }
import ./sketch { Sketch }

with test_tabs

test "a stone cuts the threads under it, and leaves the roots" {
  tab = open_bare_soil()
  for y in [500, 560] { drag_through(tab, [(400, y), (700, y)]) }
  before = figure(tab, "threads")
  tab.click("Stone")
  click_at(tab, 550, 530)
  expect color_at(tab, "web", 550, 530).a == 255 and color_at(tab, "web", 550, 580).a == 0
  expect before - 90 < figure(tab, "threads") < before - 40
  tab.click("Erase")
  click_at(tab, 550, 530)
  expect color_at(tab, "web", 550, 530).a == 0
  expect shows_root(tab, 550, 500) and shows_root(tab, 550, 560)
}

test "a drag sizes a stone, and lines on either side of it aren't joined" {
  tab = open_bare_soil()
  tab.click("Stone")
  drag_through(tab, [(550, 600), (550, 630)])
  expect color_at(tab, "web", 570, 600).a == 255 and color_at(tab, "web", 584, 600).a == 0
  tab.click("Root")
  for x in [516, 584] { drag_through(tab, [(x, 590), (x, 610)]) }
  expect figure(tab, "threads") == 0
  for x in [516, 584] { drag_through(tab, [(x, 790), (x, 810)]) }
  expect figure(tab, "threads") > 0
}

test "a press on a stone's edge takes hold of it, and one just outside makes a new stone" {
  tab = open_bare_soil()
  click_stones(tab, [(1000, 600)])
  drag_through(tab, [(1042, 600), (1052, 600)])
  expect stones(tab) == [(1010, 600, 42)]
  tab.click("Undo")
  drag_through(tab, [(1044, 600), (1104, 600)])
  expect stones(tab) == [(1000, 600, 42), (1044, 600, 60)]
}

test "the stone on top is the one that moves, even off another in the very same place" {
  tab = open_bare_soil()
  click_stones(tab, [(1000, 600), (1060, 600)])
  drag_through(tab, [(1030, 600), (1030, 800)])
  expect stones(tab) == [(1000, 600, 42), (1060, 800, 42)]
  drag_through(tab, [(1060, 800), (1000, 600)])
  drag_through(tab, [(1000, 600), (1300, 600)])
  expect stones(tab) == [(1000, 600, 42), (1300, 600, 42)]
}

test "a stone that stays put isn't an edit, and doesn't go on top" {
  tab = open_bare_soil()
  click_stones(tab, [(1000, 600), (1300, 600), (1300, 800)])
  tab.click("Undo")
  for (way, escapes) in [
    ([(1000, 600), (1000, 600)], false),
    ([(1100, 700), (1000, 600)], false),
    ([(1000, 400), (1000, 200)], false),
    ([(1050, 650), (1100, 700)], true),
  ] {
    move_to(tab, 1000, 600)
    tab.pointer_down()
    for (x, y) in way { move_to(tab, x, y) }
    if escapes { tab.press("escape") }
    tab.pointer_up()
    expect stones(tab) == [(1000, 600, 42), (1300, 600, 42)]
    expect tab.count(css(".tag")) == 0 and tab.is_enabled("Redo")
  }
}

test "a stone that's dragged across shading cuts none of it" {
  tab = open_bare_soil()
  draw_two_roots(tab)
  click_stones(tab, [(100, 730)])
  tab.pointer_down()
  for x in 150..=800 by 50 {
    move_to(tab, x, 730)
    wait(100ms)
    expect figure(tab, "threads") == 246
  }

  tab.pointer_up()
  expect stones(tab) == [(800, 730, 42)] and figure(tab, "threads") == 246
}

test "a stone that's let go on shading cuts what a new one would, and one Undo mends that" {
  tab = open_bare_soil()
  draw_two_roots(tab)
  drag_along_the_roots(tab, "Water")
  click_stones(tab, [(100, 730)])
  before = saved_sketch(tab)
  drag_through(tab, [(100, 730), (400, 730)])
  expect stones(tab) == [(400, 730, 42)] and figure(tab, "threads") == 190
  expect kept_count(tab) == 190 and saved_sketch(tab).knots == before.knots
  tab.click("Undo")
  expect saved_sketch(tab) == before
}

test "moving a stone off wet roots brings nothing back until they're watered again" {
  tab = open_bare_soil()
  draw_two_roots(tab)
  drag_along_the_roots(tab, "Water")
  click_stones(tab, [(400, 730)])
  expect figure(tab, "threads") == 190
  drag_through(tab, [(400, 730), (1000, 730)])
  expect stones(tab) == [(1000, 730, 42)] and figure(tab, "threads") == 190
  drag_along_the_roots(tab, "Water")
  expect figure(tab, "threads") == 246
}

test "the keyboard moves one of 150 stones, and the soil is only full for a new one" {
  crowd: List<(Across, Down, Radius)> =
    List.filled_by(149, i => (50 + 30 * (i % 50), 800 + 30 * (i / 50), 20))
  tab = open_paused(Sketch { stones: [(800, 600, 42)] + crowd })
  full = "The soil can't hold any more of that. Erase something to make room."
  move_to(tab, 800, 600)
  for key in ["s", "space", "right", "right", "right", "right", "right", "space"] {
    tab.press_in(css(".stage"), key)
  }

  // Each press of an arrow is 24 units.
  expect saved_sketch(tab).stones == crowd + [(920, 600, 42)] and not tab.is_visible(full)
  click_at(tab, 400, 500)
  expect stones(tab).size == 150 and tab.is_visible(full)
}

type Ending = lifted | canceled | pinched | taken_over_by_a_pen

test "a finger moves a stone, but only if it's lifted" {
  set_time_limit(120s)
  ending = each(Ending.all)
  tab = open_bare_soil(setup: touch_screen)
  click_stones(tab, [(400, 600), (1200, 600)])
  tab.finger_down(css(".stage"), 205.0, 300.0)
  tab.finger_move(css(".stage"), 305.0, 350.0)
  wait(1s)
  match ending {
    :lifted | :canceled => {}
    :pinched => {
      tab.finger_down(css(".stage"), 400.0, 300.0, finger: 2)
      tab.finger_up(finger: 2)
    }
    :taken_over_by_a_pen => drag_through(tab, [(1200, 600), (1200, 800)])
  }

  if ending == :canceled { tab.cancel_touch() } else { tab.finger_up() }
  expect stones(tab) == match ending {
    :lifted => [(1200, 600, 42), (600, 700, 42)]
    :canceled | :pinched => [(400, 600, 42), (1200, 600, 42)]
    :taken_over_by_a_pen => [(400, 600, 42), (1200, 800, 42)]
  }
}

test "a new stone is centered on the press, and is as large as the drag, within its limits" {
  tab = open_bare_soil(setup: paused)
  tab.click("Stone")
  for (from, to) in [(200, 216), (500, 518), (900, 1200)] {
    drag_through(tab, [(from, 600), (to, 600)])
  }

  expect stones(tab) == [(200, 600, 42), (500, 600, 20), (900, 600, 110)]
}
