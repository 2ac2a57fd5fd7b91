// The mouse and fingers on the stage. overlay.tests has fingers on what lies over it.
import test_tabs { css, wait }
import ../helpers {
  click_at, marks, middle_of_tag, move_to, open_bare_soil, paused, shows_root, touch_screen,
}

with test_tabs

test "a pinch zooms, and leaves no mark from its first finger" {
  tab = open_bare_soil(setup: touch_screen)
  click_at(tab, 900, 200)
  tab.finger_down(css(".stage"), 200.0, 300.0)
  tab.finger_down(css(".stage"), 300.0, 300.0, finger: 2)
  tab.finger_move(css(".stage"), 400.0, 300.0, finger: 2)
  tab.finger_up(finger: 2)
  tab.finger_up()
  wait(200ms)
  expect middle_of_tag(tab) == 700.0
    and not shows_root(tab, 400, 600)
    and not shows_root(tab, 600, 600)
  tab.click("Undo")
  expect tab.count(css(".tag")) == 0
}

test "an interrupted touch keeps its stroke, but doesn't place its stone" {
  tab = open_bare_soil(setup: touch_screen)
  for tool in ["Root", "Stone"] {
    tab.click(tool)
    tab.finger_down(css(".stage"), 200.0, 300.0)
    tab.finger_move(css(".stage"), 300.0, 300.0)
    tab.cancel_touch()
  }

  wait(200ms)
  expect shows_root(tab, 450, 600)
  tab.click("Undo")
  wait(200ms)
  expect not shows_root(tab, 450, 600)
}

test "the right button draws nothing" {
  tab = open_bare_soil()
  move_to(tab, 400, 200)
  tab.right_click(css(".stage"))
  expect tab.count(css(".tag")) == 0
}

test "a finger's stroke is kept if a second finger comes later, and the two then pinch" {
  tab = open_bare_soil(setup: touch_screen)
  click_at(tab, 900, 200)
  tab.finger_down(css(".stage"), 150.0, 300.0)
  tab.finger_move(css(".stage"), 200.0, 300.0)
  wait(1s)
  tab.finger_down(css(".stage"), 300.0, 300.0, finger: 2)
  tab.finger_move(css(".stage"), 400.0, 300.0, finger: 2)
  for finger in each([1, 2], [2, 1]) { tab.finger_up(finger: finger) }
  expect middle_of_tag(tab) == 700.0 and marks(tab) == List.filled_by(11, i => (300 + 10 * i, 600))
  tab.click("Undo")
  expect marks(tab).is_empty() and tab.count(css(".tag")) == 1
}

test "a finger's drag is taken back if a second finger comes a tenth of a second later" {
  tab = open_bare_soil(setup: paused)
  tab.finger_down(css(".stage"), 150.0, 300.0)
  tab.finger_move(css(".stage"), 200.0, 300.0)
  wait(100ms)
  expect shows_root(tab, 350, 600)
  tab.finger_down(css(".stage"), 300.0, 300.0, finger: 2)
  for finger in each([1, 2], [2, 1]) { tab.finger_up(finger: finger) }
  wait(200ms)
  expect marks(tab).is_empty() and not shows_root(tab, 350, 600) and tab.is_disabled("Undo")
}
