import test_tabs { css, wait }
import ./helpers {
  click_at, drag_through, figure, move_to, open_first_screen, open_page, shows_root, choose_scene,
}

with test_tabs

test "Undo takes back one stroke at a time, and Redo brings it back with its threads" {
  tab = open_page()
  for y in [500, 540] { drag_through(tab, [(400, y), (550, y), (700, y)]) }
  tab.click("Undo")
  wait(200ms)
  expect shows_root(tab, 450, 500) and not shows_root(tab, 450, 540) and figure(tab, "threads") == 0
  tab.press("ctrl+shift+z")
  wait(200ms)
  expect shows_root(tab, 450, 540) and figure(tab, "threads") == 186 and tab.is_disabled("Redo")
}

test "Undo brings back a drawing that New replaced" {
  set_time_limit(120s)
  tab = open_first_screen()
  expect tab.is_disabled("Undo")
  choose_scene(tab, "Bare soil")
  tab.press("ctrl+z")
  expect tab.count(css(".tag")) == 6 and tab.is_disabled("Undo")
}

test "a click that changes nothing isn't a step, even while time passes" {
  tab = open_page()
  click_at(tab, 400, 200)
  tab.click(css(".tag"))
  tab.press("e")
  drag_through(tab, [(900, 700), (1000, 700)])
  tab.click("Undo")
  expect tab.count(css(".tag.sun")) == 1
}

test "Escape or Undo in the middle of a stroke takes back just that stroke, and ends it" {
  tab = open_page()
  drag_through(tab, [(400, 400), (700, 400)])
  move_to(tab, 400, 600)
  tab.pointer_down()
  move_to(tab, 600, 600)
  wait(200ms)
  expect shows_root(tab, 500, 600)
  tab.press(each("escape", "ctrl+z"))
  move_to(tab, 800, 600)
  tab.pointer_up()
  wait(200ms)
  expect not shows_root(tab, 500, 600)
    and not shows_root(tab, 700, 600)
    and shows_root(tab, 500, 400)
}

test "a stroke keeps its tool if another is chosen halfway through" {
  tab = open_page()
  move_to(tab, 400, 600)
  tab.pointer_down()
  tab.press("t")
  move_to(tab, 600, 600)
  tab.pointer_up()
  wait(200ms)
  expect shows_root(tab, 500, 600) and tab.count(css(".tag")) == 0
  expect tab.attribute("Tree", "aria-pressed") == "true"
}
