import test_tabs { css, open_blank_tab, wait }
import ./helpers {
  click_at, drag_through, figure, join_the_pair, move_to, open_page, plant_a_pair, shows_root,
  visit,
}

with test_tabs

test "a drawing is there after a reload, as its last Undo left it" {
  tab = open_page()
  for y in [500, 540, 800] { drag_through(tab, [(400, y), (700, y)]) }
  tab.click("Undo")
  tab.reload()
  wait(200ms)
  expect shows_root(tab, 450, 540)
    and not shows_root(tab, 450, 800)
    and figure(tab, "threads") == 186
}

test "cords that grew after the last edit are saved too" {
  set_time_limit(120s)
  tab = open_page()
  plant_a_pair(tab)
  join_the_pair(tab)
  expect figure(tab, "cords") == 0
  wait(11s)
  tab.reload()
  expect figure(tab, "cords") > 0 and tab.count(css(".tag.shade")) == 1
}

test "two tabs take turns with one drawing, and neither loses the other's work" {
  set_time_limit(120s)
  first = open_page()
  click_at(first, 400, 200)
  second = open_blank_tab()
  visit(second)
  drag_through(second, [(900, 700), (1100, 700)])
  expect shows_root(first, 1000, 700) and first.is_disabled("Undo")
  wait(11s)
  expect second.is_enabled("Undo")
    and shows_root(second, 1000, 700)
    and second.count(css(".tag")) == 1
}

test "a stroke that was left unfinished in one tab doesn't wipe out what's drawn in another" {
  set_time_limit(120s)
  first = open_page()
  second = open_blank_tab()
  visit(second)
  move_to(first, 600, 600)
  first.pointer_down()
  first.hide()
  drag_through(second, [(900, 700), (1100, 700)])
  first.show()
  first.pointer_up()
  wait(200ms)
  expect shows_root(second, 1000, 700) and second.is_enabled("Undo")
  expect shows_root(first, 1000, 700)
}

test "a save that can't be read gives the grove" {
  set_time_limit(120s)
  tab = open_blank_tab()
  tab.store(:local, "sketch", `{"stones": [[5, 5, 5]]}`)
  visit(tab)
  expect tab.count(css(".tag")) == 6
}
