import test_tabs
import ./helpers { color_at, drag_through, figure, move_to, open_page, shows_root }

with test_tabs

test "a drag draws a root, and a second one nearby is webbed to it" {
  tab = open_page()
  drag_through(tab, [(400, 500), (700, 500)])
  expect shows_root(tab, 550, 500) and not shows_root(tab, 550, 540)
  expect figure(tab, "threads") == 0 and color_at(tab, "web", 550, 520).a == 0

  // Each of its 31 knots throws six threads.
  drag_through(tab, [(400, 540), (700, 540)])
  expect figure(tab, "threads") == 186 and color_at(tab, "web", 550, 520).a > 0
}

test "the slider sets how far the brush reaches" {
  tab = open_page()
  drag_through(tab, [(400, 500), (700, 500)])
  drag_through(tab, [(400, 600), (700, 600)])
  expect figure(tab, "threads") == 0
  tab.type("Reach", "100")
  drag_through(tab, [(400, 700), (700, 700)])
  expect figure(tab, "threads") == 31
}

test "a root breaks off while the pointer is in the sky, and ends when it's let go" {
  tab = open_page()
  drag_through(tab, [(400, 500), (400, 400), (500, 200), (700, 400), (700, 500)])
  move_to(tab, 900, 500)
  expect shows_root(tab, 400, 450) and shows_root(tab, 700, 450)
  expect not shows_root(tab, 550, 400) and not shows_root(tab, 800, 500)
}
