import test_tabs { css, wait }
import ./helpers { click_at, color_at, drag_through, figure, move_to, open_page, shows_root }

with test_tabs

test "a drag draws a root, and a second one nearby is webbed to it" {
  tab = open_page()
  drag_through(tab, [(400, 500), (700, 500)])
  expect shows_root(tab, 550, 500) and not shows_root(tab, 550, 540)
  expect figure(tab, "threads") == 0 and color_at(tab, "web", 550, 520).a == 0

  // Each of its 31 knots throws six threads.
  drag_through(tab, [(400, 540), (700, 540)])
  expect figure(tab, "threads") == 186 and color_at(tab, "web", 550, 520).a > 0
}

test "the slider sets how far the brush reaches" {
  tab = open_page()
  drag_through(tab, [(400, 500), (700, 500)])
  drag_through(tab, [(400, 600), (700, 600)])
  expect figure(tab, "threads") == 0
  tab.type("Reach", "100")
  drag_through(tab, [(400, 700), (700, 700)])
  expect figure(tab, "threads") == 31
}

test "a root breaks off while the pointer is in the sky, and ends when it's let go" {
  tab = open_page()
  drag_through(tab, [(400, 500), (400, 400), (500, 200), (700, 400), (700, 500)])
  move_to(tab, 900, 500)
  expect shows_root(tab, 400, 450) and shows_root(tab, 700, 450)
  expect not shows_root(tab, 550, 400) and not shows_root(tab, 800, 500)
}

test "a click in the sky plants a tree in the sun, and another click shades it" {
  tab = open_page()
  click_at(tab, 400, 200)
  wait(1s)
  expect tab.count(css(".tag.sun")) == 1 and shows_root(tab, 400, 306)
  expect color_at(tab, "life", 400, 270).a == 255 and color_at(tab, "life", 400, 50).a < 200
  click_at(tab, 430, 150)
  expect tab.count(css(".tag")) == 1 and tab.count(css(".tag.shade")) == 1
  expect color_at(tab, "life", 400, 50).a == 255
  tab.click(css(".tag"))
  expect tab.count(css(".tag.sun")) == 1
}

test "the Tree tool plants from the soil too, but not on top of another tree" {
  tab = open_page()
  tab.click("Tree")
  click_at(tab, 400, 600)
  click_at(tab, 500, 600)
  expect tab.count(css(".tag")) == 1 and not shows_root(tab, 400, 600)
  expect tab.is_visible("There's no room for a tree there. Try a little farther along.")
}

test "a drag that starts in the sky draws a root, and plants nothing" {
  tab = open_page()
  drag_through(tab, [(400, 280), (400, 320), (400, 500)])
  expect tab.count(css(".tag")) == 0 and shows_root(tab, 400, 400)
}
