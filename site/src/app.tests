import test_tabs { BrowserTab, becomes_true, css, wait }
import ./helpers {
  choose_scene, click_at, color_at, drag_through, figure, is_grown, join_the_pair, move_to,
  open_bare_soil, open_grove, plant_a_pair, shows_root, sugars,
}

with test_tabs

test "the first drawing in README.md goes from bare soil to veins" {
  set_time_limit(480s)
  tab = open_grove()
  choose_scene(tab, "Bare soil")
  depth = each(340, 440)
  for y in [depth, depth + 40] { drag_through(tab, [(400, y), (800, y)]) }
  expect figure(tab, "threads") == 246
  for x in [400, 800] { click_at(tab, x, 200) }
  expect tab.count(css(".tag.sun")) == 2
  shading = figure(tab, "threads")
  click_at(tab, 800, 200)
  expect becomes_true(10s, () => figure(tab, "on-its-way") > 0)
  tab.click("Fast forward")
  wait(1m)
  expect is_grown(tab) and figure(tab, "threads") * 2 < shading
}

test "a drag draws a root, and a second one nearby is webbed to it" {
  tab = open_bare_soil()
  drag_through(tab, [(400, 500), (700, 500)])
  expect shows_root(tab, 550, 500) and not shows_root(tab, 550, 540)
  expect figure(tab, "threads") == 0 and color_at(tab, "web", 550, 520).a == 0

  // Each of its 31 knots throws six threads.
  drag_through(tab, [(400, 540), (700, 540)])
  expect figure(tab, "threads") == 186 and color_at(tab, "web", 550, 520).a > 0
}

test "the slider sets how far the brush reaches" {
  tab = open_bare_soil()
  drag_through(tab, [(400, 500), (700, 500)])
  drag_through(tab, [(400, 600), (700, 600)])
  expect figure(tab, "threads") == 0
  tab.type("Reach", "100")
  drag_through(tab, [(400, 700), (700, 700)])
  expect figure(tab, "threads") == 31
}

test "a root breaks off while the pointer is in the sky, and ends when it's let go" {
  tab = open_bare_soil()
  drag_through(tab, [(400, 500), (400, 400), (500, 200), (700, 400), (700, 500)])
  move_to(tab, 900, 500)
  expect shows_root(tab, 400, 450) and shows_root(tab, 700, 450)
  expect not shows_root(tab, 550, 400) and not shows_root(tab, 800, 500)
}

test "a click in the sky plants a tree in the sun, and another click shades it" {
  tab = open_bare_soil()
  click_at(tab, 400, 200)
  wait(1s)
  expect tab.count(css(".tag.sun")) == 1 and shows_root(tab, 400, 306)
  expect color_at(tab, "life", 400, 270).a == 255 and color_at(tab, "life", 400, 50).a < 200
  click_at(tab, 430, 150)
  expect tab.count(css(".tag")) == 1 and tab.count(css(".tag.shade")) == 1
  expect color_at(tab, "life", 400, 50).a == 255
  tab.click(css(".tag"))
  expect tab.count(css(".tag.sun")) == 1
}

test "the Tree tool plants from the soil too, but not on top of another tree" {
  tab = open_bare_soil()
  tab.click("Tree")
  click_at(tab, 400, 600)
  click_at(tab, 500, 600)
  expect tab.count(css(".tag")) == 1 and not shows_root(tab, 400, 600)
  expect tab.is_visible("There's no room for a tree there. Try a little farther along.")
}

test "a drag that starts in the sky draws a root, and plants nothing" {
  tab = open_bare_soil()
  drag_through(tab, [(400, 280), (400, 320), (400, 500)])
  expect tab.count(css(".tag")) == 0 and shows_root(tab, 400, 400)
}

// The most solid gold that's painted on the web, halfway between the pair of trees.
fn cord_opacity(tab: BrowserTab) -> Int {
  colors = List.filled_by(20, i => color_at(tab, "web", 600, 420 + 2 * i))
  colors.filter(color => color.r > 230 and color.g > 180).map(color => color.a).max() else 0
}

test "a shaded tree goes hungry until roots join it to a sunny one, and then a cord grows" {
  set_time_limit(120s)
  tab = open_bare_soil()
  plant_a_pair(tab)
  tab.click("Fast forward")
  wait(4s)
  expect tab.count(css(".tag.hungry")) == 1 and figure(tab, "delivered") == 0
  join_the_pair(tab)
  expect cord_opacity(tab) < 200
  wait(10s)
  expect tab.count(css(".tag.hungry")) == 0 and sugars(tab)[0] > sugars(tab)[1]
  expect figure(tab, "cords") > 5 and cord_opacity(tab) >= 200
}

test "the tags and the figures account for every unit of sugar" {
  set_time_limit(120s)
  tab = open_bare_soil()
  plant_a_pair(tab)
  join_the_pair(tab)
  tab.click("Fast forward")
  wait(3s)
  tab.click("Pause")
  (on_its_way, delivered) = (figure(tab, "on-its-way"), figure(tab, "delivered"))
  expect on_its_way > 0 and delivered > on_its_way
  given = on_its_way + delivered
  expect tab.attribute(css(".tag.sun"), "data-tip") == "Gave {given}, received 0. Click for shade."
  expect tab.attribute(css(".tag.shade"), "data-tip")
    == "Gave 0, received {delivered}. Click for sun."
}

test "a quick swipe of the eraser cuts a web in two, and the sugar stops" {
  set_time_limit(120s)
  tab = open_bare_soil()
  plant_a_pair(tab)
  join_the_pair(tab)
  wait(6s)
  expect figure(tab, "on-its-way") > 0
  tab.click("Erase")
  for x in [570, 600, 630] { drag_through(tab, [(x, 330), (x, 600)]) }
  expect not shows_root(tab, 600, 420) and shows_root(tab, 700, 420)
  delivered = figure(tab, "delivered")
  wait(2s)
  expect figure(tab, "on-its-way") == 0 and figure(tab, "delivered") == delivered
}

test "the eraser fells a tree with its own roots, but doesn't rub those out from under it" {
  set_time_limit(120s)
  tab = open_bare_soil()
  plant_a_pair(tab)
  drag_through(tab, [(300, 480), (500, 480)])
  tab.click("Erase")
  click_at(tab, 400, 306)
  expect shows_root(tab, 400, 306)
  click_at(tab, 400, 200)
  expect tab.count(css(".tag")) == 1 and not shows_root(tab, 400, 306) and shows_root(tab, 400, 480)
  tab.click(css(".tag"))
  expect tab.count(css(".tag")) == 0 and figure(tab, "threads") == 0
}

test "the page opens on a living grove, and New swaps it for another scene" {
  set_time_limit(120s)
  tab = open_grove()
  expect tab.count(css(".tag")) == 6 and tab.count(css(".tag.hungry")) == 1
  expect figure(tab, "cords") > 50 and figure(tab, "on-its-way") > 5
  choose_scene(tab, "Two whorls")
  expect tab.count(css(".tag.sun")) == 2 and tab.count(css(".tag.shade")) == 2
  choose_scene(tab, "Bare soil")
  expect tab.count(css(".tag")) == 0 and figure(tab, "threads") == 0
}

test "a stroke and an erasure show while the pointer is still down" {
  tab = open_bare_soil()
  drag_through(tab, [(400, 500), (700, 500)])
  move_to(tab, 400, 540)
  tab.pointer_down()
  move_to(tab, 700, 540)
  wait(200ms)
  expect shows_root(tab, 550, 540) and color_at(tab, "web", 550, 520).a > 0
  tab.pointer_up()
  tab.click("Erase")
  move_to(tab, 550, 540)
  tab.pointer_down()
  wait(200ms)
  expect not shows_root(tab, 550, 540) and shows_root(tab, 550, 500)
}

// The brightest of the moving paint along the middle of a root that joins the pair of trees.
fn spark_opacity(tab: BrowserTab) -> Int {
  List.filled_by(40, i => color_at(tab, "life", 520 + 4 * i, 420).a).max() else 0
}

test "sparks run along the one root that carries sugar" {
  set_time_limit(120s)
  tab = open_bare_soil()
  plant_a_pair(tab)
  drag_through(tab, [(380, 420), (820, 420)])
  tab.hover("Pause")
  wait(200ms)
  expect spark_opacity(tab) == 0
  wait(7s)
  expect spark_opacity(tab) == 255
}

test "the page survives being used at random" {
  set_time_limit(120s)
  tab = open_bare_soil()
  plant_a_pair(tab)
  join_the_pair(tab)
  tab.run_random_steps(25)
}
