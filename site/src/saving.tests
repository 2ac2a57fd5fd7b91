import test_tabs { becomes_true, css, wait }
import ./helpers {
  click_at, drag_through, figure, join_the_pair, open_bare_soil, open_save, paused, plant_a_pair,
  saved_sketch, shows_root,
}

with test_tabs

test "a drawing is there after a reload, as its last Undo left it" {
  tab = open_bare_soil()
  for y in [500, 540, 800] { drag_through(tab, [(400, y), (700, y)]) }
  tab.click("Undo")
  tab.reload()
  wait(200ms)
  expect shows_root(tab, 450, 540)
    and not shows_root(tab, 450, 800)
    and figure(tab, "threads") == 186
}

test "cords that grew after the last edit are saved too" {
  set_time_limit(120s)
  tab = open_bare_soil()
  plant_a_pair(tab)
  join_the_pair(tab)
  expect figure(tab, "cords") == 0
  wait(11s)
  tab.reload()
  expect figure(tab, "cords") > 0 and tab.count(css(".tag.shade")) == 1
}

test "cords that grow after a reload are saved, though nothing has been edited since" {
  set_time_limit(120s)
  tab = open_bare_soil()
  plant_a_pair(tab)
  join_the_pair(tab)
  tab.reload()
  expect figure(tab, "cords") == 0
  wait(16s)
  tab.reload()
  expect figure(tab, "cords") > 0
}

test "a save that can't be read gives the grove" {
  set_time_limit(120s)
  tab = open_save(`{"stones": [[5, 5, 5]]}`)
  expect tab.count(css(".tag")) == 6
}

const unreadable = "The saved drawing couldn't be read. Your next edit will replace it."

test "an unreadable save gets a notice, and a first visit doesn't" {
  set_time_limit(120s)
  text = each(none, some("not a sketch"))
  tab = open_save(text)
  expect tab.count(css(".tag")) == 6 and tab.is_visible(unreadable) == (text is not none)
}

test "whatever is wrong with a save, the page says so for as long as the grove stands in for it" {
  set_time_limit(240s)
  (text, is_readable) = each(
    ("", false),
    ("[1]", false),
    (`{"stones": [[500, 500, 50`, false),
    (`{"stones": [[500, 500, 5]]}`, false),
    (`{"trees": [{"foot": 0, "light": "dusk", "sugar": 5}]}`, false),
    (`{"stones": [[500, 500, 50]]}`, true),
  )
  tab = open_save(text, setup: paused)
  tab.set_frame_rate(1)
  wait(12s)
  expect tab.count(css(".tag")) == (if is_readable { 0 } else { 6 })
  expect tab.is_visible(unreadable) != is_readable
  click_at(tab, 100, 500)
  expect becomes_true(2s, () => not tab.is_visible(unreadable))
  expect saved_sketch(tab).knots.has((100, 500, 85, none, none))
}

test "the grove that stands in for a missing or unreadable save isn't saved until it's edited" {
  set_time_limit(120s)
  text = each(none, some("not a sketch"))
  tab = open_save(text)
  tab.set_frame_rate(1)
  wait(16s)
  expect tab.stored(:local, "sketch") == text
}
