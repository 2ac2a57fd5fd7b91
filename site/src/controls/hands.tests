// A hand that rests on the picture while a pen is used. The tests use a mouse for the pen.
import test_tabs { css, wait }
import ../helpers {
  Setup, click_at, drag_through, marks, middle_of_tag, open_bare_soil, open_grove, open_paused,
  paused, saved_sketch, shows_root, touch_screen, whole_save,
}
import ../sketch { SavedTree, Sketch }
import ../spots { Spot, lay_out_spots, middles, phone, place_of, touch, two_trees, window }
import ../tools { Tool }

with test_tabs

test "a palm that lands before the pen leaves no mark, and doesn't move the view" {
  tab = open_bare_soil(setup: touch_screen)
  tab.finger_down(css(".stage"), 600.0, 400.0)
  wait(1s)
  drag_through(tab, [(400, 600), (200, 600)])
  tab.finger_move(css(".stage"), 500.0, 350.0)
  tab.finger_up()
  wait(200ms)
  expect marks(tab) == List.filled_by(21, i => (400 - 10 * i, 600)) and shows_root(tab, 350, 600)
  tab.click("Undo")
  expect marks(tab).is_empty() and tab.is_disabled("Undo")
}

// How a hand meets the screen. If it spreads, a second part lands a second after the first.
type Hand = away | one_part | two_parts | spreads | spreads_and_rocks | lands_late

test "with any tool, a pen does the same however a hand rests beside it" {
  set_time_limit(480s)
  tool = each(Tool.all)
  var results = List<(Sketch, F64, Sketch, Bool)>()
  for hand in Hand.all {
    tab = open_paused(Sketch {
      knots: [(800, 300, 60, none, 800), (1000, 500, 60, none, none), (600, 500, 60, none, none)],
      trees: [SavedTree { foot: 0, light: :shade, sugar: 30 }],
    })

    for label in ["Zoom in", tool.title] { tab.click(label) }
    if hand is not (:away | :lands_late) {
      tab.finger_down(css(".stage"), 600.0, 350.0)
      tab.finger_move(css(".stage"), 600.0, 200.0)
    }

    if hand is :spreads | :spreads_and_rocks { wait(1s) }
    if hand is :two_parts | :spreads | :spreads_and_rocks {
      tab.finger_down(css(".stage"), 650.0, 300.0, finger: 2)
    }

    if hand == :spreads_and_rocks { tab.finger_up(finger: 2) }
    tab.point_at(css(".stage"), 200.0, 350.0)
    tab.pointer_down()
    if hand == :lands_late { tab.finger_down(css(".stage"), 600.0, 350.0) }
    if hand != :away { tab.finger_move(css(".stage"), 550.0, 300.0) }
    tab.point_at(css(".stage"), 190.0, 200.0)
    tab.pointer_up()
    if hand != :away {
      tab.finger_move(css(".stage"), 500.0, 250.0)
      tab.finger_up()
    }

    if hand is :two_parts | :spreads { tab.finger_up(finger: 2) }
    (drawn, view) = (saved_sketch(tab), tab.bounding_box(css(".tag.shade")).x)
    tab.press("ctrl+z")
    results.push((drawn, view, saved_sketch(tab), tab.is_enabled("Undo")))
    tab.close()
    expect (hand, results[results.size - 1]) == (hand, results[0])
  }
}

test "a pen takes over from a palm when it presses a button too" {
  tab = open_bare_soil(setup: touch_screen)
  click_at(tab, 400, 200)
  tab.finger_down(css(".stage"), 600.0, 400.0)
  wait(1s)
  tab.click(each(css(".tag"), "Undo"))
  tab.finger_up()
  expect marks(tab).is_empty() and tab.count(css(".tag.sun")) == 0
}

test "a finger that brushes a tag while the pen erases fells nothing, and the stroke goes on" {
  set_time_limit(240s)
  var results = List<Sketch>()
  for lands_at in [none, some(300), some(200)] {
    tab = open_grove(setup: Setup { ..phone, width: 1280 })
    tab.tap("Erase")
    tag = middles(tab, ".tag")[2]
    if lands_at == 200 { touch(tab, 1, tag) }
    for x in 200..=600 by 50 {
      tab.point_at(css(window), F64(x), 650.0)
      if x == 200 { tab.pointer_down() }
      if x == 300 and lands_at == 300 { touch(tab, 1, tag) }
      if x == 300 and lands_at is not none { tab.finger_up() }
    }

    tab.pointer_up()
    results.push(whole_save(tab))
    expect tab.count(css(".tag")) == 6 and results.last() == results[0]
    tab.click("Undo")
    expect tab.is_disabled("Undo") and whole_save(tab).knots.size > results[0].knots.size
    tab.close()
  }
}

// Where the pen is down. On a tag it does nothing, since it slides off before it lifts.
type Nib = stage | tag | bar

test "wherever the pen is down, a hand anywhere on the picture changes neither drawing nor view" {
  set_time_limit(240s)
  (nib, lands_first, lifts_first) = (each(Nib.all), each(true, false), each(true, false))
  tab = open_paused(two_trees)
  for spot in [Spot.soil, :tag, :zoom_button] {
    lay_out_spots(tab)
    (hand, view) = (place_of(tab, spot), middles(tab, ".tag"))
    (x, y) = match nib {
      :stage => place_of(tab, :more_soil)
      :tag => place_of(tab, :other_tag)
      :bar => middles(tab, "h1")[0]
    }

    if lands_first { touch(tab, 1, hand) }
    tab.point_at(css(window), x, y)
    tab.pointer_down()
    if not lands_first { touch(tab, 1, hand) }
    if lifts_first { tab.finger_up() }
    tab.point_at(css(window), x + 100.0, y)
    tab.pointer_up()
    if not lifts_first { tab.finger_up() }

    // The pen's own stroke is 206 units long.
    expect whole_save(tab).knots.size == 2 + (if nib == :stage { 21 } else { 0 })
    if nib == :stage { tab.click("Undo") }
    expect tab.is_disabled("Undo") and middles(tab, ".tag") == view
  }
}

// What else has happened when a finger touches a tag, or the soil.
type Company = alone | pen_has_lifted | finger_on_soil | finger_on_tag | hand_left_by_pen

test "a touch works a tag or a tool just if nothing else is on the picture" {
  set_time_limit(240s)
  (company, spot) = (each(Company.all), each(Spot.tag, Spot.soil))
  tab = open_paused(two_trees)
  if company is :finger_on_soil | :hand_left_by_pen { touch(tab, 2, place_of(tab, :more_soil)) }
  if company == :finger_on_tag { touch(tab, 2, place_of(tab, :other_tag)) }
  if company is :pen_has_lifted | :hand_left_by_pen { tab.click("Root") }
  touch(tab, 1, place_of(tab, spot))
  tab.finger_up()
  is_alone = company is :alone | :pen_has_lifted
  if not is_alone { tab.finger_up(finger: 2) }
  expect tab.is_enabled("Undo") == is_alone

  // Whatever came before, the mouse, the keyboard and a lone finger each work the tag.
  tab.press("ctrl+z")
  tab.press_in(css(".tag.sun"), "enter")
  expect tab.count(css(".tag.sun")) == 0
  tab.click("The fir in the shade, with 30 sugar. Click for sun.")
  tab.tap(css(".tag.shade"))
  expect tab.count(css(".tag.sun")) == 2
}

test "beside a hand that's still resting after the pen has lifted, a new finger only pans" {
  tab = open_bare_soil(setup: paused)
  click_at(tab, 900, 200)
  tab.click("Zoom in")
  before = middle_of_tag(tab)
  tab.finger_down(css(".stage"), 600.0, 300.0)
  tab.point_at(css(".stage"), 100.0, 350.0)
  tab.pointer_down()
  tab.pointer_up()
  dot = marks(tab)
  tab.finger_down(css(".stage"), 200.0, 300.0, finger: 2)
  tab.finger_move(css(".stage"), 300.0, 300.0, finger: 2)
  for finger in [2, 1] { tab.finger_up(finger: finger) }
  expect middle_of_tag(tab) == before + 100.0

  // Each unit is one pixel, and the pen came down 300 to the left of the middle.
  expect dot.map(((x, _)) => x) == [500] and marks(tab) == dot
}
