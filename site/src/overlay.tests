// Fingers that land on what lies over the stage. Positions are pixels from the window's corner.
import test_tabs { BrowserTab, css, wait }
import ./helpers { Setup, click_at, open_bare_soil, open_grove, open_paused, paused, whole_save }
import ./sketch { SavedTree, Sketch }

with test_tabs

const window = ".app"

const phone = Setup { width: 390, height: 800, is_paused: true, has_touch_screen: true }

fn touch(tab: BrowserTab, finger: Int, at: (F64, F64)) {
  tab.finger_down(css(window), at.0, at.1, finger: finger)
}

fn slide(tab: BrowserTab, finger: Int, to: (F64, F64)) {
  tab.finger_move(css(window), to.0, to.1, finger: finger)
}

fn middles(tab: BrowserTab, selector: Str) -> List<(F64, F64)> {
  tab.bounding_boxes(css(selector)).map(box => (box.x + box.width / 2.0, box.y + box.height / 2.0))
}

test "two fingers pan and erase nothing, though one is on a tag" {
  set_time_limit(120s)
  tab = open_grove(setup: phone)
  tab.tap("Erase")
  before = middles(tab, ".tag")
  touch(tab, 1, (87.0, 239.0))
  touch(tab, 2, (97.0, 339.0))

  // A test moves one finger at a time, so they take turns in small steps.
  for x in 10..=180 by 10 {
    slide(tab, 1, (87.0 + F64(x), 239.0))
    slide(tab, 2, (97.0 + F64(x), 339.0))
  }

  for finger in [1, 2] { tab.finger_up(finger: finger) }
  after = middles(tab, ".tag")
  expect after.size == 6 and tab.is_disabled("Undo")
  for i, (x, _) in after { expect (x - before[i].0 - 180.0).abs() < 2.0 }
}

test "a pinch on two tags zooms the picture and presses neither, and a tap then works one" {
  set_time_limit(120s)
  tab = open_grove(setup: phone)
  tab.tap("Root")
  (before, dock) = (middles(tab, ".tag"), tab.bounding_box(css(".dock")))
  (fir, birch) = (before[4], before[5])
  touch(tab, 1, fir)
  touch(tab, 2, birch)
  slide(tab, 1, (fir.0 - 20.0, fir.1))
  slide(tab, 2, (birch.0 + 20.0, birch.1))
  for finger in [1, 2] { tab.finger_up(finger: finger) }
  after = middles(tab, ".tag")
  expect (after[5].0 - after[4].0 - (birch.0 - fir.0 + 40.0)).abs() < 2.0
  expect tab.bounding_box(css(".dock")) == dock and tab.is_disabled("Undo")
  tab.tap("The fir in the shade, with 41 sugar. Click for sun.")
  expect tab.count(css(".tag.sun")) == 4
  tab.tap("Undo")
  expect tab.count(css(".tag.sun")) == 3 and tab.is_disabled("Undo")
}

const two_trees = Sketch {
  knots: [(600, 300, 60, none, 600), (1000, 300, 60, none, 1000)],
  trees: [
    SavedTree { foot: 0, light: :sun, sugar: 30 },
    SavedTree { foot: 1, light: :shade, sugar: 30 },
  ],
}

// Everything that a finger can land on in the picture. The first two are to the left of the rest.
type Spot = soil | tag | more_soil | other_tag | zoom_button | disabled_button | notice

// Shows the whole picture, which disables "Zoom out", and gets a notice that a tree has no room.
fn lay_out_spots(tab: BrowserTab) {
  if tab.is_enabled("Zoom out") { tab.click("Show all") }
  tab.press("t")
  click_at(tab, 720, 600)
  tab.press("r")
}

fn place_of(tab: BrowserTab, spot: Spot) -> (F64, F64) {
  match spot {
    :soil => (250.0, 350.0)
    :more_soil => (450.0, 300.0)
    :tag => middles(tab, ".tag.sun")[0]
    :other_tag => middles(tab, ".tag.shade")[0]
    :zoom_button => middles(tab, `[aria-label="Zoom in"]`)[0]
    :disabled_button => middles(tab, `[aria-label="Zoom out"]`)[0]
    :notice => middles(tab, ".toasts > :last-child")[0]
  }
}

fn gap_between_tags(tab: BrowserTab) -> F64 { place_of(tab, :other_tag).0 - place_of(tab, :tag).0 }

test "wherever two fingers land, in either order and however far apart in time, they only pinch" {
  set_time_limit(240s)
  (left, right) = (each(Spot.all[..2]), each(Spot.all[2..]))
  tab = open_paused(two_trees)
  for order in [[1, 2], [2, 1]] {
    for delay in [0s, 1s] {
      lay_out_spots(tab)
      (a, b, gap) = (place_of(tab, left), place_of(tab, right), gap_between_tags(tab))
      for finger in order {
        touch(tab, finger, if finger == 1 { a } else { b })
        wait(delay)
      }

      slide(tab, 1, (a.0 + 0.2 * (a.0 - b.0), a.1 + 0.2 * (a.1 - b.1)))
      for finger in order { tab.finger_up(finger: finger) }
      expect (gap_between_tags(tab) - 1.2 * gap).abs() < 2.0 and whole_save(tab) == two_trees
    }
  }
}

// A test's wheel can't hold Ctrl, so this pans. A zoom takes the same handler.
test "wherever the wheel turns, it moves the picture" {
  set_time_limit(120s)
  tab = open_paused(two_trees)
  for target in [".stage", ".tag.sun", `[aria-label="Zoom in"]`, ".toasts > :last-child"] {
    lay_out_spots(tab)
    tab.click("Zoom in")
    (x, _) = place_of(tab, :tag)
    tab.scroll_by(css(target), 50.0, 0.0)
    expect (x - place_of(tab, :tag).0).round() == 50.0
  }
}

test "a drag from a tag pans with the Move tool, does nothing with another, and presses nothing" {
  (tool, shift) = each(("Move", 100.0), ("Root", 0.0), ("Erase", 0.0))
  tab = open_paused(two_trees)
  for label in ["Zoom in", tool] { tab.click(label) }
  (x, y) = place_of(tab, :tag)
  touch(tab, 1, (x, y))
  slide(tab, 1, (x + 100.0, y + 100.0))
  tab.finger_up()
  expect (place_of(tab, :tag).0 - x - shift).abs() < 1.0 and whole_save(tab) == two_trees
}

// The tests use a mouse for the pen.
test "a finger that brushes a tag while the pen erases fells nothing, and the stroke goes on" {
  set_time_limit(240s)
  var results = List<Sketch>()
  for lands_at in [none, some(300), some(200)] {
    tab = open_grove(setup: Setup { ..phone, width: 1280 })
    tab.tap("Erase")
    tag = middles(tab, ".tag")[2]
    if lands_at == 200 { touch(tab, 1, tag) }
    for x in 200..=600 by 50 {
      tab.point_at(css(window), F64(x), 650.0)
      if x == 200 { tab.pointer_down() }
      if x == 300 and lands_at == 300 { touch(tab, 1, tag) }
      if x == 300 and lands_at is not none { tab.finger_up() }
    }

    tab.pointer_up()
    results.push(whole_save(tab))
    expect tab.count(css(".tag")) == 6 and results.last() == results[0]
    tab.click("Undo")
    expect tab.is_disabled("Undo") and whole_save(tab).knots.size > results[0].knots.size
    tab.close()
  }
}

// Where the pen is down. On a tag it does nothing, since it slides off before it lifts.
type Nib = stage | tag | bar

test "wherever the pen is down, a hand anywhere on the picture changes neither drawing nor view" {
  set_time_limit(240s)
  (nib, lands_first, lifts_first) = (each(Nib.all), each(true, false), each(true, false))
  tab = open_paused(two_trees)
  for spot in [Spot.soil, :tag, :zoom_button] {
    lay_out_spots(tab)
    (hand, view) = (place_of(tab, spot), middles(tab, ".tag"))
    (x, y) = match nib {
      :stage => place_of(tab, :more_soil)
      :tag => place_of(tab, :other_tag)
      :bar => middles(tab, "h1")[0]
    }

    if lands_first { touch(tab, 1, hand) }
    tab.point_at(css(window), x, y)
    tab.pointer_down()
    if not lands_first { touch(tab, 1, hand) }
    if lifts_first { tab.finger_up() }
    tab.point_at(css(window), x + 100.0, y)
    tab.pointer_up()
    if not lifts_first { tab.finger_up() }

    // The pen's own stroke is 206 units long.
    expect whole_save(tab).knots.size == 2 + (if nib == :stage { 21 } else { 0 })
    if nib == :stage { tab.click("Undo") }
    expect tab.is_disabled("Undo") and middles(tab, ".tag") == view
  }
}

// What else has happened when a finger touches a tag, or the soil.
type Company = alone | pen_has_lifted | finger_on_soil | finger_on_tag | hand_left_by_pen

test "a touch works a tag or a tool just if nothing else is on the picture" {
  set_time_limit(240s)
  (company, spot) = (each(Company.all), each(Spot.tag, Spot.soil))
  tab = open_paused(two_trees)
  if company is :finger_on_soil | :hand_left_by_pen { touch(tab, 2, place_of(tab, :more_soil)) }
  if company == :finger_on_tag { touch(tab, 2, place_of(tab, :other_tag)) }
  if company is :pen_has_lifted | :hand_left_by_pen { tab.click("Root") }
  touch(tab, 1, place_of(tab, spot))
  tab.finger_up()
  is_alone = company is :alone | :pen_has_lifted
  if not is_alone { tab.finger_up(finger: 2) }
  expect tab.is_enabled("Undo") == is_alone

  // Whatever came before, the mouse, the keyboard and a lone finger each work the tag.
  tab.press("ctrl+z")
  tab.press_in(css(".tag.sun"), "enter")
  expect tab.count(css(".tag.sun")) == 0
  tab.click("The fir in the shade, with 30 sugar. Click for sun.")
  tab.tap(css(".tag.shade"))
  expect tab.count(css(".tag.sun")) == 2
}

test "a tap that plants a tree doesn't also work the tag that appears under it" {
  tab = open_bare_soil(setup: paused)
  tab.finger_down(css(".stage"), 400.0, 130.0)
  tab.finger_up()
  expect tab.count(css(".tag.sun")) == 1
  tab.click("Undo")
  expect tab.count(css(".tag")) == 0
}
