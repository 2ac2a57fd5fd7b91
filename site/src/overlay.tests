// Fingers that land on what lies over the stage. Positions are pixels from the window's corner.
import test_tabs { BrowserTab, css, wait }
import ./helpers { open_bare_soil, open_grove, open_paused, paused, whole_save }
import ./spots { Spot, lay_out_spots, middles, phone, place_of, slide, touch, two_trees }

with test_tabs

test "two fingers pan and erase nothing, though one is on a tag" {
  set_time_limit(120s)
  tab = open_grove(setup: phone)
  tab.tap("Erase")
  before = middles(tab, ".tag")
  touch(tab, 1, (87.0, 239.0))
  touch(tab, 2, (97.0, 339.0))

  // A test moves one finger at a time, so they take turns in small steps.
  for x in 10..=180 by 10 {
    slide(tab, 1, (87.0 + F64(x), 239.0))
    slide(tab, 2, (97.0 + F64(x), 339.0))
  }

  for finger in [1, 2] { tab.finger_up(finger: finger) }
  after = middles(tab, ".tag")
  expect after.size == 6 and tab.is_disabled("Undo")
  for i, (x, _) in after { expect (x - before[i].0 - 180.0).abs() < 2.0 }
}

test "a pinch on two tags zooms the picture and presses neither, and a tap then works one" {
  set_time_limit(120s)
  tab = open_grove(setup: phone)
  tab.tap("Root")
  (before, dock) = (middles(tab, ".tag"), tab.bounding_box(css(".dock")))
  (fir, birch) = (before[4], before[5])
  touch(tab, 1, fir)
  touch(tab, 2, birch)
  slide(tab, 1, (fir.0 - 20.0, fir.1))
  slide(tab, 2, (birch.0 + 20.0, birch.1))
  for finger in [1, 2] { tab.finger_up(finger: finger) }
  after = middles(tab, ".tag")
  expect (after[5].0 - after[4].0 - (birch.0 - fir.0 + 40.0)).abs() < 2.0
  expect tab.bounding_box(css(".dock")) == dock and tab.is_disabled("Undo")
  tab.tap("The fir in the shade, with 41 sugar. Click for sun.")
  expect tab.count(css(".tag.sun")) == 4
  tab.tap("Undo")
  expect tab.count(css(".tag.sun")) == 3 and tab.is_disabled("Undo")
}

fn gap_between_tags(tab: BrowserTab) -> F64 { place_of(tab, :other_tag).0 - place_of(tab, :tag).0 }

test "wherever two fingers land, in either order and however far apart in time, they only pinch" {
  set_time_limit(240s)
  (left, right) = (each(Spot.all[..2]), each(Spot.all[2..]))
  tab = open_paused(two_trees)
  for order in [[1, 2], [2, 1]] {
    for delay in [0s, 1s] {
      lay_out_spots(tab)
      (a, b, gap) = (place_of(tab, left), place_of(tab, right), gap_between_tags(tab))
      for finger in order {
        touch(tab, finger, if finger == 1 { a } else { b })
        wait(delay)
      }

      slide(tab, 1, (a.0 + 0.2 * (a.0 - b.0), a.1 + 0.2 * (a.1 - b.1)))
      for finger in order { tab.finger_up(finger: finger) }
      expect (gap_between_tags(tab) - 1.2 * gap).abs() < 2.0 and whole_save(tab) == two_trees
    }
  }
}

// A test's wheel can't hold Ctrl, so this pans. A zoom takes the same handler.
test "wherever the wheel turns, it moves the picture" {
  set_time_limit(120s)
  tab = open_paused(two_trees)
  for target in [".stage", ".tag.sun", `[aria-label="Zoom in"]`, ".toasts > :last-child"] {
    lay_out_spots(tab)
    tab.click("Zoom in")
    (x, _) = place_of(tab, :tag)
    tab.scroll_by(css(target), 50.0, 0.0)
    expect (x - place_of(tab, :tag).0).round() == 50.0
  }
}

test "a drag from a tag pans with the Move tool, does nothing with another, and presses nothing" {
  (tool, shift) = each(("Move", 100.0), ("Root", 0.0), ("Erase", 0.0))
  tab = open_paused(two_trees)
  for label in ["Zoom in", tool] { tab.click(label) }
  (x, y) = place_of(tab, :tag)
  touch(tab, 1, (x, y))
  slide(tab, 1, (x + 100.0, y + 100.0))
  tab.finger_up()
  expect (place_of(tab, :tag).0 - x - shift).abs() < 1.0 and whole_save(tab) == two_trees
}

test "a tap that plants a tree doesn't also work the tag that appears under it" {
  tab = open_bare_soil(setup: paused)
  tab.finger_down(css(".stage"), 400.0, 130.0)
  tab.finger_up()
  expect tab.count(css(".tag.sun")) == 1
  tab.click("Undo")
  expect tab.count(css(".tag")) == 0
}
