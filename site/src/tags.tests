// Fingers that land on what lies over the stage. Positions are pixels from the window's corner.
import test_tabs { BrowserTab, css, open_blank_tab, wait }

with test_tabs

const window = ".app"

fn open_grove(width: Int, tool: Str) -> BrowserTab {
  tab = open_blank_tab()
  tab.add_touch_screen()
  tab.set_reduced_motion(true)
  tab.resize(width, 800)
  tab.set_frame_rate(10)
  tab.visit("/")
  wait(200ms)
  tab.tap(tool)
  tab
}

fn touch(tab: BrowserTab, finger: Int, at: (F64, F64)) {
  tab.finger_down(css(window), at.0, at.1, finger: finger)
}

fn slide(tab: BrowserTab, finger: Int, to: (F64, F64)) {
  tab.finger_move(css(window), to.0, to.1, finger: finger)
}

fn middles(tab: BrowserTab, selector: Str) -> List<(F64, F64)> {
  tab.bounding_boxes(css(selector)).map(box => (box.x + box.width / 2.0, box.y + box.height / 2.0))
}

test "two fingers pan and erase nothing, though one is on a tag" {
  set_time_limit(120s)
  tab = open_grove(390, "Erase")
  before = middles(tab, ".tag")
  touch(tab, 1, (87.0, 239.0))
  touch(tab, 2, (97.0, 339.0))

  // A test moves one finger at a time, so they take turns in small steps.
  for x in 10..=180 by 10 {
    slide(tab, 1, (87.0 + F64(x), 239.0))
    slide(tab, 2, (97.0 + F64(x), 339.0))
  }

  for finger in [1, 2] { tab.finger_up(finger: finger) }
  after = middles(tab, ".tag")
  expect after.size == 6 and tab.is_disabled("Undo")
  for i, (x, _) in after { expect (x - before[i].0 - 180.0).abs() < 2.0 }
}

test "a pinch on two tags zooms the picture and presses neither, and a tap then works one" {
  set_time_limit(120s)
  tab = open_grove(390, "Root")
  (before, dock) = (middles(tab, ".tag"), tab.bounding_box(css(".dock")))
  (fir, birch) = (before[4], before[5])
  touch(tab, 1, fir)
  touch(tab, 2, birch)
  slide(tab, 1, (fir.0 - 20.0, fir.1))
  slide(tab, 2, (birch.0 + 20.0, birch.1))
  for finger in [1, 2] { tab.finger_up(finger: finger) }
  after = middles(tab, ".tag")
  expect (after[5].0 - after[4].0 - (birch.0 - fir.0 + 40.0)).abs() < 2.0
  expect tab.bounding_box(css(".dock")) == dock and tab.is_disabled("Undo")
  tab.tap("The fir in the shade, with 41 sugar. Click for sun.")
  expect tab.count(css(".tag.sun")) == 4
  tab.tap("Undo")
  expect tab.count(css(".tag.sun")) == 3 and tab.is_disabled("Undo")
}
