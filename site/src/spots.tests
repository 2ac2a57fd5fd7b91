// Where fingers can land on the picture, for the tests that put them on what lies over the stage.
// Positions are pixels from the window's corner.
import test_tabs { BrowserTab, css }
import ./helpers { Setup, click_at }
import ./sketch { SavedTree, Sketch }

pub const window = ".app"

pub const phone = Setup { width: 390, height: 800, is_paused: true, has_touch_screen: true }

pub fn touch(tab: BrowserTab, finger: Int, at: (F64, F64)) {
  tab.finger_down(css(window), at.0, at.1, finger: finger)
}

pub fn slide(tab: BrowserTab, finger: Int, to: (F64, F64)) {
  tab.finger_move(css(window), to.0, to.1, finger: finger)
}

pub fn middles(tab: BrowserTab, selector: Str) -> List<(F64, F64)> {
  tab.bounding_boxes(css(selector)).map(box => (box.x + box.width / 2.0, box.y + box.height / 2.0))
}

pub const two_trees = Sketch {
  knots: [(600, 300, 60, none, 600), (1000, 300, 60, none, 1000)],
  trees: [
    SavedTree { foot: 0, light: :sun, sugar: 30 },
    SavedTree { foot: 1, light: :shade, sugar: 30 },
  ],
}

// Everything that a finger can land on in the picture. The first two are to the left of the rest.
pub type Spot = soil | tag | more_soil | other_tag | zoom_button | disabled_button | notice

// Shows the whole picture, which disables "Zoom out", and gets a notice that a tree has no room.
pub fn lay_out_spots(tab: BrowserTab) {
  if tab.is_enabled("Zoom out") { tab.click("Show all") }
  tab.press("t")
  click_at(tab, 720, 600)
  tab.press("r")
}

pub fn place_of(tab: BrowserTab, spot: Spot) -> (F64, F64) {
  match spot {
    :soil => (250.0, 350.0)
    :more_soil => (450.0, 300.0)
    :tag => middles(tab, ".tag.sun")[0]
    :other_tag => middles(tab, ".tag.shade")[0]
    :zoom_button => middles(tab, `[aria-label="Zoom in"]`)[0]
    :disabled_button => middles(tab, `[aria-label="Zoom out"]`)[0]
    :notice => middles(tab, ".toasts > :last-child")[0]
  }
}
