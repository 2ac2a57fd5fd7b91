import test_tabs { becomes_true, role }
import ./helpers { drag_through, open_page }

with test_tabs

test "Save a picture gives a PNG of the whole drawing, even when zoomed in" {
  set_time_limit(120s)
  tab = open_page()
  tab.click("Save a picture")
  expect becomes_true(30s, () => tab.downloads().size == 1)
  drag_through(tab, [(100, 700), (200, 700)])
  tab.click("Zoom in")
  tab.click("Save a picture")
  expect becomes_true(30s, () => tab.downloads().size == 2)

  // The zoom has left the new root out of sight, but it's in the second picture.
  expect tab.downloads()[1].body != tab.downloads()[0].body
  file = tab.downloads()[1]
  expect file.name == "threads-between-the-roots.png"

  // A PNG's width and height come at these offsets.
  expect file.body.be32(16) == 3200 and file.body.be32(20) == 1920
}

test "the help opens, keeps its keys from the drawing, and closes" {
  tab = open_page()
  tab.click("How it works")
  expect tab.has_text(role(:dialog), "They never fade.")
  tab.press("e")
  tab.press("escape")
  expect tab.count(role(:dialog)) == 0 and tab.attribute("Root", "aria-pressed") == "true"
}
