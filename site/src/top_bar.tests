import test_tabs { BrowserTab, becomes_true, css, role, wait }
import ./helpers {
  choose_scene, drag_through, figure, open_first_screen, open_page, open_paused, shows_root,
}
import ./png_reader { Picture }
import ./sketch { SavedTree, Sketch }

with test_tabs

test "Save a picture gives a PNG of the whole drawing, even when zoomed in" {
  set_time_limit(120s)
  tab = open_page()
  tab.click("Save a picture")
  expect becomes_true(30s, () => tab.downloads().size == 1)
  drag_through(tab, [(100, 700), (200, 700)])
  tab.click("Zoom in")
  tab.click("Save a picture")
  expect becomes_true(30s, () => tab.downloads().size == 2)

  // The zoom has left the new root out of sight, but it's in the second picture.
  expect tab.downloads()[1].body != tab.downloads()[0].body
  file = tab.downloads()[1]
  expect file.name == "threads-between-the-roots.png"

  // A PNG's width and height come at these offsets.
  expect file.body.be32(16) == 3200 and file.body.be32(20) == 1920
}

test "the saved picture has the sky, the soil, the trees, the web and the sparks, each in its place" {
  set_time_limit(180s)
  tab = open_paused(Sketch {
    knots: [
      (400, 300, 120, none, 400), (520, 300, 120, none, 520), (1580, 950, 30, none, none),
      (1590, 950, 30, 2, none),
    ],
    threads: [(0, 1, 900)],
    stones: [(30, 930, 20)],
    trees: [
      SavedTree { foot: 0, light: :shade, sugar: 40 },
      SavedTree { foot: 1, light: :sun, sugar: 90 },
    ],
  })

  tab.click("Play")
  wait(500ms)
  tab.click("Pause")
  expect figure(tab, "on-its-way") > 1
  tab.click("Save a picture")
  expect becomes_true(30s, () => tab.downloads().size == 1)

  // The file has two pixels to each unit of the picture.
  picture = Picture.read(tab.downloads()[0].body)
  (sky, soil) = (picture.color_at(3199, 0), picture.color_at(3199, 1919))
  expect sky.a == 255 and sky.b > 180 and soil.a == 255 and soil.r < 30
  (root, stone) = (picture.color_at(3166, 1900), picture.color_at(60, 1860))
  expect (root.r, root.g, root.b) == (0xA8, 0x60, 0x3C)
  expect stone.b > stone.r > 50
  crown = List.filled_by(10, i => picture.color_at(820, 340 + 16 * i))
  expect crown.count(color => color.g > color.r + 20 and color.r < 90) > 5
  route = List.filled_by(160, i => picture.color_at(840 + i, 600))
  expect route.any(color => (color.r, color.g, color.b) == (0xFF, 0xFE, 0xF6))
}

test "the help opens, keeps its keys from the drawing, and closes" {
  tab = open_page()
  tab.click("How it works")
  expect tab.has_text(role(:dialog), "They never fade.")
  tab.press("e")
  tab.press("escape")
  expect tab.count(role(:dialog)) == 0 and tab.attribute("Root", "aria-pressed") == "true"
}

test "New asks before it replaces a drawing, and agreeing is one step to undo" {
  set_time_limit(120s)
  tab = open_first_screen()
  choose_scene(tab, "Bare soil")
  expect not is_asking(tab) and tab.count(css(".tag")) == 0
  drag_through(tab, [(100, 800), (200, 800)])
  choose_scene(tab, "Two whorls")
  expect is_asking(tab)
  tab.click("Cancel")
  expect not is_asking(tab) and shows_root(tab, 150, 800)
  tab.reload()
  wait(200ms)
  expect shows_root(tab, 150, 800)
  choose_scene(tab, "Two whorls")
  tab.click("Replace")
  wait(200ms)
  expect tab.count(css(".tag")) == 4 and not shows_root(tab, 150, 800)
  tab.click("Undo")
  wait(200ms)
  expect tab.count(css(".tag")) == 0 and shows_root(tab, 150, 800) and tab.is_disabled("Undo")
}

fn is_asking(tab: BrowserTab) -> Bool { tab.count(css("dialog"), showing: "will be replaced") == 1 }
