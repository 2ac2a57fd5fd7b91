import test_tabs { BrowserTab, becomes_true, css, role, wait }
import ./growth/fixtures { draw_level_roots, pass_time }
import ./growth/scenes { Scene }
import ./helpers {
  choose_scene, click_at, drag_through, figure, move_to, open_bare_soil, open_grove, open_paused,
  paused, saved_sketch, shows_root, store_sketch, whole_save,
}
import ./png_reader { Picture }
import ./sketch { SavedTree, Sketch }

with test_tabs

test "Save a picture gives a PNG of the whole drawing, even when zoomed in" {
  set_time_limit(120s)
  tab = open_bare_soil()
  tab.click("Save a picture")
  expect becomes_true(30s, () => tab.downloads().size == 1)
  drag_through(tab, [(100, 700), (200, 700)])
  tab.click("Zoom in")
  tab.click("Save a picture")
  expect becomes_true(30s, () => tab.downloads().size == 2)

  // The zoom has left the new root out of sight, but it's in the second picture.
  expect tab.downloads()[1].body != tab.downloads()[0].body
  file = tab.downloads()[1]
  expect file.name == "threads-between-the-roots.png"

  // A PNG's width and height come at these offsets.
  expect file.body.be32(16) == 3200 and file.body.be32(20) == 1920
}

test "the saved picture has the sky, the soil, the trees, the web and the sparks, each in its place" {
  set_time_limit(180s)
  tab = open_paused(Sketch {
    knots: [
      (400, 300, 120, none, 400), (520, 300, 120, none, 520), (1580, 950, 30, none, none),
      (1590, 950, 30, 2, none),
    ],
    threads: [(0, 1, 900)],
    stones: [(30, 930, 20)],
    trees: [
      SavedTree { foot: 0, light: :shade, sugar: 40 },
      SavedTree { foot: 1, light: :sun, sugar: 90 },
    ],
  })

  tab.click("Play")
  wait(500ms)
  tab.click("Pause")
  expect figure(tab, "on-its-way") > 1
  tab.click("Save a picture")
  expect becomes_true(30s, () => tab.downloads().size == 1)

  // The file has two pixels to each unit of the picture.
  picture = Picture.read(tab.downloads()[0].body)
  (sky, soil) = (picture.color_at(3199, 0), picture.color_at(3199, 1919))
  expect sky.a == 255 and sky.b > 180 and soil.a == 255 and soil.r < 30
  (root, stone) = (picture.color_at(3166, 1900), picture.color_at(60, 1860))
  expect (root.r, root.g, root.b) == (0xA8, 0x60, 0x3C)
  expect stone.b > stone.r > 50
  crown = List.filled_by(10, i => picture.color_at(820, 340 + 16 * i))
  expect crown.count(color => color.g > color.r + 20 and color.r < 90) > 5
  route = List.filled_by(160, i => picture.color_at(840 + i, 600))
  expect route.any(color => (color.r, color.g, color.b) == (0xFF, 0xFE, 0xF6))
}

fn save_picture(tab: BrowserTab) -> List<u8> {
  count = tab.downloads().size
  tab.click("Save a picture")
  expect becomes_true(30s, () => tab.downloads().size > count)
  tab.downloads()[count].body
}

// How many of some spots among the grove's deep roots have a hair, and how many above are golden.
fn hairs_and_gold(png: [u8]) -> (Int, Int) {
  picture = Picture.read(png)
  deep = List.filled_by(6000, i => picture.color_at(600 + 6 * (i % 300), 1300 + 15 * (i / 300)))
  high = List.filled_by(6000, i => picture.color_at(600 + 6 * (i % 300), 700 + 15 * (i / 300)))
  (deep.count(color => color.g > 40 and color.g >= color.r), high.count(color => color.r > 240))
}

// Opens the page again, once this much time has passed in the saved drawing.
fn come_back_after(tab: BrowserTab, time: Duration) {
  var forest = saved_sketch(tab).restore()
  pass_time(edit forest, time)
  store_sketch(tab, Sketch.of(forest))
  tab.reload()
}

test "the watered grove's saved picture has its veins and its deep shading, and no wet marks" {
  set_time_limit(480s)
  var grove = Scene.grove.grow()
  draw_level_roots(edit grove, 1460, 1150, [400])
  tab = open_paused(Sketch.of(grove))
  (hairs_at_first, _) = hairs_and_gold(save_picture(tab))
  come_back_after(tab, 4m)
  wait(200ms)
  expect tab.has_text(css(".hint"), "Choose Water")
  expect hairs_and_gold(save_picture(tab)).0 * 4 < hairs_at_first

  tab.click("Water")
  drag_through(tab, List.filled_by(14, i => (1590 * ((i + 1) / 2 % 2), 330 + 100 * (i / 2))))
  expect saved_sketch(tab).wet.size == grove.web.knots.size
  come_back_after(tab, 5m)
  tab.click("Water")
  wait(200ms)
  with_water = save_picture(tab)
  (hairs, gold) = hairs_and_gold(with_water)
  expect hairs_at_first * 9 < hairs * 10 < hairs_at_first * 15 and gold > 100
  tab.click("Root")
  expect save_picture(tab) == with_water
}

test "the help opens, keeps its keys from the drawing, and closes" {
  tab = open_bare_soil()
  tab.click("How it works")
  expect tab.has_text(role(:dialog), "They never fade.")
  expect tab.has_text(role(:dialog), "With the Stone tool, drag one to move it.")
  expect tab.has_text(role(:dialog), "Drag Water over roots")
    and tab.has_text(role(:dialog), "Dry to let")
  tab.press("e")
  tab.press("escape")
  expect tab.count(role(:dialog)) == 0 and tab.attribute("Root", "aria-pressed") == "true"
}

test "New asks before it replaces a drawing, and agreeing is one step to undo" {
  set_time_limit(120s)
  tab = open_grove()
  choose_scene(tab, "Bare soil")
  expect not is_asking(tab) and tab.count(css(".tag")) == 0
  drag_through(tab, [(100, 800), (200, 800)])
  choose_scene(tab, "Two whorls")
  expect is_asking(tab)
  tab.click("Cancel")
  expect not is_asking(tab) and shows_root(tab, 150, 800)
  tab.reload()
  wait(200ms)
  expect shows_root(tab, 150, 800)
  choose_scene(tab, "Two whorls")
  tab.click("Replace")
  wait(200ms)
  expect tab.count(css(".tag")) == 4 and not shows_root(tab, 150, 800)
  tab.click("Undo")
  wait(200ms)
  expect tab.count(css(".tag")) == 0 and shows_root(tab, 150, 800) and tab.is_disabled("Undo")
}

fn is_asking(tab: BrowserTab) -> Bool { tab.count(css("dialog"), showing: "will be replaced") == 1 }

// Each way in which the picture can have come to be as it is.
table Past            | is_work: Bool {
  laid_out            | false
  grown               | false
  grown_in_other_tab  | false
  stroke_given_up     | false
  all_erased          | false
  drawn_on            | true
  half_drawn_on       | true
  shaded              | true
  watered             | true
  dried_while_dry     | false
  only_a_stone        | true
  reloaded            | true
  brought_back        | true
  edited_in_other_tab | true
}

test "New asks just when there's work to lose, and saying no changes nothing" {
  set_time_limit(240s)
  past = each(Past.all)
  tab = open_bare_soil(setup: paused)
  if past is not (:all_erased | :only_a_stone) { choose_scene(tab, "The stone wall") }
  match past {
    :laid_out => {}
    :grown => {
      tab.click("Play")
      wait(500ms)
      tab.click("Pause")
    }
    :grown_in_other_tab => store_sketch(tab, Sketch { ..whole_save(tab), threads: [], age: 900 })
    :edited_in_other_tab => store_sketch(tab, Sketch { ..whole_save(tab), stones: [] })
    :stroke_given_up | :half_drawn_on => {
      move_to(tab, 100, 800)
      tab.press_in(css(".stage"), "space")
      if past == :stroke_given_up { tab.press("escape") }
    }
    :all_erased | :only_a_stone => {
      for key in ["s", if past == :all_erased { "e" } else { "m" }] {
        tab.press(key)
        click_at(tab, 100, 800)
      }
    }
    :drawn_on => click_at(tab, 100, 800)
    :shaded => click_at(tab, 200, 200)
    :watered | :dried_while_dry => {
      tab.press(if past == :watered { "w" } else { "d" })
      click_at(tab, 400, 600)
    }
    :reloaded => tab.reload()
    :brought_back => {
      click_at(tab, 100, 800)
      choose_scene(tab, "Bare soil")
      for label in ["Replace", "Undo"] { tab.click(label) }
    }
  }

  tab.focus("New")
  before = (saved_sketch(tab), tab.is_enabled("Undo"), tab.is_enabled("Redo"))
  choose_scene(tab, "Bare soil")
  expect is_asking(tab) == past.is_work
  if past.is_work {
    for key in ["ctrl+z", "escape"] { tab.press(key) }
    expect not is_asking(tab)
    expect (saved_sketch(tab), tab.is_enabled("Undo"), tab.is_enabled("Redo")) == before
  } else {
    expect saved_sketch(tab) == Sketch {}
  }
}
