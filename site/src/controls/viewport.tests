// What the stage shows as the page opens, and after a zoom, a pan or a resize.
import test_tabs { BrowserTab, css, wait }
import ../helpers {
  choose_scene, click_at, drag_through, hint, middle_of_tag, open_bare_soil, open_grove,
  open_paused, open_sketch, paused_in, saved_sketch, shows_root,
}
import ../rules/ground { Across }
import ../sketch { SavedTree, Sketch }

with test_tabs

fn is_in_view(tab: BrowserTab, tag: Str) -> Bool {
  (box, stage) = (tab.bounding_box(css(tag)), tab.bounding_box(css(".stage")))
  stage.x <= box.x <= stage.x + stage.width - box.width
    and stage.y <= box.y <= stage.y + stage.height - box.height
}

test "an upright phone opens with the starving birch in view" {
  set_time_limit(120s)
  tab = open_grove(setup: paused_in(390, 800))
  expect is_in_view(tab, ".tag.hungry")
  expect hint(tab).starts_with("The birch on the right is cut off.")
  expect hint(tab).ends_with("Two fingers move the view.")
}

type Opening = first_visit | chosen_from_new | saved_on_the_left | saved_on_the_right

test "however a drawing opens, and in any window, the tree that its first hint names is in view" {
  set_time_limit(240s)
  opening = each(Opening.all)
  x: Across = if opening == :saved_on_the_left { 65 } else { 1535 }
  pair = Sketch {
    knots: [(800, 300, 60, none, 800), (x, 300, 60, none, x)],
    trees: [
      SavedTree { foot: 0, light: :sun, sugar: 90 },
      SavedTree { foot: 1, light: :shade, sugar: 5 },
    ],
  }

  setup = paused_in(320, 900)
  tab = match opening {
    :first_visit => open_grove(setup: setup)
    :chosen_from_new => open_bare_soil(setup: setup)
    else => open_sketch(pair, setup: setup)
  }

  if opening == :chosen_from_new { choose_scene(tab, "Old grove") }
  expect hint(tab).contains("is cut off") and is_in_view(tab, ".tag.hungry")
  for (width, height) in [(360, 560), (768, 1024), (900, 760), (844, 390), (390, 800)] {
    tab.resize(width, height)
    wait(200ms)
    expect is_in_view(tab, ".tag.hungry")
  }
}

test "a wide window opens down to 800, with all six trees between equal margins that take no click" {
  set_time_limit(120s)
  (width, height) = each((1366, 650), (800, 390))
  tab = open_grove(setup: paused_in(width, height))
  stage = tab.bounding_box(css(".stage"))
  scale = stage.height / 800.0
  margin = (stage.width - 1600.0 * scale) / 2.0
  expect margin > 50.0
  for y in [1.0, stage.height - 1.0] {
    edges = [margin - 2.0, margin + 2.0, stage.width - margin - 2.0, stage.width - margin + 2.0]
    expect edges.map(x => tab.color_at(css("canvas.backdrop"), x, y).a) == [0, 255, 255, 0]
  }

  tags = tab.bounding_boxes(css(".tag"))
  expect tags.size == 6
  for i, x in [245.0, 490.0, 700.0, 900.0, 1120.0, 1470.0] {
    expect (tags[i].x + tags[i].width / 2.0 - margin - x * scale).abs() < 1.5
  }

  for y in [50.0, 200.0] {
    tab.point_at(css(".stage"), margin - 5.0, y)
    tab.pointer_down()
    tab.pointer_up()
  }

  expect tab.is_disabled("Undo")
}

test "a window that already shows down to 800 is filled, with no margins" {
  set_time_limit(120s)
  (width, height) = each((800, 560), (390, 800))
  tab = open_grove(setup: paused_in(width, height))
  (stage, tags) = (tab.bounding_box(css(".stage")), tab.bounding_boxes(css(".tag")))
  scale = if width == 800 { 0.5 } else { stage.height / 960.0 }
  expect (tags[5].x - tags[0].x - (1470.0 - 245.0) * scale).abs() < 1.5
  for x in [1.0, stage.width - 1.0] {
    expect tab.color_at(css("canvas.backdrop"), x, stage.height - 1.0).a == 255
  }
}

test "a scene with no tree cut off shows its middle, even after the grove" {
  set_time_limit(120s)
  tab = open_grove(setup: paused_in(390, 800))
  choose_scene(tab, "Bare soil")
  click_at(tab, 390, 800)
  expect saved_sketch(tab).knots[0].0 == 800
}

test "a stroke lands under the pointer after zooming and panning" {
  tab = open_bare_soil()
  click_at(tab, 900, 200)
  tab.click("Zoom in")
  expect middle_of_tag(tab) == 500.0
  tab.click("Move")
  drag_through(tab, [(800, 600), (700, 600), (600, 600)])
  expect middle_of_tag(tab) == 400.0
  tab.click("Root")
  drag_through(tab, [(200, 700), (500, 700)])
  expect shows_root(tab, 350, 700)
}

test "a resize of one pixel keeps the zoom" {
  tab = open_bare_soil()
  click_at(tab, 900, 200)
  tab.click("Zoom in")
  expect middle_of_tag(tab) == 500.0
  tab.resize(800, 559)
  wait(200ms)
  expect middle_of_tag(tab) == 500.0
}

// The stage's size, the scale, and the spot in the stage's middle.
data Outlook { width: F64, height: F64, scale: F64, x: F64, y: F64 }

// It's read back from the tags of two trees at 600 and 1000, which stand 7.2 pixels above the soil.
fn outlook(tab: BrowserTab) -> Outlook {
  (box, tags) = (tab.bounding_box(css(".stage")), tab.bounding_boxes(css(".tag")))
  scale = (tags[1].x - tags[0].x) / 400.0
  x = 600.0 + (box.width / 2.0 - tags[0].x - tags[0].width / 2.0) / scale
  y = 300.0 + (box.y + box.height / 2.0 - tags[0].y - tags[0].height - 7.2) / scale
  Outlook { width: box.width, height: box.height, scale, x, y }
}

// How near to a spot the middle of a view can be, if it shows this much of the picture's length.
fn as_near_as_fits(spot: F64, shown: F64, length: F64) -> F64 {
  if shown >= length { length / 2.0 } else { spot.clamp(shown / 2.0, length - shown / 2.0) }
}

// The last three leave the view where it was.
type Input = button | key | wheel | drag | pinch | arrows | nothing | cursor | blocked_drag

test "however the view was moved, resizes keep its scale and middle, and otherwise it's framed anew" {
  set_time_limit(240s)
  input = each(Input.all)
  tab = open_paused(Sketch {
    knots: [(600, 300, 60, none, 600), (1000, 300, 60, none, 1000)],
    trees: [0, 1].map(foot => SavedTree { foot, light: :sun, sugar: 30 }),
  })

  tab.resize(803, 701)
  wait(200ms)
  match input {
    :button => tab.click("Zoom in")
    :key => tab.press_in(css(".stage"), "-")
    :wheel => tab.scroll_by(css(".stage"), 60.0, 0.0)
    :drag | :blocked_drag => {
      tab.click("Move")
      drag_through(tab, [(800, 600), if input == :drag { (900, 600) } else { (800, 700) }])
    }
    :pinch => {
      tab.finger_down(css(".stage"), 200.0, 400.0)
      tab.finger_down(css(".stage"), 300.0, 400.0, finger: 2)
      tab.finger_move(css(".stage"), 550.0, 400.0, finger: 2)
      tab.cancel_touch()
    }
    :arrows => for _ in 0..36 { tab.press_in(css(".stage"), "left") }
    :cursor => for key in ["left", "left", "up", "left"] { tab.press_in(css(".stage"), key) }
    :nothing => {}
  }

  for (width, height) in [(803, 700), (390, 800), (400, 300), (1400, 900)] {
    before = outlook(tab)
    tab.resize(width, height)
    wait(200ms)
    now = outlook(tab)
    (across, down) = (now.width / 1600.0, now.height / 960.0)
    (scale, x, y) = if input is :nothing | :cursor | :blocked_drag {
      (min(max(across, down), now.height / 800.0), 800.0, 0.0)
    } else {
      (before.scale.clamp(min(across, down), 4.0 * max(across, down)), before.x, before.y)
    }

    // The page rounds the stage's size to whole pixels.
    expect (now.scale - scale).abs() * 400.0 < 1.0
    expect (now.x - as_near_as_fits(x, now.width / scale, 1600.0)).abs() < 3.0
    expect (now.y - as_near_as_fits(y, now.height / scale, 960.0)).abs() < 3.0
  }
}
