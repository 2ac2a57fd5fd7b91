import test_tabs { BoundingBox, BrowserTab, css, wait }
import ./helpers {
  choose_scene, click_at, drag_through, figure, move_to, open_bare_soil, open_grove,
  open_joined_trees, open_save, open_sketch, paused_in, saved_sketch,
}
import ./rules/ground { Across }
import ./sketch { SavedTree, Sketch }
import ./tools { Tool }

with test_tabs

fn hint(tab: BrowserTab) -> Text {
  wait(500ms)
  tab.texts(css(".hint"))[0]
}

test "the hints lead from bare soil to a shared web, even while it's paused" {
  set_time_limit(120s)
  tab = open_bare_soil()
  tab.click("Pause")
  expect hint(tab) == "Drag through the soil to draw a root."
  drag_through(tab, [(380, 420), (600, 420)])
  expect hint(tab) == "Draw another root close by, and threads will join them."
  drag_through(tab, [(380, 460), (600, 460)])
  expect hint(tab) == "Draw as much as you like. Then click the sky to plant a tree."
  click_at(tab, 400, 200)
  expect hint(tab) == "Click the sky to plant a second tree."
  click_at(tab, 800, 200)
  expect hint(tab) == "Click a tree to put it in the shade, where it will need the others."
  click_at(tab, 800, 200)
  expect hint(tab) == "The oak in the middle is cut off. Draw roots to join it to a sunny tree."
  drag_through(tab, [(600, 440), (800, 400)])
  expect hint(tab).starts_with("Every shaded tree is joined to a sunny one.")
  click_at(tab, 400, 200)
  expect hint(tab) == "Every tree is in the shade. Click one to give it sun."
  tab.click("Stone")
  expect hint(tab).starts_with("Click for a stone")
    and hint(tab).contains("Drag a stone to move it.")
}

test "doing what the first screen says rescues its birch" {
  set_time_limit(180s)
  tab = open_grove()
  expect hint(tab) == "The birch on the right is cut off. Draw roots to join it to a sunny tree."
  drag_through(tab, [(1460, 400), (1150, 400)])
  tab.click("Fast forward")
  wait(3s)
  expect tab.count(css(".tag")) == 6 and tab.count(css(".tag.hungry")) == 0
}

test "a tree that's shaded after four minutes in the sun is soon joined again, and fed" {
  set_time_limit(240s)
  tab = open_bare_soil()
  for (from, to) in [(380, 560), (640, 760), (840, 1020)] {
    drag_through(tab, [(from, 440), (to, 440)])
  }

  for x in [400, 1000] { click_at(tab, x, 200) }
  tab.click("Fast forward")
  wait(60s)
  click_at(tab, 1000, 200)
  wait(6s)
  expect figure(tab, "delivered") > 0

  // The shading has faded meanwhile, which the hint speaks of until something is wet.
  expect hint(tab).starts_with("Most of the shading has faded. Choose Water")
  tab.press("w")
  click_at(tab, 400, 490)
  tab.press("r")
  expect hint(tab).starts_with("Every shaded tree is joined to a sunny one.")
}

fn is_in_view(tab: BrowserTab, tag: Str) -> Bool {
  (box, stage) = (tab.bounding_box(css(tag)), tab.bounding_box(css(".stage")))
  stage.x <= box.x <= stage.x + stage.width - box.width
    and stage.y <= box.y <= stage.y + stage.height - box.height
}

test "an upright phone opens with the starving birch in view" {
  set_time_limit(120s)
  tab = open_grove(setup: paused_in(390, 800))
  expect is_in_view(tab, ".tag.hungry")
  expect hint(tab).starts_with("The birch on the right is cut off.")
  expect hint(tab).ends_with("Two fingers move the view.")
}

type Opening = first_visit | chosen_from_new | saved_on_the_left | saved_on_the_right

test "however a drawing opens, and in any window, the tree that its first hint names is in view" {
  set_time_limit(240s)
  opening = each(Opening.all)
  x: Across = if opening == :saved_on_the_left { 65 } else { 1535 }
  pair = Sketch {
    knots: [(800, 300, 60, none, 800), (x, 300, 60, none, x)],
    trees: [
      SavedTree { foot: 0, light: :sun, sugar: 90 },
      SavedTree { foot: 1, light: :shade, sugar: 5 },
    ],
  }

  setup = paused_in(320, 900)
  tab = match opening {
    :first_visit => open_grove(setup: setup)
    :chosen_from_new => open_bare_soil(setup: setup)
    else => open_sketch(pair, setup: setup)
  }

  if opening == :chosen_from_new { choose_scene(tab, "Old grove") }
  expect hint(tab).contains("is cut off") and is_in_view(tab, ".tag.hungry")
  for (width, height) in [(360, 560), (768, 1024), (900, 760), (844, 390), (390, 800)] {
    tab.resize(width, height)
    wait(200ms)
    expect is_in_view(tab, ".tag.hungry")
  }
}

test "a wide window opens down to 800, with all six trees between equal margins that take no click" {
  set_time_limit(120s)
  (width, height) = each((1366, 650), (800, 390))
  tab = open_grove(setup: paused_in(width, height))
  stage = tab.bounding_box(css(".stage"))
  scale = stage.height / 800.0
  margin = (stage.width - 1600.0 * scale) / 2.0
  expect margin > 50.0
  for y in [1.0, stage.height - 1.0] {
    edges = [margin - 2.0, margin + 2.0, stage.width - margin - 2.0, stage.width - margin + 2.0]
    expect edges.map(x => tab.color_at(css("canvas.backdrop"), x, y).a) == [0, 255, 255, 0]
  }

  tags = tab.bounding_boxes(css(".tag"))
  expect tags.size == 6
  for i, x in [245.0, 490.0, 700.0, 900.0, 1120.0, 1470.0] {
    expect (tags[i].x + tags[i].width / 2.0 - margin - x * scale).abs() < 1.5
  }

  for y in [50.0, 200.0] {
    tab.point_at(css(".stage"), margin - 5.0, y)
    tab.pointer_down()
    tab.pointer_up()
  }

  expect tab.is_disabled("Undo")
}

test "a window that already shows down to 800 is filled, with no margins" {
  set_time_limit(120s)
  (width, height) = each((800, 560), (390, 800))
  tab = open_grove(setup: paused_in(width, height))
  (stage, tags) = (tab.bounding_box(css(".stage")), tab.bounding_boxes(css(".tag")))
  scale = if width == 800 { 0.5 } else { stage.height / 960.0 }
  expect (tags[5].x - tags[0].x - (1470.0 - 245.0) * scale).abs() < 1.5
  for x in [1.0, stage.width - 1.0] {
    expect tab.color_at(css("canvas.backdrop"), x, stage.height - 1.0).a == 255
  }
}

test "a scene with no tree cut off shows its middle, even after the grove" {
  set_time_limit(120s)
  tab = open_grove(setup: paused_in(390, 800))
  choose_scene(tab, "Bare soil")
  click_at(tab, 390, 800)
  expect saved_sketch(tab).knots[0].0 == 800
}

fn is_in_window(box: BoundingBox, width: Int, height: Int) -> Bool {
  0.0 <= box.x <= F64(width) - box.width and 0.0 <= box.y <= F64(height) - box.height
}

test "on a phone or in any larger window, every tool is in view, and a notice is clear of the hint" {
  set_time_limit(240s)
  tab = open_save("not a sketch", setup: paused_in(390, 800))
  for (width, height) in [(390, 800), (320, 568), (640, 360), (760, 1024), (1140, 700)] {
    tab.resize(width, height)
    wait(200ms)
    expect not tab.overflows_horizontally(css("html"))
      and not tab.overflows_horizontally(css(".dock"))
    buttons = tab.bounding_boxes(css(".dock button"))
    expect buttons.size == 7 + 2 and buttons.all(box => is_in_window(box, width, height))
    for tool in Tool.all {
      tab.click(tool.title)
      notice = tab.bounding_box(css(".toasts > *"))
      expect is_in_window(notice, width, height)
        and tab.has_text(css(".toasts"), "couldn't be read")
      expect not notice.overlaps(tab.bounding_box(css(".hint")))
    }
  }
}

test "the hint says how to lift a tool, undimmed, for just as long as the keyboard has it down" {
  set_time_limit(120s)
  tab = open_joined_trees()
  tab.click("Pause")
  for (tool, ending) in [("r", "escape"), ("s", "space"), ("e", "enter"), ("w", "tab")] {
    tab.press(tool)
    before = hint(tab)
    move_to(tab, 1200, 800)
    tab.press_in(css(".stage"), "space")
    expect hint(tab) == "The tool is down. Space lifts it, and Escape gives up the stroke."
    expect tab.attribute(css(".hint"), "class") == "hint"
    tab.press(ending)
    expect hint(tab) == before
  }

  tab.pointer_down()
  expect not hint(tab).contains("Space") and tab.count(css(".hint.hushed")) == 1
}
