import test_tabs { css, wait }
import ./helpers {
  click_at, drag_through, figure, hint, move_to, open_bare_soil, open_grove, open_joined_trees,
}

with test_tabs

test "the hints lead from bare soil to a shared web, even while it's paused" {
  set_time_limit(120s)
  tab = open_bare_soil()
  tab.click("Pause")
  expect hint(tab) == "Drag through the soil to draw a root."
  drag_through(tab, [(380, 420), (600, 420)])
  expect hint(tab) == "Draw another root close by, and threads will join them."
  drag_through(tab, [(380, 460), (600, 460)])
  expect hint(tab) == "Draw as much as you like. Then click the sky to plant a tree."
  click_at(tab, 400, 200)
  expect hint(tab) == "Click the sky to plant a second tree."
  click_at(tab, 800, 200)
  expect hint(tab) == "Click a tree to put it in the shade, where it will need the others."
  click_at(tab, 800, 200)
  expect hint(tab) == "The oak in the middle is cut off. Draw roots to join it to a sunny tree."
  drag_through(tab, [(600, 440), (800, 400)])
  expect hint(tab).starts_with("Every shaded tree is joined to a sunny one.")
  click_at(tab, 400, 200)
  expect hint(tab) == "Every tree is in the shade. Click one to give it sun."
  tab.click("Stone")
  expect hint(tab).starts_with("Click for a stone")
    and hint(tab).contains("Drag a stone to move it.")
}

test "doing what the first screen says rescues its birch" {
  set_time_limit(180s)
  tab = open_grove()
  expect hint(tab) == "The birch on the right is cut off. Draw roots to join it to a sunny tree."
  drag_through(tab, [(1460, 400), (1150, 400)])
  tab.click("Fast forward")
  wait(3s)
  expect tab.count(css(".tag")) == 6 and tab.count(css(".tag.hungry")) == 0
}

test "a tree that's shaded after four minutes in the sun is soon joined again, and fed" {
  set_time_limit(240s)
  tab = open_bare_soil()
  for (from, to) in [(380, 560), (640, 760), (840, 1020)] {
    drag_through(tab, [(from, 440), (to, 440)])
  }

  for x in [400, 1000] { click_at(tab, x, 200) }
  tab.click("Fast forward")
  wait(60s)
  click_at(tab, 1000, 200)
  wait(6s)
  expect figure(tab, "delivered") > 0

  // The shading has faded meanwhile, which the hint speaks of until something is wet.
  expect hint(tab).starts_with("Most of the shading has faded. Choose Water")
  tab.press("w")
  click_at(tab, 400, 490)
  tab.press("r")
  expect hint(tab).starts_with("Every shaded tree is joined to a sunny one.")
}

test "the hint says how to lift a tool, undimmed, for just as long as the keyboard has it down" {
  set_time_limit(120s)
  tab = open_joined_trees()
  tab.click("Pause")
  for (tool, ending) in [("r", "escape"), ("s", "space"), ("e", "enter"), ("w", "tab")] {
    tab.press(tool)
    before = hint(tab)
    move_to(tab, 1200, 800)
    tab.press_in(css(".stage"), "space")
    expect hint(tab) == "The tool is down. Space lifts it, and Escape gives up the stroke."
    expect tab.attribute(css(".hint"), "class") == "hint"
    tab.press(ending)
    expect hint(tab) == before
  }

  tab.pointer_down()
  expect not hint(tab).contains("Space") and tab.count(css(".hint.hushed")) == 1
}
