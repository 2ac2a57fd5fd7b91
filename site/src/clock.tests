import test_tabs { wait }
import ./helpers { click_at, open_bare_soil, paused, plant_a_pair, sugars }

with test_tabs

test "Pause stops time, and Fast forward runs it four times as fast" {
  set_time_limit(120s)
  tab = open_bare_soil()
  tab.click("Pause")
  plant_a_pair(tab)
  wait(2s)
  expect sugars(tab) == [30, 30]

  // In each tick, a sunny tree closes 1/160 of its gap to 100, and a shaded one of its gap to 5.
  // These are the answers for 21 ticks, and then for 80 more.
  tab.click("Play")
  wait(2100ms)
  expect sugars(tab) == [38, 27]
  tab.click("Fast forward")
  wait(2s)
  expect sugars(tab) == [63, 19]
}

test "for someone who asks for less motion, the page starts paused" {
  tab = open_bare_soil(setup: paused)
  click_at(tab, 400, 200)
  wait(1s)
  expect tab.is_visible("Play") and sugars(tab) == [30]
}
