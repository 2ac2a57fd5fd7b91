// Only an edit turns the forest's time back, in the save or in any tab.
import test_tabs { BrowserTab, open_blank_tab, wait }
import ./helpers { figure, is_grown, open_joined_trees, visit }

with test_tabs

fn open_and_leave_paused() -> BrowserTab {
  tab = open_blank_tab()
  visit(tab)
  wait(2s)
  tab.click("Pause")
  tab.hide()
  tab
}

test "a paused tab doesn't wipe out the veins that another has grown" {
  set_time_limit(240s)
  first = open_joined_trees()
  _ = open_and_leave_paused()
  wait(3m)
  first.hide()
  wait(30s)
  first.show()
  wait(200ms)
  expect is_grown(first)
  first.reload()
  expect is_grown(first)
}

test "a paused tab holds its picture still, and goes on from the save once it's played" {
  set_time_limit(240s)
  first = open_joined_trees()
  second = open_and_leave_paused()
  threads = figure(second, "threads")
  wait(4m)
  first.close()
  second.show()
  wait(30s)
  expect figure(second, "threads") == threads and not is_grown(second)
  second.click("Play")
  wait(20s)
  second.reload()
  expect is_grown(second)
}
