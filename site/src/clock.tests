// Only an edit turns the forest's time back, in the save or in any tab.
import test_tabs { BrowserTab, css, wait }
import ./growth/fixtures { pass_time }
import ./growth/noise { Dice }
import ./growth/scenes { Scene }
import ./helpers {
  Setup, choose_scene, click_at, drag_through, figure, is_grown, move_to, open_another_tab,
  open_joined_trees, open_paused, open_sketch, paused, saved_sketch, shows_root, sugars, whole_save,
}
import ./sketch { SavedTree, Sketch }
import ./tools { Tool }

with test_tabs

fn open_and_leave_paused() -> BrowserTab {
  tab = open_another_tab()
  wait(2s)
  tab.click("Pause")
  tab.hide()
  tab
}

test "a paused tab doesn't wipe out the veins that another has grown" {
  set_time_limit(240s)
  first = open_joined_trees()
  _ = open_and_leave_paused()
  wait(3m)
  first.hide()
  wait(30s)
  first.show()
  wait(200ms)
  expect is_grown(first)
  first.reload()
  expect is_grown(first)
}

test "a paused tab holds its picture still, and goes on from the save once it's played" {
  set_time_limit(240s)
  first = open_joined_trees()
  second = open_and_leave_paused()
  threads = figure(second, "threads")
  wait(4m)
  first.close()
  second.show()
  wait(30s)
  expect figure(second, "threads") == threads and not is_grown(second)
  second.click("Play")
  wait(20s)
  second.reload()
  expect is_grown(second)
}

// A tree that's this rich burns one unit at every tick, so its sugar tells the forest's time.
const full_glass = 100_000

const hourglass = Sketch {
  knots: [(200, 300, 30, none, 200), (600, 600, 85, none, none), (600, 660, 85, none, none)],
  wet: [(1, [])],
  trees: [SavedTree { foot: 0, light: :shade, sugar: full_glass }],
}

fn time_shown(tab: BrowserTab) -> Int { full_glass - sugars(tab)[0] }
fn time_saved(tab: BrowserTab) -> Int { full_glass - saved_sketch(tab).trees[0].sugar }

// At one frame a second, long waits are quick to test.
fn slowed(tab: BrowserTab) -> BrowserTab {
  tab.set_frame_rate(1)
  tab
}

table Pace | is_paused: Bool | is_hidden: Bool | is_fast: Bool {
  running  | false           | false           | false
  fast     | false           | false           | true
  paused   | true            | false           | false
  hidden   | false           | true            | false
  put_away | true            | true            | false
}

fn change_pace(tab: BrowserTab, from: Pace, to: Pace) {
  if from.is_hidden { tab.show() }
  if from.is_fast != to.is_fast { tab.press("f") }
  if tab.is_visible("Play") != to.is_paused { tab.press("p") }
  if to.is_hidden { tab.hide() }
}

// Each turn gives each of two tabs a pace, for some seconds.
data Turn { paces: [Pace; 2], seconds: Int }

fn expect_time_to_go_on(turns: [Turn]) {
  tabs = [slowed(open_sketch(hourglass)), slowed(open_another_tab())]
  var paces = [Pace.running; 2], shown = [0; 2], saved = 0, furthest = List<Int>()
  for turn in turns {
    for i, tab in tabs { change_pace(tab, paces[i], turn.paces[i]) }
    paces = turn.paces
    for second in 0..turn.seconds {
      wait(1s)
      for i, tab in tabs {
        now = time_shown(tab)
        expect now >= shown[i]
        if paces[i].is_paused and second > 0 { expect now == shown[i] }
        shown[i] = now
      }

      now = time_saved(tabs[0])
      expect now >= saved
      saved = now

      // Whatever a tab showed over 15 seconds ago has been saved.
      furthest.push(max(shown[0], shown[1]))
      if furthest.size > 16 { expect saved >= furthest[furthest.size - 17] }
    }
  }
}

fn any_pace(edit dice: Dice) -> Pace { Pace.all[dice.below(Pace.all.size)] }

// A session takes seconds in a browser, so there are only a few, and they're drawn from seeds.
test "however two tabs run, pause and hide, the save keeps up, and nothing goes back in time" {
  set_time_limit(240s)
  var dice = Dice(each(0..6))
  expect_time_to_go_on(List.filled_by(8, _ => Turn {
    paces: [any_pace(edit dice), any_pace(edit dice)],
    seconds: 1 + dice.below(20),
  }))
}

test "a tab that gets ahead of another keeps its lead, whether it then goes on or stops" {
  set_time_limit(240s)
  (other, later) = (each(Pace.running, Pace.put_away), each(Pace.fast, Pace.paused, Pace.hidden))
  expect_time_to_go_on([
    Turn { paces: [other, :fast], seconds: 20 },
    Turn { paces: [other, later], seconds: 20 },
    Turn { paces: [:running, later], seconds: 17 },
  ])
}

test "an edit in a paused tab applies to the picture that it shows, in every tab" {
  set_time_limit(120s)
  (first, second) = (slowed(open_sketch(hourglass)), slowed(open_another_tab()))
  second.press("p")
  paused_at = time_shown(second)
  wait(31s)
  first.press("p")
  expect time_saved(first) > paused_at + 20
  click_at(second, 1000, 600)
  expect [time_shown(first), time_shown(second), time_saved(first)] == [paused_at; 3]
  expect saved_sketch(first).knots.size == hourglass.knots.size + 1
}

test "New is an edit to another tab, even if it lays out the scene that was already there" {
  set_time_limit(120s)
  var forest = Scene.whorl.grow()
  fresh = forest.web.threads.size
  pass_time(edit forest, 1m)
  first = open_paused(Sketch.of(forest))
  second = open_another_tab(setup: Setup { is_paused: each(false, true) })
  expect figure(second, "threads") < fresh - 500
  choose_scene(first, "Two whorls")
  first.click("Replace")
  wait(100ms)
  expect (figure(second, "threads") - fresh).abs() < 100
}

test "while the keyboard has the tool down, the veins are saved, and Escape leaves them" {
  set_time_limit(240s)
  first = open_joined_trees()
  first.click("Fast forward")
  click_at(first, 1200, 800)
  knots = saved_sketch(first).knots
  for key in ["space", "right", "right", "right", "right", "right"] { first.press(key) }
  wait(75s)
  second = open_another_tab(setup: paused)
  expect is_grown(second) and saved_sketch(second).knots == knots
  expect shows_root(first, 1260, 800) and not shows_root(second, 1260, 800)
  first.press("escape")
  wait(200ms)
  expect is_grown(first) and not shows_root(first, 1260, 800)
}

test "giving up a long drag of the eraser brings back the root, and leaves the veins" {
  set_time_limit(240s)
  tab = open_joined_trees()
  drag_through(tab, [(1100, 700), (1300, 700)])
  knots = saved_sketch(tab).knots
  for label in ["Fast forward", "Erase"] { tab.click(label) }
  move_to(tab, 1100, 700)
  tab.pointer_down()
  move_to(tab, 1300, 700)
  wait(75s)
  expect not shows_root(tab, 1200, 700)
  tab.press("escape")
  tab.pointer_up()
  wait(200ms)
  expect is_grown(tab) and shows_root(tab, 1200, 700)

  // Redo saves the forest that shows now.
  for label in ["Undo", "Redo"] { tab.click(label) }
  expect saved_sketch(tab).knots == knots
}

// What holds the tool down. The tests use a mouse for the pen.
type Grip = key | mouse | finger | finger_then_pinch

// Each of these passes over the hourglass's two dots, of which one is wet.
fn put_tool_down(tab: BrowserTab, grip: Grip) {
  match grip {
    :key => {
      move_to(tab, 600, 600)
      for key in ["space", "down", "down"] { tab.press_in(css(".stage"), key) }
    }
    :mouse => {
      move_to(tab, 600, 600)
      tab.pointer_down()
      move_to(tab, 600, 660)
    }
    :finger | :finger_then_pinch => {
      tab.finger_down(css(".stage"), 300.0, 300.0)
      tab.finger_move(css(".stage"), 300.0, 330.0)
      wait(1s)
      if grip == :finger_then_pinch { tab.finger_down(css(".stage"), 500.0, 300.0, finger: 2) }
    }
  }
}

fn saves_only_growth(tab: BrowserTab) -> Bool { whole_save(tab).is_same_drawing_as(hourglass) }

test "whatever holds any tool down, growth is saved without the stroke, and giving up costs none" {
  set_time_limit(240s)
  (grip, tool) = (each(Grip.all), each(Tool.root, Tool.stone, Tool.eraser, Tool.water, Tool.dry))
  tab = slowed(open_sketch(hourglass))
  tab.click(tool.title)
  put_tool_down(tab, grip)
  for _ in 0..2 {
    shown = time_shown(tab)
    wait(15s)
    expect time_saved(tab) > shown and saves_only_growth(tab)
  }

  // Fingers are given up by a pen that takes over.
  shown = time_shown(tab)
  if grip is :key | :mouse { tab.press("escape") } else { tab.click("Move") }
  expect time_shown(tab) >= shown
  wait(15s)
  expect time_saved(tab) > shown and saves_only_growth(tab) and tab.is_disabled("Undo")
}
