// Tabs share one drawing. None loses another's edit, and only an edit turns the forest's time back.
import test_tabs { BrowserTab, becomes_true, css, wait }
import ./growth/fixtures { pass_time }
import ./growth/noise { Dice }
import ./growth/scenes { Scene }
import ./helpers {
  Setup, choose_scene, click_at, click_stones, color_at, drag_along_the_roots, drag_through,
  faded_roots, figure, hourglass, is_grown, is_young, kept_count, marks, move_to, open_another_tab,
  open_bare_soil, open_joined_trees, open_paused, open_sketch, paused, saved_sketch, shading_at,
  shows_root, shows_stone, slowed, stones, store_sketch, sugars, time_saved, time_shown,
}
import ./rules/ground { Across }
import ./sketch { SavedTree, Sketch }

with test_tabs

const not_kept = "Another tab changed the drawing first, so that change wasn't kept."

test "two tabs take turns with one drawing, and neither loses the other's work" {
  set_time_limit(120s)
  first = open_bare_soil()
  click_at(first, 400, 200)
  second = open_another_tab()
  drag_through(second, [(900, 700), (1100, 700)])
  expect shows_root(first, 1000, 700) and first.is_disabled("Undo")
  wait(11s)
  expect second.is_enabled("Undo")
    and shows_root(second, 1000, 700)
    and second.count(css(".tag")) == 1
}

test "a stroke that was left unfinished in one tab doesn't wipe out what's drawn in another" {
  set_time_limit(120s)
  first = open_bare_soil()
  second = open_another_tab()
  move_to(first, 600, 600)
  first.pointer_down()
  first.hide()
  drag_through(second, [(900, 700), (1100, 700)])
  first.show()
  first.pointer_up()
  wait(200ms)
  expect shows_root(second, 1000, 700) and second.is_enabled("Undo")
  expect shows_root(first, 1000, 700)
}

type Doing = nothing | stroke | idle_eraser
type Next = wait | let_go | give_up | undo | draw

// A drawing with a tree, so that time passes in it, and with a dot to know it by.
fn marked_drawing(mark: Across) -> Sketch {
  Sketch {
    knots: [(200, 300, 30, none, 200), (mark, 900, 30, none, none)],
    trees: [SavedTree { foot: 0, light: :sun, sugar: 30 }],
  }
}

// A tab that the browser has frozen isn't told of other tabs' saves.
test "whatever a tab is doing, it never saves over another tab's edit that it hasn't shown" {
  set_time_limit(240s)
  (doing, is_heard) = (each(Doing.all), each(true, false))
  tab = open_bare_soil()
  tab.set_frame_rate(1)
  click_at(tab, 200, 200)
  for i, next in Next.all {
    tab.press("r")
    drag_through(tab, [(600, 500), (640, 500)])
    if doing == :idle_eraser { tab.press("e") }
    move_to(tab, 800, 600)
    if doing != :nothing { tab.pointer_down() }
    mark = 1000 + 50 * i
    store_sketch(tab, marked_drawing(mark), is_heard: is_heard)

    if next == :give_up { tab.press("escape") }
    if next == :undo { tab.press("ctrl+z") }
    if next == :wait { wait(16s) }
    if doing != :nothing { tab.pointer_up() }
    if next == :draw { click_at(tab, 600, 700) }
    wait(16s)
    expect saved_sketch(tab).knots.has((mark, 900, 30, none, none))
  }
}

test "a tab that missed an edit catches up when it's shown, or else says that its own wasn't kept" {
  tab = open_bare_soil()
  tab.hide()
  store_sketch(tab, marked_drawing(1000), is_heard: false)
  tab.show()
  wait(200ms)
  expect tab.count(css(".tag")) == 1
  tab.store(:local, "sketch", "\{}", is_heard: false)
  drag_through(tab, [(600, 500), (700, 500)])
  expect tab.is_visible(not_kept)
  expect tab.count(css(".tag")) == 0 and not shows_root(tab, 650, 500)
}

test "a stroke is kept if another tab saves only its growth meanwhile" {
  tab = open_paused(marked_drawing(1000))
  tab.click("Play")
  move_to(tab, 600, 500)
  tab.pointer_down()
  grown = Sketch { ..marked_drawing(1000), trees: [SavedTree { foot: 0, light: :sun, sugar: 60 }] }
  store_sketch(tab, grown, is_heard: each(true, false))
  move_to(tab, 700, 500)
  tab.pointer_up()
  expect saved_sketch(tab).knots.size == 2 + 11
}

test "after a failed save, a tab doesn't wipe out what another has drawn" {
  set_time_limit(120s)
  first = open_bare_soil()
  second = open_another_tab()
  first.set_storage_full(true)
  drag_through(first, [(200, 600), (240, 600)])
  first.set_storage_full(false)
  drag_through(second, [(1000, 800), (1040, 800)])
  drag_through(first, [(200, 400), (240, 400)])
  expect shows_root(first, 1006, 800) and shows_root(second, 1006, 800)
  expect saved_sketch(first).knots.map(knot => knot.1) == List.filled(5, 800) + List.filled(5, 400)
  expect first.is_visible(not_kept)
}

type Change = nothing | growth | drawing

// When a tab can first learn of another's save.
type News = at_once | when_shown | at_next_edit

test "whichever save has failed, another tab's edit wins, and otherwise the next edit saves all" {
  set_time_limit(240s)
  (failed, others) = (each(Change.growth, Change.drawing), each(Change.all))
  news = if others == :nothing { News.at_once } else { each(News.all) }
  tab = open_paused(marked_drawing(1000))
  tab.set_frame_rate(1)
  tab.click("Play")
  tab.set_storage_full(true)
  if failed == :growth { wait(16s) } else { click_at(tab, 500, 500) }
  tab.set_storage_full(false)
  expect tab.is_visible("Your changes couldn't be saved on this device.")

  // The person goes to the other tab, and stays there for longer than a passing notice lasts.
  if news != :at_next_edit { tab.hide() }
  theirs = Sketch {
    ..marked_drawing(if others == :drawing { 1100 } else { 1000 }),
    trees: [SavedTree { foot: 0, light: :sun, sugar: 60 }],
  }

  if others != :nothing { store_sketch(tab, theirs, is_heard: news == :at_once) }

  wait(20s)
  if news != :at_next_edit { tab.show() }
  for x in [600, 700] { click_at(tab, x, 500) }

  loses_first = others == :drawing and failed == :drawing
  loses_next = others == :drawing and news == :at_next_edit
  var marks: List<Across> = [200, theirs.knots[1].0]
  if failed == :drawing and not loses_first { marks.push(500) }
  if not loses_next { marks.push(600) }
  expect saved_sketch(tab).knots.map(knot => knot.0) == marks + [700]
  expect tab.is_visible(not_kept) == (loses_first or loses_next)
}

test "a tab whose save failed, and that has then followed another, can go back to an old drawing" {
  tab = open_bare_soil()
  tab.set_storage_full(true)
  click_at(tab, 500, 500)
  if each(false, true) { tab.press("ctrl+z") }
  tab.set_storage_full(false)
  store_sketch(tab, marked_drawing(1000))
  choose_scene(tab, "Bare soil")
  tab.click("Replace")
  expect saved_sketch(tab) == Sketch {}
}

test "watering and drying reach a paused tab, and outlast its edit and a reload" {
  set_time_limit(120s)
  first = open_paused(faded_roots())
  second = open_another_tab(setup: paused)
  expect second.is_visible("Play") and shading_at(second, 380, 730) < 100
  drag_along_the_roots(first, "Water")
  expect shading_at(second, 380, 730) > 500
    and figure(second, "threads") == figure(first, "threads")
  drag_through(second, [(1000, 900), (1040, 900)])
  first.reload()
  wait(200ms)
  expect shows_root(first, 1006, 900) and kept_count(first) == 246
  drag_along_the_roots(first, "Dry")
  expect second.is_disabled("Undo")
  click_at(second, 1200, 900)
  expect saved_sketch(first).wet.is_empty() and saved_sketch(first).threads.size > 246
}

test "making up what a wet point lacks is an edit to another tab too" {
  dots = Sketch {
    knots: [(400, 700, 85, none, none), (400, 760, 85, none, none)],
    wet: [(0, []), (1, [])],
  }

  first = open_paused(dots)
  second = open_another_tab(setup: paused)
  expect figure(second, "threads") == 0
  drag_along_the_roots(first, "Water")
  expect figure(second, "threads") == 1
}

test "a stone's move is one step to undo, outlasts a reload, and reaches a paused tab" {
  set_time_limit(120s)
  first = open_bare_soil()
  second = open_another_tab(setup: paused)
  click_stones(first, [(1000, 600)])
  drag_through(first, [(1020, 610), (1220, 810)])
  expect stones(first) == [(1200, 800, 42)]
  expect shows_stone(first, 1200, 800) and not shows_stone(first, 1000, 600)
  first.click("Undo")
  expect stones(first) == [(1000, 600, 42)]
  first.click("Redo")
  first.reload()
  wait(200ms)
  expect second.is_visible("Play") and stones(first) == [(1200, 800, 42)]
  for tab in [first, second] {
    expect shows_stone(tab, 1200, 800) and not shows_stone(tab, 1000, 600)
  }
}

test "if another tab edits the stones while one is held, letting go moves none of them" {
  tab = open_paused(Sketch { stones: [(400, 600, 42), (1000, 600, 42)] })
  tab.click("Stone")
  move_to(tab, 400, 600)
  tab.pointer_down()
  move_to(tab, 600, 800)
  theirs = Sketch { stones: [(1000, 600, 42), (410, 600, 60)] }
  store_sketch(tab, theirs, is_heard: each(true, false))
  tab.pointer_up()
  wait(200ms)
  expect saved_sketch(tab) == theirs and tab.is_visible(not_kept)
  expect shows_stone(tab, 410, 600) and not shows_stone(tab, 600, 800)
}

type Editor = closed | hidden | paused | running

test "growth is saved by whichever tab is running, and costs the tab that drew it nothing" {
  set_time_limit(240s)
  editor = open_bare_soil()
  watcher = open_another_tab()
  for tab in [editor, watcher] { tab.set_frame_rate(2) }
  click_at(editor, 400, 200)
  state = each(Editor.all)
  match state {
    :closed => editor.close()
    :hidden => editor.hide()
    :paused => editor.click("Pause")
    :running => {}
  }

  // A seedling has 30 sugar, and at this frame rate gains about one a second.
  wait(41s)
  shown = sugars(watcher)[0]
  expect shown > 50 and saved_sketch(watcher).trees[0].sugar >= shown - 8
  if state == :closed { return }
  expect editor.is_enabled("Undo")
  expect if state == :paused { sugars(editor)[0] < 33 } else { sugars(editor)[0] >= shown - 8 }
}

fn open_and_leave_paused() -> BrowserTab {
  tab = open_another_tab()
  wait(2s)
  tab.click("Pause")
  tab.hide()
  tab
}

test "a paused tab doesn't wipe out the veins that another has grown" {
  set_time_limit(960s)
  first = open_joined_trees()
  _ = open_and_leave_paused()
  wait(3m)
  first.hide()
  wait(30s)
  first.show()
  wait(200ms)
  expect is_grown(first)
  first.reload()
  expect is_grown(first)
}

test "a paused tab holds its picture still, and goes on from the save once it's played" {
  set_time_limit(960s)
  first = open_joined_trees()
  second = open_and_leave_paused()
  threads = figure(second, "threads")
  wait(4m)
  first.close()
  second.show()
  wait(30s)
  expect figure(second, "threads") == threads and not is_grown(second)
  second.click("Play")
  wait(20s)
  second.reload()
  expect is_grown(second)
}

table Pace | is_paused: Bool | is_hidden: Bool | is_fast: Bool {
  running  | false           | false           | false
  fast     | false           | false           | true
  paused   | true            | false           | false
  hidden   | false           | true            | false
  put_away | true            | true            | false
}

fn change_pace(tab: BrowserTab, from: Pace, to: Pace) {
  if from.is_hidden { tab.show() }
  if from.is_fast != to.is_fast { tab.press("f") }
  if tab.is_visible("Play") != to.is_paused { tab.press("p") }
  if to.is_hidden { tab.hide() }
}

// Each turn gives each of two tabs a pace, for some seconds.
data Turn { paces: [Pace; 2], seconds: Int }

fn expect_time_to_go_on(turns: [Turn]) {
  tabs = [slowed(open_sketch(hourglass)), slowed(open_another_tab())]
  var paces = [Pace.running; 2], shown = [0; 2], saved = 0, furthest = List<Int>()
  for turn in turns {
    for i, tab in tabs { change_pace(tab, paces[i], turn.paces[i]) }
    paces = turn.paces
    for second in 0..turn.seconds {
      wait(1s)
      for i, tab in tabs {
        now = time_shown(tab)
        expect now >= shown[i]
        if paces[i].is_paused and second > 0 { expect now == shown[i] }
        shown[i] = now
      }

      now = time_saved(tabs[0])
      expect now >= saved
      saved = now

      // Whatever a tab showed over 15 seconds ago has been saved.
      furthest.push(max(shown[0], shown[1]))
      if furthest.size > 16 { expect saved >= furthest[furthest.size - 17] }
    }
  }
}

fn any_pace(edit dice: Dice) -> Pace { Pace.all[dice.below(Pace.all.size)] }

// A session takes seconds in a browser, so there are only a few, and they're drawn from seeds.
test "however two tabs run, pause and hide, the save keeps up, and nothing goes back in time" {
  set_time_limit(240s)
  var dice = Dice(each(0..6))
  expect_time_to_go_on(List.filled_by(8, _ => Turn {
    paces: [any_pace(edit dice), any_pace(edit dice)],
    seconds: 1 + dice.below(20),
  }))
}

test "a tab that gets ahead of another keeps its lead, whether it then goes on or stops" {
  set_time_limit(240s)
  (other, later) = (each(Pace.running, Pace.put_away), each(Pace.fast, Pace.paused, Pace.hidden))
  expect_time_to_go_on([
    Turn { paces: [other, :fast], seconds: 20 },
    Turn { paces: [other, later], seconds: 20 },
    Turn { paces: [:running, later], seconds: 17 },
  ])
}

test "an edit in a paused tab applies to the picture that it shows, in every tab" {
  set_time_limit(120s)
  (first, second) = (slowed(open_sketch(hourglass)), slowed(open_another_tab()))
  second.press("p")
  paused_at = time_shown(second)
  wait(31s)
  first.press("p")
  expect time_saved(first) > paused_at + 20
  click_at(second, 1000, 600)
  expect [time_shown(first), time_shown(second), time_saved(first)] == [paused_at; 3]
  expect saved_sketch(first).knots.size == hourglass.knots.size + 1
}

test "New is an edit to another tab, even if it lays out the scene that was already there" {
  set_time_limit(120s)
  var forest = Scene.whorl.grow()
  fresh = forest.web.threads.size
  pass_time(edit forest, 1m)
  first = open_paused(Sketch.of(forest))
  second = open_another_tab(setup: Setup { is_paused: each(false, true) })
  expect figure(second, "threads") < fresh - 500
  choose_scene(first, "Two whorls")
  first.click("Replace")
  wait(100ms)
  expect (figure(second, "threads") - fresh).abs() < 100
}

// A lone point covers too little of its pixel to show as a root.
fn shows_dot(tab: BrowserTab) -> Bool { color_at(tab, "web", 1200, 800).a > 0 }

test "a tab takes on another's growth only once its own stroke has been given up" {
  set_time_limit(240s)
  first = open_joined_trees()
  move_to(first, 1200, 800)
  first.press_in(css(".stage"), "space")
  first.hide()
  second = open_another_tab()
  second.click("Fast forward")
  wait(75s)
  second.close()
  first.show()
  wait(2s)
  expect is_young(first) and shows_dot(first)
  first.press("escape")
  expect becomes_true(1s, () => is_grown(first))
  first.reload()
  wait(200ms)
  expect is_grown(first) and not shows_dot(first) and not marks(first).has((1200, 800))
}
