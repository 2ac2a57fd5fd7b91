import test_tabs { becomes_true, css, wait }
import ./helpers {
  choose_scene, click_at, click_stones, drag_along_the_roots, drag_through, faded_roots, figure,
  join_the_pair, kept_count, move_to, open_another_tab, open_bare_soil, open_paused, open_save,
  paused, plant_a_pair, saved_sketch, shading_at, shows_root, shows_stone, stones, store_sketch,
  sugars,
}
import ./rules/ground { Across }
import ./sketch { SavedTree }

with test_tabs

test "a drawing is there after a reload, as its last Undo left it" {
  tab = open_bare_soil()
  for y in [500, 540, 800] { drag_through(tab, [(400, y), (700, y)]) }
  tab.click("Undo")
  tab.reload()
  wait(200ms)
  expect shows_root(tab, 450, 540)
    and not shows_root(tab, 450, 800)
    and figure(tab, "threads") == 186
}

test "cords that grew after the last edit are saved too" {
  set_time_limit(120s)
  tab = open_bare_soil()
  plant_a_pair(tab)
  join_the_pair(tab)
  expect figure(tab, "cords") == 0
  wait(11s)
  tab.reload()
  expect figure(tab, "cords") > 0 and tab.count(css(".tag.shade")) == 1
}

test "cords that grow after a reload are saved, though nothing has been edited since" {
  set_time_limit(120s)
  tab = open_bare_soil()
  plant_a_pair(tab)
  join_the_pair(tab)
  tab.reload()
  expect figure(tab, "cords") == 0
  wait(16s)
  tab.reload()
  expect figure(tab, "cords") > 0
}

test "two tabs take turns with one drawing, and neither loses the other's work" {
  set_time_limit(120s)
  first = open_bare_soil()
  click_at(first, 400, 200)
  second = open_another_tab()
  drag_through(second, [(900, 700), (1100, 700)])
  expect shows_root(first, 1000, 700) and first.is_disabled("Undo")
  wait(11s)
  expect second.is_enabled("Undo")
    and shows_root(second, 1000, 700)
    and second.count(css(".tag")) == 1
}

test "a stroke that was left unfinished in one tab doesn't wipe out what's drawn in another" {
  set_time_limit(120s)
  first = open_bare_soil()
  second = open_another_tab()
  move_to(first, 600, 600)
  first.pointer_down()
  first.hide()
  drag_through(second, [(900, 700), (1100, 700)])
  first.show()
  first.pointer_up()
  wait(200ms)
  expect shows_root(second, 1000, 700) and second.is_enabled("Undo")
  expect shows_root(first, 1000, 700)
}

type Doing = nothing | stroke | idle_eraser
type Next = wait | let_go | give_up | undo | draw

// A drawing with a tree, so that time passes in it, and with a dot to know it by.
fn marked_drawing(mark: Across) -> Sketch {
  Sketch {
    knots: [(200, 300, 30, none, 200), (mark, 900, 30, none, none)],
    trees: [SavedTree { foot: 0, light: :sun, sugar: 30 }],
  }
}

// A tab that the browser has frozen isn't told of other tabs' saves.
test "whatever a tab is doing, it never saves over another tab's edit that it hasn't shown" {
  set_time_limit(240s)
  (doing, is_heard) = (each(Doing.all), each(true, false))
  tab = open_bare_soil()
  tab.set_frame_rate(1)
  click_at(tab, 200, 200)
  for i, next in Next.all {
    tab.press("r")
    drag_through(tab, [(600, 500), (640, 500)])
    if doing == :idle_eraser { tab.press("e") }
    move_to(tab, 800, 600)
    if doing != :nothing { tab.pointer_down() }
    mark = 1000 + 50 * i
    store_sketch(tab, marked_drawing(mark), is_heard: is_heard)

    if next == :give_up { tab.press("escape") }
    if next == :undo { tab.press("ctrl+z") }
    if next == :wait { wait(16s) }
    if doing != :nothing { tab.pointer_up() }
    if next == :draw { click_at(tab, 600, 700) }
    wait(16s)
    expect saved_sketch(tab).knots.has((mark, 900, 30, none, none))
  }
}

type Editor = closed | hidden | paused | running

test "growth is saved by whichever tab is running, and costs the tab that drew it nothing" {
  set_time_limit(240s)
  editor = open_bare_soil()
  watcher = open_another_tab()
  for tab in [editor, watcher] { tab.set_frame_rate(2) }
  click_at(editor, 400, 200)
  state = each(Editor.all)
  match state {
    :closed => editor.close()
    :hidden => editor.hide()
    :paused => editor.click("Pause")
    :running => {}
  }

  // A seedling has 30 sugar, and at this frame rate gains about one a second.
  wait(41s)
  shown = sugars(watcher)[0]
  expect shown > 50 and saved_sketch(watcher).trees[0].sugar >= shown - 8
  if state == :closed { return }
  expect editor.is_enabled("Undo")
  expect if state == :paused { sugars(editor)[0] < 33 } else { sugars(editor)[0] >= shown - 8 }
}

test "a tab that missed an edit catches up when it's shown, or else says that its own wasn't kept" {
  tab = open_bare_soil()
  tab.hide()
  store_sketch(tab, marked_drawing(1000), is_heard: false)
  tab.show()
  wait(200ms)
  expect tab.count(css(".tag")) == 1
  tab.store(:local, "sketch", "\{}", is_heard: false)
  drag_through(tab, [(600, 500), (700, 500)])
  expect tab.is_visible(not_kept)
  expect tab.count(css(".tag")) == 0 and not shows_root(tab, 650, 500)
}

test "a stroke is kept if another tab saves only its growth meanwhile" {
  tab = open_paused(marked_drawing(1000))
  tab.click("Play")
  move_to(tab, 600, 500)
  tab.pointer_down()
  grown = Sketch { ..marked_drawing(1000), trees: [SavedTree { foot: 0, light: :sun, sugar: 60 }] }
  store_sketch(tab, grown, is_heard: each(true, false))
  move_to(tab, 700, 500)
  tab.pointer_up()
  expect saved_sketch(tab).knots.size == 2 + 11
}

test "a save that can't be read gives the grove" {
  set_time_limit(120s)
  tab = open_save(`{"stones": [[5, 5, 5]]}`)
  expect tab.count(css(".tag")) == 6
}

const unreadable = "The saved drawing couldn't be read. Your next edit will replace it."

test "an unreadable save gets a notice, and a first visit doesn't" {
  set_time_limit(120s)
  text = each(none, some("not a sketch"))
  tab = open_save(text)
  expect tab.count(css(".tag")) == 6 and tab.is_visible(unreadable) == (text is not none)
}

test "whatever is wrong with a save, the page says so for as long as the grove stands in for it" {
  set_time_limit(240s)
  (text, is_readable) = each(
    ("", false),
    ("[1]", false),
    (`{"stones": [[500, 500, 50`, false),
    (`{"stones": [[500, 500, 5]]}`, false),
    (`{"trees": [{"foot": 0, "light": "dusk", "sugar": 5}]}`, false),
    (`{"stones": [[500, 500, 50]]}`, true),
  )
  tab = open_save(text, setup: paused)
  tab.set_frame_rate(1)
  wait(12s)
  expect tab.count(css(".tag")) == (if is_readable { 0 } else { 6 })
  expect tab.is_visible(unreadable) != is_readable
  click_at(tab, 100, 500)
  expect becomes_true(2s, () => not tab.is_visible(unreadable))
  expect saved_sketch(tab).knots.has((100, 500, 85, none, none))
}

test "the grove that stands in for a missing or unreadable save isn't saved until it's edited" {
  set_time_limit(120s)
  text = each(none, some("not a sketch"))
  tab = open_save(text)
  tab.set_frame_rate(1)
  wait(16s)
  expect tab.stored(:local, "sketch") == text
}

const not_kept = "Another tab changed the drawing first, so that change wasn't kept."

test "after a failed save, a tab doesn't wipe out what another has drawn" {
  set_time_limit(120s)
  first = open_bare_soil()
  second = open_another_tab()
  first.set_storage_full(true)
  drag_through(first, [(200, 600), (240, 600)])
  first.set_storage_full(false)
  drag_through(second, [(1000, 800), (1040, 800)])
  drag_through(first, [(200, 400), (240, 400)])
  expect shows_root(first, 1006, 800) and shows_root(second, 1006, 800)
  expect saved_sketch(first).knots.map(knot => knot.1) == List.filled(5, 800) + List.filled(5, 400)
  expect first.is_visible(not_kept)
}

type Change = nothing | growth | drawing

// When a tab can first learn of another's save.
type News = at_once | when_shown | at_next_edit

test "whichever save has failed, another tab's edit wins, and otherwise the next edit saves all" {
  set_time_limit(240s)
  (failed, others) = (each(Change.growth, Change.drawing), each(Change.all))
  news = if others == :nothing { News.at_once } else { each(News.all) }
  tab = open_paused(marked_drawing(1000))
  tab.set_frame_rate(1)
  tab.click("Play")
  tab.set_storage_full(true)
  if failed == :growth { wait(16s) } else { click_at(tab, 500, 500) }
  tab.set_storage_full(false)
  expect tab.is_visible("Your changes couldn't be saved on this device.")

  // The person goes to the other tab, and stays there for longer than a passing notice lasts.
  if news != :at_next_edit { tab.hide() }
  theirs = Sketch {
    ..marked_drawing(if others == :drawing { 1100 } else { 1000 }),
    trees: [SavedTree { foot: 0, light: :sun, sugar: 60 }],
  }

  if others != :nothing { store_sketch(tab, theirs, is_heard: news == :at_once) }

  wait(20s)
  if news != :at_next_edit { tab.show() }
  for x in [600, 700] { click_at(tab, x, 500) }

  loses_first = others == :drawing and failed == :drawing
  loses_next = others == :drawing and news == :at_next_edit
  var marks: List<Across> = [200, theirs.knots[1].0]
  if failed == :drawing and not loses_first { marks.push(500) }
  if not loses_next { marks.push(600) }
  expect saved_sketch(tab).knots.map(knot => knot.0) == marks + [700]
  expect tab.is_visible(not_kept) == (loses_first or loses_next)
}

test "a tab whose save failed, and that has then followed another, can go back to an old drawing" {
  tab = open_bare_soil()
  tab.set_storage_full(true)
  click_at(tab, 500, 500)
  if each(false, true) { tab.press("ctrl+z") }
  tab.set_storage_full(false)
  store_sketch(tab, marked_drawing(1000))
  choose_scene(tab, "Bare soil")
  tab.click("Replace")
  expect saved_sketch(tab) == Sketch {}
}

test "watering and drying reach a paused tab, and outlast its edit and a reload" {
  set_time_limit(120s)
  first = open_paused(faded_roots())
  second = open_another_tab(setup: paused)
  expect second.is_visible("Play") and shading_at(second, 380, 730) < 100
  drag_along_the_roots(first, "Water")
  expect shading_at(second, 380, 730) > 500
    and figure(second, "threads") == figure(first, "threads")
  drag_through(second, [(1000, 900), (1040, 900)])
  first.reload()
  wait(200ms)
  expect shows_root(first, 1006, 900) and kept_count(first) == 246
  drag_along_the_roots(first, "Dry")
  expect second.is_disabled("Undo")
  click_at(second, 1200, 900)
  expect saved_sketch(first).wet.is_empty() and saved_sketch(first).threads.size > 246
}

test "making up what a wet point lacks is an edit to another tab too" {
  dots = Sketch {
    knots: [(400, 700, 85, none, none), (400, 760, 85, none, none)],
    wet: [(0, []), (1, [])],
  }

  first = open_paused(dots)
  second = open_another_tab(setup: paused)
  expect figure(second, "threads") == 0
  drag_along_the_roots(first, "Water")
  expect figure(second, "threads") == 1
}

test "a stone's move is one step to undo, outlasts a reload, and reaches a paused tab" {
  set_time_limit(120s)
  first = open_bare_soil()
  second = open_another_tab(setup: paused)
  click_stones(first, [(1000, 600)])
  drag_through(first, [(1020, 610), (1220, 810)])
  expect stones(first) == [(1200, 800, 42)]
  expect shows_stone(first, 1200, 800) and not shows_stone(first, 1000, 600)
  first.click("Undo")
  expect stones(first) == [(1000, 600, 42)]
  first.click("Redo")
  first.reload()
  wait(200ms)
  expect second.is_visible("Play") and stones(first) == [(1200, 800, 42)]
  for tab in [first, second] {
    expect shows_stone(tab, 1200, 800) and not shows_stone(tab, 1000, 600)
  }
}

test "if another tab edits the stones while one is held, letting go moves none of them" {
  tab = open_paused(Sketch { stones: [(400, 600, 42), (1000, 600, 42)] })
  tab.click("Stone")
  move_to(tab, 400, 600)
  tab.pointer_down()
  move_to(tab, 600, 800)
  theirs = Sketch { stones: [(1000, 600, 42), (410, 600, 60)] }
  store_sketch(tab, theirs, is_heard: each(true, false))
  tab.pointer_up()
  wait(200ms)
  expect saved_sketch(tab) == theirs and tab.is_visible(not_kept)
  expect shows_stone(tab, 410, 600) and not shows_stone(tab, 600, 800)
}
