// Keeps the drawing in the browser, so that it's there after a reload and the same in every tab.
import json
import storage
import widgets/toasts
import ./clock
import ./rules/forest { Forest }
import ./sketch { Sketch }
import ./studio

const save_key = "sketch"

live slot = storage.slot(save_key, Sketch {}, on.outside_change: follow_other_tab())

// Once a save has failed, the slot holds on to what it couldn't save, and is deaf to other tabs.
live other_tabs = storage.watch(save_key, on.outside_change: if @slot.has_failed { catch_up() })

// The save that this tab last read or wrote, and whether it was this tab that wrote it.
var last_seen = @slot.found
var wrote_last = false

var has_unsaved_edit = false
live is_busy = @has_unsaved_edit or studio.has_open_stroke()

// The age of the latest save that had all of this tab's growth.
var saved_age = 0

// Of two forests, the older wins. A tab saves its growth only if it's ahead of the save, and takes
// on the save's only if it's behind.
type Standing = behind | level | ahead

fn standing_to(saved: Sketch) -> Standing {
  age = studio.forest.age
  if age < saved.age { :behind } else if age > saved.age { :ahead } else { :level }
}

pub fn has_save() -> Bool { @slot.found is not none }
pub fn saved_forest() -> Forest? { @slot.found?.restore() }

// If another tab turns out to have edited first, its drawing is kept, and this edit isn't.
pub fn save_edit() {
  @has_unsaved_edit = true
  catch_up()
  if @has_unsaved_edit { write() }
}

// The notice goes when this task stops, which is once the save has been replaced.
task warn_of_unreadable_save {
  run while @slot.is_unreadable

  notice = "The saved drawing couldn't be read. Your next edit will replace it."
  _ = await toasts.show_with_button(notice, "OK", kind: :warning, duration: 0s)
}

// The veins go on changing between edits. The tab that saved last goes on saving them, and the
// others wait a little longer, so that one takes over only if that tab has stopped or is slower.
task save_growth {
  run while @slot.found is not none and not @slot.has_failed
  restart on @saved_age

  loop {
    await sleep(if @wrote_last { 10s } else { 15s })
    catch_up()
    if @slot.found is some(saved) and standing_to(saved) == :ahead { write() }
  }
}

// Another tab's growth doesn't disturb an edit or a paused picture, but is taken on afterward.
task follow_growth {
  run while not @is_busy and not clock.is_paused
  restart on @last_seen

  if @last_seen is some(saved) and standing_to(saved) == :behind {
    studio.adopt_growth(saved.restore())
  }
}

// A tab that the browser has frozen isn't told of other tabs' saves.
task catch_up_when_shown {
  loop {
    await Window.wait_for(["visibilitychange"])
    catch_up()
  }
}

fn catch_up() {
  if @slot.has_failed { follow_other_tab() } else { @slot.read_again() }
}

fn newest_save() -> Sketch? {
  if not @slot.has_failed { return @slot.found }
  json.try_decode<Sketch>(try Storage.get(:local, save_key))
}

fn write() {
  edition = (@last_seen?.edition else 0) +% (if @has_unsaved_edit { 1 } else { 0 })
  forest = studio.finished_forest()
  @slot.set(Sketch { ..Sketch.of(forest), edition })
  if @slot.has_failed { return }
  @last_seen = @slot.found
  @wrote_last = true
  @has_unsaved_edit = false
  @saved_age = forest.age
}

// Another tab's edit may stand for hours of work, so it comes before a stroke that's under way
// here.
fn follow_other_tab() {
  saved = newest_save() else return
  if saved == @last_seen { return }
  is_edit = not (@last_seen is some(seen) and seen.is_same_drawing_as(saved))
  @last_seen = saved
  @wrote_last = false
  if is_edit {
    if @is_busy {
      // After a failed save this comes while the person is in the other tab, so it waits for them.
      duration = if @slot.has_failed { 0s } else { 5s }
      toasts.show(
        "Another tab changed the drawing first, so that change wasn't kept.",
        duration: duration,
      )
    }

    studio.adopt_edit(saved.restore())
    @has_unsaved_edit = false
  }

  if standing_to(saved) != :ahead { @saved_age = saved.age }
}
