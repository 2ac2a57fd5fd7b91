// Keeps the drawing in the browser, so that it's there after a reload and the same in every tab.
import storage
import widgets/toasts
import ./rules/forest { Forest }
import ./sketch { Sketch }
import ./studio

live slot = storage.slot("sketch", Sketch {}, on.outside_change: follow_other_tab())

// The save that this tab last read or wrote.
var last_seen = @slot.found

var has_unsaved_edit = false

// Only the tab that made the latest edit saves its growth.
var has_latest_edit = false

pub fn saved_forest() -> Forest? { @slot.found?.restore() }

// If another tab turns out to have edited first, its drawing is kept, and this edit isn't.
pub fn save_edit() {
  @has_unsaved_edit = true
  @slot.read_again()
  if @has_unsaved_edit { write() }
}

// The veins go on changing between edits.
task save_growth {
  run while @has_latest_edit and not studio.forest.trees.is_empty() and not @slot.has_failed

  loop {
    await sleep(10s)
    @slot.read_again()
    if @has_latest_edit and studio.gesture is none { write() }
  }
}

// A tab that the browser has frozen isn't told of other tabs' saves.
task catch_up_when_shown {
  loop {
    await Window.wait_for(["visibilitychange"])
    @slot.read_again()
  }
}

fn write() {
  @slot.set(Sketch.of(studio.forest))
  @last_seen = @slot.found
  @has_unsaved_edit = false
  @has_latest_edit = true
}

// Another tab's edit may stand for hours of work, so it comes before a stroke that's under way
// here. Its growth doesn't.
fn follow_other_tab() {
  @has_latest_edit = false
  saved = @slot.found else return
  is_busy = @has_unsaved_edit or studio.gesture is not none
  is_edit = not (@last_seen is some(seen) and seen.is_same_drawing_as(saved))
  @last_seen = saved
  if is_busy and not is_edit { return }
  if is_busy {
    toasts.show("Another tab changed the drawing first, so that change wasn't kept.")
  }

  @has_unsaved_edit = false
  studio.adopt(saved.restore())
}
