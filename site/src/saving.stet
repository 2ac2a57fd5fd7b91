// Keeps the drawing in the browser, so that it's there after a reload and the same in every tab.
import storage
import ./rules/forest { Forest }
import ./sketch { Sketch }
import ./studio

live slot = storage.slot("sketch", Sketch {}, on.outside_change: follow_other_tab())

// Only the tab that made the latest edit saves, so one that's left open can't overwrite new work.
var has_latest_edit = false

pub fn saved_forest() -> Forest? { @slot.found?.restore() }

pub fn save_edit() {
  @has_latest_edit = true
  @slot.set(Sketch.of(studio.forest))
}

// The veins go on changing between edits.
task save_growth {
  run while @has_latest_edit and not studio.forest.trees.is_empty() and not @slot.has_failed

  loop {
    await sleep(10s)
    if studio.gesture is none { save_edit() }
  }
}

// A gesture that's under way here will be the later edit, so it's left to finish.
fn follow_other_tab() {
  if studio.gesture is not none { return }
  @has_latest_edit = false
  studio.adopt(saved_forest() else return)
}
