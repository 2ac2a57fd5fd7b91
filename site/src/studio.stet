// The drawing that's open, and every way in which it changes.
import extra/undo { History }
import widgets/toasts
import ./growth/life { Life }
import ./growth/scenes { Scene }
import ./rules/forest { Forest }
import ./rules/web { Reach }
import ./saving
import ./tools { Area, Gesture, Position, Tool }

// Each step is a copy of the whole forest, so Undo also turns back time to just before the step.
const most_undo_steps = 40

pub var forest = saving.saved_forest() else Scene.grove.grow()
var life = Life(@forest)
pub var history = History<Forest>.new(max_steps: most_undo_steps)

// Whether the forest is a scene that this tab has laid out, and that nobody has edited since.
var is_untouched_scene = not saving.has_save()

// This goes up whenever the web needs to be painted from scratch.
pub var revision = 0

pub var tool = Tool.root
pub var reach: Reach = 85

// The forest without a gesture. Undo goes back to how it was `before` that began. `now` goes on
// growing beside the one that shows, so that it can be saved, or take its place.
data Fallback { before: Forest, now: Forest, life: Life }

// The gesture that's under way, and what's left if it's given up.
pub var gesture: Gesture? = none
var fallback: Fallback? = none

// Whether the forest may hold a change that could still be taken back.
pub fn is_editing() -> Bool { @fallback is not none }

// The forest without that change.
pub fn finished_forest() -> Forest { @fallback?.now else @forest }

pub fn choose(choice: Tool) { @tool = choice }
pub fn set_reach(value: Reach) { @reach = value }

pub fn tick() {
  claim identical(@forest.web.knots, old @forest.web.knots)

  @life.tick(edit @forest)
  if edit @fallback is some(spare) { spare.life.tick(edit spare.now) }
}

pub fn repaint() { @revision += 1 }

pub fn press(at: Position, view: Area) {
  interrupt()
  @fallback = Fallback { before: @forest, now: @forest, life: @life }
  @gesture = Gesture(@tool, at, @reach)
  drag(at, view)
}

pub fn drag(to: Position, view: Area) {
  if edit @gesture is some(held) {
    before = (@forest.web.knots.size, @forest.web.stones.size)
    held.move(edit @forest, to, view)

    // The stage paints new knots as they appear, but has to start again if anything has gone.
    if @forest.web.knots.size < before.0 or @forest.web.stones.size < before.1 { repaint() }
  }
}

pub fn release(is_on_stage: Bool) {
  if @gesture is some(held) {
    held.finish(edit @forest, is_on_stage) catch obstacle { toasts.show(obstacle.message) }
  }

  interrupt()
}

// Stops the gesture where it is, and leaves what it has done to be kept or taken back later.
pub fn suspend() { @gesture = none }

// Ends the gesture where it is. What it has drawn or erased so far is one step to undo.
pub fn interrupt() {
  @gesture = none
  spare = @fallback.take() else return
  if tools.was_edited(spare.before, @forest) {
    @history.record(spare.before)
    finish_edit()
  }
}

// Ends the gesture, and takes back all that it did, but none of the time that has passed.
pub fn abandon() {
  @gesture = none
  spare = @fallback.take() else return
  @forest = spare.now
  @life = spare.life
  repaint()
}

// A tree's tag does what a click on the tree would.
pub fn click_tree(id: Int) {
  press(Position { x: F64(id), y: 0.0 }, tools.whole_picture)
  release(is_on_stage: true)
}

pub fn start_from(scene: Scene) {
  interrupt()
  @history.record(replace(edit @forest, scene.grow()))
  finish_edit(is_new_scene: true)
}

// Whether the picture holds anything that New couldn't lay out again.
pub fn has_work() -> Bool {
  not @is_untouched_scene and not (@forest.web.knots.is_empty() and @forest.web.stones.is_empty())
}

pub fn undo() {
  interrupt()
  if @history.undo(edit @forest) { finish_edit() }
}

pub fn redo() {
  interrupt()
  if @history.redo(edit @forest) { finish_edit() }
}

// Takes on the same drawing as another tab has grown it.
pub fn adopt_growth(take other: Forest) {
  @forest = other
  repaint()
}

// Once another tab has edited the drawing, a gesture or an Undo from before would erase its work.
pub fn adopt_edit(take other: Forest) {
  @gesture = none
  @fallback = none
  @history.clear()
  @is_untouched_scene = false
  @forest = other
  repaint()
}

fn finish_edit(is_new_scene: Bool = false) {
  @is_untouched_scene = is_new_scene
  saving.save_edit()
  repaint()
}
