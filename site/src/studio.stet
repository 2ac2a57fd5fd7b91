// The drawing that's open, and every way in which it changes.
import extra/undo { History }
import widgets/toasts
import ./growth/life { Life }
import ./growth/scenes { Scene }
import ./rules/forest { Forest }
import ./rules/web { Reach }
import ./saving
import ./tools { Area, Gesture, Position, Tool }

// Each step is a copy of the whole forest, so Undo also turns back time to just before the step.
const most_undo_steps = 40

pub var forest = saving.saved_forest() else Scene.grove.grow()
var life = Life(@forest)
pub var history = History<Forest>.new(max_steps: most_undo_steps)

// Whether the forest is a scene that this tab has laid out, and that nobody has edited since.
var is_untouched_scene = not saving.has_save()

// This goes up whenever the web needs to be painted from scratch.
pub var revision = 0

pub var tool = Tool.root
pub var reach: Reach = 85

// The forest without a stroke. Undo goes back to how it was `before` that began. `now` goes on
// growing beside the one that shows, so that it can be saved, or take its place.
pub type Fallback { before: Forest, now: Forest, life: Life }

// A stroke is one use of any tool. It's open until it has been kept or given up.
pub type StrokeState =
  | closed
  | tool_down(gesture: Gesture, fallback: Fallback)
  | set_aside(fallback: Fallback)  // The tool has stopped, and what it did still shows.

pub var stroke = StrokeState.closed

pub fn has_open_stroke() -> Bool { @stroke is not :closed }
pub fn is_tool_down() -> Bool { @stroke is :tool_down(_, _) }

// The forest without any stroke that's open. It's always as old as the one that shows: both get
// every tick, and a stroke can't start or stop time, since it plants or fells only as it ends.
pub fn finished_forest() -> Forest {
  if @stroke is :tool_down(_, fallback) | :set_aside(fallback) { fallback.now } else { @forest }
}

pub fn choose(choice: Tool) { @tool = choice }
pub fn set_reach(value: Reach) { @reach = value }

pub fn tick() {
  claim identical(@forest.web.knots, old @forest.web.knots)

  @life.tick(edit @forest)
  if edit @stroke is :tool_down(_, fallback) | :set_aside(fallback) {
    fallback.life.tick(edit fallback.now)
  }
}

pub fn repaint() { @revision += 1 }

// Any stroke that's still open is kept first.
pub fn begin_stroke(at: Position, view: Area) {
  keep_stroke()
  fallback = Fallback { before: @forest, now: @forest, life: @life }
  @stroke = :tool_down(Gesture(@tool, at, @reach), fallback)
  drag(at, view)
}

pub fn drag(to: Position, view: Area) {
  if edit @stroke is :tool_down(held, _) {
    before = (@forest.web.knots.size, @forest.web.stones.size)
    held.move(edit @forest, to, view)

    // The stage paints new knots as they appear, but has to start again if anything has gone.
    if @forest.web.knots.size < before.0 or @forest.web.stones.size < before.1 { repaint() }
  }
}

// Lets go of the tool, which may place a stone or tend a tree, and keeps the stroke.
pub fn lift_and_keep_stroke(at: Position, view: Area) {
  if @stroke is :tool_down(held, _) {
    held.finish(edit @forest, at, view) catch obstacle { toasts.show(obstacle.message) }
  }

  keep_stroke()
}

// Keeps the stroke as far as it has got. What it has changed is one step to undo.
pub fn keep_stroke() {
  fallback = close_stroke() else return
  record_if_edited(fallback.before)
}

// Takes back all that the stroke did, but none of the time that has passed.
pub fn give_up_stroke() {
  fallback = close_stroke() else return
  @forest = fallback.now
  @life = fallback.life
  repaint()
}

// Stops the tool where it is, and leaves the stroke to be kept or given up later.
pub fn set_stroke_aside() { @stroke = :set_aside(close_stroke() else return) }

fn close_stroke() -> Fallback? {
  match take replace(edit @stroke, :closed) {
    :tool_down(_, fallback) | :set_aside(fallback) => fallback
    :closed => none
  }
}

// A tree's tag does what a click on the tree would.
pub fn click_tree(id: Int) {
  keep_stroke()
  before = copy @forest
  tools.click_sky(edit @forest, @tool, F64(id)) catch obstacle { toasts.show(obstacle.message) }
  record_if_edited(before)
}

pub fn start_from(scene: Scene) {
  keep_stroke()
  @history.record(replace(edit @forest, scene.grow()))
  finish_edit(is_new_scene: true)
}

// Whether the picture holds anything that New couldn't lay out again.
pub fn has_work() -> Bool {
  not @is_untouched_scene and not (@forest.web.knots.is_empty() and @forest.web.stones.is_empty())
}

pub fn undo() {
  keep_stroke()
  if @history.undo(edit @forest) { finish_edit() }
}

pub fn redo() {
  keep_stroke()
  if @history.redo(edit @forest) { finish_edit() }
}

// Takes on the same drawing as another tab has grown it.
pub fn adopt_growth(take other: Forest) {
  @forest = other
  repaint()
}

// Once another tab has edited the drawing, a stroke or an Undo from before would erase its work.
pub fn adopt_edit(take other: Forest) {
  @stroke = :closed
  @history.clear()
  @is_untouched_scene = false
  @forest = other
  repaint()
}

fn record_if_edited(take before: Forest) {
  if not tools.was_edited(before, @forest) { return }
  @history.record(before)
  finish_edit()
}

fn finish_edit(is_new_scene: Bool = false) {
  @is_untouched_scene = is_new_scene
  saving.save_edit()
  repaint()
}
