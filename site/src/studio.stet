// The drawing that's open, and every way in which it changes.
import widgets/toasts
import ./growth/life { Life, ticks_per_second }
import ./growth/scenes { Scene }
import ./rules/web { Reach }
import ./tools { Gesture, Position, Tool }

pub var forest = Scene.grove.grow()

// This goes up whenever the web needs to be painted again.
pub var revision = 0

pub var tool = Tool.root
pub var reach: Reach = 70

pub var gesture: Gesture? = none

var life = Life(@forest)

pub var is_paused = Window.matches_media("(prefers-reduced-motion: reduce)")
pub var is_fast = false

// How much of the next tick has gone by, from 0 to 1.
pub var part_of_tick = 0.0

const fast_forward = 4.0

// Threads change slowly and take a while to paint, so they're painted only this often.
const seconds_per_repaint = 0.3

task pass_time {
  run while not @is_paused and not @forest.trees.is_empty()

  var last_frame = await Window.next_frame(), unpainted = 0.0
  loop {
    now = await Window.next_frame()

    // A hidden tab gets no frames, so a long gap counts as a short one.
    seconds = min(now - last_frame, 120.0) / 1000.0
    last_frame = now
    @part_of_tick += seconds * F64(ticks_per_second) * (if @is_fast { fast_forward } else { 1.0 })
    while @part_of_tick >= 1.0 {
      @life.tick(edit @forest)
      @part_of_tick -= 1.0
    }

    unpainted += seconds
    if unpainted >= seconds_per_repaint {
      @revision += 1
      unpainted = 0.0
    }
  }
}

pub fn toggle_pause() {
  @is_paused = not @is_paused
  @revision += 1
}

pub fn toggle_fast() {
  @is_fast = not @is_fast
  if @is_fast { @is_paused = false }
}

pub fn choose(choice: Tool) { @tool = choice }
pub fn set_reach(value: Reach) { @reach = value }

pub fn press(at: Position) {
  @gesture = Gesture(@tool, at, @reach)
  drag(at)
}

pub fn drag(to: Position) {
  if edit @gesture is some(held) {
    held.move(edit @forest, to)
    @revision += 1
  }
}

pub fn release() {
  held = @gesture.take() else return
  held.finish(edit @forest) catch obstacle { toasts.show(obstacle.message) }
  @revision += 1
}

// A tree's tag does what a click on the tree would.
pub fn click_tree(id: Int) {
  press(Position { x: F64(id), y: 0.0 })
  release()
}

pub fn start_from(scene: Scene) {
  @gesture = none
  @forest = scene.grow()
  @revision += 1
}
