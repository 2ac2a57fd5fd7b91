// The drawing that's open, and every way in which it changes.
import widgets/toasts
import ./rules/forest { Forest }
import ./rules/web { Reach }
import ./tools { Gesture, Position, Tool }

pub var forest = Forest()

// This goes up whenever the web needs to be painted again.
pub var revision = 0

pub var tool = Tool.root
pub var reach: Reach = 70

pub var gesture: Gesture? = none

pub fn choose(choice: Tool) { @tool = choice }
pub fn set_reach(value: Reach) { @reach = value }

pub fn press(at: Position) {
  @gesture = Gesture(@tool, at, @reach)
  drag(at)
}

pub fn drag(to: Position) {
  if edit @gesture is some(held) {
    held.move(edit @forest, to)
    @revision += 1
  }
}

pub fn release() {
  held = @gesture.take() else return
  held.finish(edit @forest) catch obstacle { toasts.show(obstacle.message) }
  @revision += 1
}

pub fn switch_light(id: Int) {
  tree = @forest.trees.get(id) else return
  @forest.set_light(id, tree.light.opposite())
}
