// What each tool does to the forest as it's pressed, dragged and let go.
import ./growth/brush { Stroke }
import ./growth/planting { Obstacle }
import ./rules/forest { Forest }
import ./rules/ground { Point }
import ./rules/web { Reach }

pub table Tool | title: Str | advice: Str {
  root         | "Root"     | "Drag through the soil. Lines that pass close by are webbed together."
  tree         | "Tree"     | "Click to plant a tree. Click a tree to move it between sun and shade."
}

// A position in the picture, which may be in the sky, or even off its edge.
pub data Position { x: F64, y: F64 }

pub fn Position.is_in_sky(self) -> Bool { @y < F64(ground.surface) }
pub fn Position.in_soil(self) -> Point { Point.nearest(@x, @y) }

fn Position.distance_to(self, other: Position) -> F64 { (other.x - @x).hypot(other.y - @y) }

// A press that strays farther than this is a drag, and not a click.
const click_slack = 16.0

// One use of a tool, from the press to the release.
pub type Gesture { tool: Tool, start: Position, stroke: Stroke, is_click: Bool = true }

pub fn Gesture.new(tool: Tool, start: Position, reach: Reach) -> Gesture {
  Gesture { tool, start, stroke: Stroke { reach } }
}

pub fn Gesture.move(edit self, edit forest: Forest, to: Position) {
  if to.distance_to(@start) > click_slack { @is_click = false }
  match @tool {
    :root if to.is_in_sky() => @stroke.tip = none
    :root if @is_click and @start.is_in_sky() => {}
    :root => @stroke.extend(edit forest, to.in_soil())
    :tree => {}
  }
}

// A click in the sky tends the trees with any tool, since there's nothing else to do up there.
pub fn Gesture.finish(self, edit forest: Forest) fails Obstacle {
  if @is_click and (@tool == :tree or @start.is_in_sky()) { tend(edit forest, @start.x) }
}

fn tend(edit forest: Forest, x: F64) fails Obstacle {
  if planting.tree_near(forest, x) is some(id) {
    forest.set_light(id, forest.trees[id].light.opposite())
  } else {
    planting.plant(edit forest, x, :sun)
  }
}
