// The drawing that's open, and every way in which it changes.
import ./growth/brush { Stroke }
import ./rules/forest { Forest }
import ./rules/ground { Point }
import ./rules/web { Reach }

pub var forest = Forest()

// This goes up whenever the web needs to be painted again.
pub var revision = 0

pub var reach: Reach = 70

var stroke: Stroke? = none

pub fn set_reach(value: Reach) { @reach = value }

pub fn press(x: F64, y: F64) {
  @stroke = Stroke { reach: @reach }
  drag(x, y)
}

pub fn drag(x: F64, y: F64) {
  var line = @stroke else return
  if y < F64(ground.surface) {
    line.tip = none
  } else {
    line.extend(edit @forest, Point.nearest(x, y))
  }

  @stroke = line
  @revision += 1
}

pub fn release() { @stroke = none }
