// Steps that the tests share to make a forest, and to let its time pass, with no page.
import ../rules/forest { Forest }
import ../rules/ground { Across, Down, Point }
import ../rules/tree { Light }
import ../rules/web { Reach }
import ./brush
import ./life { Life, ticks_per_second }
import ./planting

pub fn plant_tree(edit forest: Forest, x: Int, light: Light) {
  planting.plant(edit forest, F64(x), light) catch _ { panic("there's room") }
}

// Draws one level root at each depth, with the slider's first reach unless another is given.
pub fn draw_level_roots(
  edit forest: Forest,
  from: Across,
  to: Across,
  depths: [Down],
  reach: Reach = 85,
) {
  for y in depths {
    brush.draw(edit forest, reach, [Point { x: from, y }, Point { x: to, y }])
  }
}

// Lets time pass as it would in a tab that has just opened.
pub fn pass_time(edit forest: Forest, time: Duration) {
  var life = Life(forest)
  live_on(edit life, edit forest, time)
}

// Lets more time pass as it would in a tab that has stayed open.
pub fn live_on(edit life: Life, edit forest: Forest, time: Duration) {
  for _ in 0..time.ms() * ticks_per_second / 1000 { life.tick(edit forest) }
}
