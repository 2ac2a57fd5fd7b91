// Paints everything in the soil, from the back to the front.
import ../rules/web { Web }
import ./curves { Curves }
import ./pen { Pen }
import ./roots
import ./stones
import ./threads

pub fn paint(pen: Pen, web: Web, curves: Curves) {
  threads.paint_hairs(pen, web, curves)
  roots.paint(pen, web)
  threads.paint_cords(pen, web, curves)
  for stone in web.stones { stones.paint(pen, stone) }
}

// Adds what a stroke has drawn since the last painting, which is far quicker than starting again.
pub fn paint_fresh(pen: Pen, web: Web, curves: Curves, first: Int) {
  threads.paint_hairs(pen, web, curves, first: first)
  roots.paint_fresh(pen, web, first)
}
