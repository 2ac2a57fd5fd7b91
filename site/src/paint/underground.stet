// Paints everything in the soil, from the back to the front.
import ../rules/web { Web }
import ./curves { Curves }
import ./pen { Pen }
import ./roots
import ./stones
import ./threads

pub fn paint(pen: Pen, web: Web, curves: Curves) {
  threads.paint_hairs(pen, web, curves)
  roots.paint(pen, web)
  threads.paint_cords(pen, web, curves)
  for stone in web.stones { stones.paint(pen, stone) }
}
