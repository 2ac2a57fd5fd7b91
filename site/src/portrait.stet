// Saves the whole picture as a PNG file, whatever part of it the window shows.
import browser
import widgets/toasts
import ./paint/backdrop
import ./paint/curves { Curves }
import ./paint/grove { Grove }
import ./paint/pen { Pen, new_canvas, wipe }
import ./paint/sparks
import ./paint/underground
import ./rules/ground
import ./studio

const pixels_per_unit = 2.0

pub action download() {
  skip if running

  canvas = new_canvas(F64(ground.width) * pixels_per_unit, F64(ground.height) * pixels_per_unit)
  paint(wipe(canvas))
  if await canvas.blob("image/png") is some(png) {
    Files.download(File([png], "threads-between-the-roots.png", type: "image/png"))
  } else {
    toasts.show("This browser couldn't make the picture.", kind: :error)
  }
}

fn paint(pen: Pen) {
  curves = Curves.of(studio.forest.web)
  var grove = Grove()
  pen.scale(pixels_per_unit, pixels_per_unit)
  backdrop.paint(pen)
  underground.paint(pen, studio.forest.web, curves)
  grove.paint(pen, studio.forest, none)
  sparks.paint(pen, studio.forest, curves, 0.0)
}
