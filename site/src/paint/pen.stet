// Small shapes that all the painters use.
import browser
import math { tau }

pub type Pen = CanvasRenderingContext2D

// A canvas that isn't on the page.
pub fn new_canvas(width: F64, height: F64) -> HTMLCanvasElement {
  canvas = document.create_element("canvas")
  canvas.width = width
  canvas.height = height
  canvas
}

// Clears a canvas, and returns its pen.
pub fn wipe(canvas: HTMLCanvasElement) -> Pen {
  pen = canvas.get_context("2d") else panic("these canvases are only used for 2D")
  pen.reset()
  pen.line_cap = :round
  pen.line_join = :round
  pen
}

// Adds a circle to the current path.
pub fn circle(pen: Pen, x: F64, y: F64, radius: F64) {
  pen.move_to(x + radius, y)
  pen.arc(x, y, radius, 0, tau)
}

pub fn disc(pen: Pen, x: F64, y: F64, radius: F64, color: Str) {
  pen.fill_style = color
  pen.begin_path()
  circle(pen, x, y, radius)
  pen.fill()
}

// A gradient through these colors, evenly spaced from `top` down to `bottom`.
pub fn downward(pen: Pen, top: F64, bottom: F64, colors: [Str]) -> CanvasGradient {
  gradient = pen.create_linear_gradient(0, top, 0, bottom)
  for i, color in colors {
    gradient.add_color_stop(F64(i) / F64(colors.size - 1), color)
  }

  gradient
}

// The number that's `share` of the way from `from` to `to`.
pub fn mix(from: F64, to: F64, share: F64) -> F64 { from + (to - from) * share }
