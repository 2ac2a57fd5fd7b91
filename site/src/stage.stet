// The canvases that show the picture, and the pointer that draws on it.
import browser
import ./camera { Camera }
import ./clock
import ./paint/backdrop
import ./paint/cursor
import ./paint/curves { Curves }
import ./paint/grove { Grove }
import ./paint/pen { Pen }
import ./paint/sparks
import ./paint/underground
import ./studio
import ./tags { Tags }
import ./tools { Position }

var camera = Camera.filling(1280.0, 720.0)

// The sparks follow the curves that the web was last painted with.
var curves = Curves.of(studio.forest.web)

// Where the pointer is, while it's over the picture.
var pointer: Position? = none

fn follow_size(stage: HTMLElement) {
  ResizeObserver(_ => {
    @camera = Camera.filling(F64(max(stage.client_width, 1)), F64(max(stage.client_height, 1)))
  }).observe(stage)
}

// Wipes a canvas, and returns a pen that works in the picture's units.
fn fresh_pen(canvas: HTMLCanvasElement) -> Pen {
  density = min(window.device_pixel_ratio, 2.0)
  (width, height) = ((@camera.width * density).round(), (@camera.height * density).round())
  if F64(canvas.width) != width { canvas.width = width }
  if F64(canvas.height) != height { canvas.height = height }
  pen = canvas.get_context("2d") else panic("this canvas is only used for 2D")
  pen.reset_transform()
  pen.clear_rect(0, 0, width, height)
  pen.scale(density, density)
  pen.transform(@camera.scale, 0, 0, @camera.scale, @camera.x, @camera.y)
  pen.line_cap = :round
  pen.line_join = :round
  pen
}

fn show_backdrop(canvas: HTMLCanvasElement) {
  loop {
    backdrop.paint(fresh_pen(canvas))
    painted = @camera
    while @camera == painted { _ = await Window.next_frame() }
  }
}

fn show_web(canvas: HTMLCanvasElement) {
  loop {
    @curves = Curves.of(studio.forest.web)
    underground.paint(fresh_pen(canvas), studio.forest.web, @curves)
    painted = (@camera, studio.revision)
    while (@camera, studio.revision) == painted { _ = await Window.next_frame() }
  }
}

fn show_life(canvas: HTMLCanvasElement) {
  var grove = Grove()
  loop {
    now = await Window.next_frame()
    pen = fresh_pen(canvas)
    grove.paint(pen, studio.forest, now / 1000.0)
    sparks.paint(pen, studio.forest, @curves, clock.part_of_tick)
    paint_cursor(pen)
  }
}

fn paint_cursor(pen: Pen) {
  if studio.gesture?.stone() is some(stone) {
    cursor.paint_ghost_stone(pen, stone)
  } else if @pointer is some(at) {
    cursor.paint(pen, studio.forest, studio.tool, at, studio.reach)
  }
}

fn position_of(event: PointerEvent) -> Position {
  (x, y) = @camera.position_under(event.x, event.y)
  Position { x, y }
}

pub view Stage() {
  <div
    class="stage"
    on.mount={follow_size(element)}
    on.pointerdown={studio.press(position_of(event))}
    on.pointermove={
      @pointer = position_of(event)
      studio.drag(position_of(event))
    }
    on.pointerleave={@pointer = none}
    on.pointerup={studio.release()}
    on.pointercancel={studio.interrupt()}
  >
    <canvas class="backdrop" on.mount={await show_backdrop(element)}></canvas>
    <canvas class="web" on.mount={await show_web(element)}></canvas>
    <canvas class="life" on.mount={await show_life(element)}></canvas>
  </div>
  <Tags camera={@camera}/>
}
