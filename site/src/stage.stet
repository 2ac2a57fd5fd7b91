// The canvases that show the picture, and the pointer that draws on it.
import browser
import ./camera { Camera }
import ./paint/backdrop
import ./paint/pen { Pen }
import ./paint/roots
import ./paint/threads
import ./studio

var camera = Camera.filling(1280.0, 720.0)

fn follow_size(stage: HTMLElement) {
  ResizeObserver(_ => {
    @camera = Camera.filling(F64(max(stage.client_width, 1)), F64(max(stage.client_height, 1)))
  }).observe(stage)
}

// Wipes a canvas, and returns a pen that works in the picture's units.
fn fresh_pen(canvas: HTMLCanvasElement) -> Pen {
  density = min(window.device_pixel_ratio, 2.0)
  (width, height) = ((@camera.width * density).round(), (@camera.height * density).round())
  if F64(canvas.width) != width { canvas.width = width }
  if F64(canvas.height) != height { canvas.height = height }
  pen = canvas.get_context("2d") else panic("this canvas is only used for 2D")
  pen.reset_transform()
  pen.clear_rect(0, 0, width, height)
  pen.scale(density, density)
  pen.transform(@camera.scale, 0, 0, @camera.scale, @camera.x, @camera.y)
  pen.line_cap = :round
  pen.line_join = :round
  pen
}

fn show_backdrop(canvas: HTMLCanvasElement) {
  loop {
    backdrop.paint(fresh_pen(canvas))
    painted = @camera
    while @camera == painted { _ = await Window.next_frame() }
  }
}

fn show_web(canvas: HTMLCanvasElement) {
  loop {
    pen = fresh_pen(canvas)
    threads.paint(pen, studio.forest.web)
    roots.paint(pen, studio.forest.web)
    painted = (@camera, studio.revision)
    while (@camera, studio.revision) == painted { _ = await Window.next_frame() }
  }
}

pub view Stage() {
  <div
    class="stage"
    on.mount={follow_size(element)}
    on.pointerdown={
      (x, y) = @camera.position_under(event.x, event.y)
      studio.press(x, y)
    }
    on.pointermove={
      (x, y) = @camera.position_under(event.x, event.y)
      studio.drag(x, y)
    }
    on.pointerup={studio.release()}
    on.pointercancel={studio.release()}
  >
    <canvas class="backdrop" on.mount={await show_backdrop(element)}></canvas>
    <canvas class="web" on.mount={await show_web(element)}></canvas>
  </div>
}
