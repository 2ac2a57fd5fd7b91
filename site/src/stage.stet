// The picture is a stack of canvases, so that each is painted only when it has to be.
import browser
import ./clock
import ./controls/keyboard
import ./controls/pointers
import ./controls/viewport
import ./paint/backdrop
import ./paint/cursor
import ./paint/curves { Curves }
import ./paint/grove { Grove }
import ./paint/pen { Pen, wipe }
import ./paint/roots
import ./paint/sparks
import ./paint/threads
import ./paint/underground
import ./rules/ground
import ./studio

// The sparks follow the curves that the web was last painted with.
var curves = Curves.of(studio.forest.web)

// The browser's menu is turned off, since it would swallow the release of the press that opened it.
pub view Stage() {
  <div
    class="stage"
    class.moving={studio.tool == :move}
    role="application"
    tabindex="0"
    aria-label="The picture. The arrow keys move the cursor, and Space puts the tool down or picks it up."
    on.mount={follow_size(element)}
    on.pointerdown={pointers.picture_down(event)}
    on.pointermove={pointers.picture_move(event)}
    on.pointerup={pointers.picture_up(event)}
    on.pointerleave={pointers.picture_leave()}
    on.contextmenu={event.prevent_default()}
    on.wheel={pointers.wheel(event)}
    on.keydown={keyboard.key_down(event)}
    on.blur={keyboard.blur()}
  >
    <canvas class="backdrop" on.mount={await show_backdrop(element)}></canvas>
    <canvas class="web" on.mount={await show_web(element)}></canvas>
    if studio.tool is :water | :dry {
      <canvas class="wet" on.mount={await show_wet(element)}></canvas>
    }
    <canvas class="life" on.mount={await show_life(element)}></canvas>
  </div>
}

fn follow_size(stage: HTMLElement) {
  ResizeObserver(_ => {
    viewport.resize(F64(max(stage.client_width, 1)), F64(max(stage.client_height, 1)))
  }).observe(stage)
}

fn show_backdrop(canvas: HTMLCanvasElement) {
  loop {
    backdrop.paint(fresh_pen(canvas))
    painted = viewport.camera
    while viewport.camera == painted { _ = await Window.next_frame() }
  }
}

fn show_web(canvas: HTMLCanvasElement) {
  loop {
    pen = fresh_pen(canvas)
    @curves = Curves.of(studio.forest.web)
    underground.paint(pen, studio.forest.web, @curves)
    painted = (viewport.camera, studio.revision)
    var first_unpainted = studio.forest.web.next_id
    var gains_painted = if studio.stroke is :tool_down(held, _) { held.gains.size } else { 0 }
    while (viewport.camera, studio.revision) == painted {
      if studio.forest.web.next_id > first_unpainted {
        underground.paint_fresh(pen, studio.forest.web, @curves, first_unpainted)
        first_unpainted = studio.forest.web.next_id
      }

      if studio.stroke is :tool_down(held, _) and held.gains.size > gains_painted {
        threads.paint_gains(pen, studio.forest.web, @curves, held.gains[gains_painted..])
        gains_painted = held.gains.size
      }

      _ = await Window.next_frame()
    }
  }
}

// Watering only adds marks, but drying means starting again.
fn show_wet(canvas: HTMLCanvasElement) {
  loop {
    pen = fresh_pen(canvas)
    painted = (viewport.camera, studio.revision)
    var marked = 0
    while (viewport.camera, studio.revision) == painted and studio.forest.web.wet.size >= marked {
      roots.paint_wet(pen, studio.forest.web, marked)
      marked = studio.forest.web.wet.size
      _ = await Window.next_frame()
    }
  }
}

fn show_life(canvas: HTMLCanvasElement) {
  var grove = Grove()
  loop {
    now = await Window.next_frame()
    pen = fresh_pen(canvas)
    grove.paint(pen, studio.forest, if clock.is_paused { none } else { some(now / 1000.0) })
    sparks.paint(pen, studio.forest, @curves, clock.part_of_tick)
    paint_cursor(pen)
  }
}

fn paint_cursor(pen: Pen) {
  if studio.stroke is :tool_down(gesture, _) and gesture.held_stone(studio.forest) is some(index) {
    cursor.paint_held_stone(pen, studio.forest.web.stones[index], gesture.shift())
  } else if studio.stroke is :tool_down(gesture, _) and gesture.stone() is some(stone) {
    cursor.paint_ghost_stone(pen, stone)
  } else if viewport.cursor is some(at) and viewport.in_view().shows(at) {
    cursor.paint(pen, studio.forest, studio.tool, at, studio.reach)
  }
}

// Wipes a canvas, and returns a pen that works in the picture's units and stays inside its edges.
fn fresh_pen(canvas: HTMLCanvasElement) -> Pen {
  camera = viewport.camera
  density = min(window.device_pixel_ratio, 2.0)
  (width, height) = ((camera.width * density).round(), (camera.height * density).round())
  if F64(canvas.width) != width { canvas.width = width }
  if F64(canvas.height) != height { canvas.height = height }
  pen = wipe(canvas)
  pen.scale(density, density)
  pen.transform(camera.scale, 0, 0, camera.scale, camera.x, camera.y)
  pen.rect(0, 0, ground.width, ground.height)
  pen.clip()
  pen
}
