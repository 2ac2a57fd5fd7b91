// Runs the forest's time, a frame at a time.
import ./growth/life { ticks_per_second }
import ./studio

const fast_forward = 4.0

// Threads change slowly and take a while to paint, so they're painted only this often.
const seconds_per_repaint = 0.3

pub var is_paused = Window.matches_media("(prefers-reduced-motion: reduce)")
pub var is_fast = false

// How much of the next tick has gone by, from 0 to 1.
pub var part_of_tick = 0.0

task pass_time {
  run while not @is_paused and not studio.forest.trees.is_empty()

  var last_frame = await Window.next_frame(), unpainted = 0.0
  loop {
    now = await Window.next_frame()

    // A hidden tab gets no frames, so a long gap counts as a short one.
    seconds = min(now - last_frame, 120.0) / 1000.0
    last_frame = now
    @part_of_tick += seconds * F64(ticks_per_second) * (if @is_fast { fast_forward } else { 1.0 })
    while @part_of_tick >= 1.0 {
      studio.tick()
      @part_of_tick -= 1.0
    }

    unpainted += seconds
    if unpainted >= seconds_per_repaint {
      studio.repaint()
      unpainted = 0.0
    }
  }
}

pub fn toggle_pause() {
  @is_paused = not @is_paused
  studio.repaint()
}

pub fn toggle_fast() {
  @is_fast = not @is_fast
  if @is_fast { @is_paused = false }
}
