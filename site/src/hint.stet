// The line at the foot of the picture that says what to try next.
import ./advice
import ./controls
import ./studio

pub view Hint() {
  var next_step = advice.for_forest(studio.forest)

  // Working that out means charting the web, which is too slow to do at every frame of a stroke.
  task follow_forest {
    loop {
      seen = studio.revision
      await until studio.revision != seen
      await sleep(400ms)
      @next_step = advice.for_forest(studio.forest)
    }
  }

  live text: Text = if studio.tool is :root | :tree { @next_step } else { studio.tool.advice }

  <p
    class="hint"
    class.hushed={studio.gesture is not none}
    class.passing={@text == advice.all_is_well}
    role="status"
  >
    {@text}
    if studio.tool != :move and not controls.camera.is_moved {
      <span class="narrow-only">" Two fingers move the view."</span>
    }
  </p>
}
