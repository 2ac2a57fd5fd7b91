// The line at the foot of the picture that says what to try next.
import ./advice
import ./controls/keyboard
import ./controls/viewport
import ./studio

const how_to_lift = "The tool is down. Space lifts it, and Escape gives up the stroke."

pub view Hint() {
  var next_step = advice.for_forest(studio.forest)

  // Working that out means charting the web, which is too slow to do at every frame of a stroke.
  task follow_forest {
    loop {
      seen = studio.revision
      await until studio.revision != seen
      await sleep(400ms)
      @next_step = advice.for_forest(studio.forest)
    }
  }

  live text: Text = if keyboard.holds_tool {
    how_to_lift
  } else if studio.tool is :root | :tree {
    @next_step
  } else {
    studio.tool.advice
  }

  <p
    class="hint"
    class.hushed={studio.is_tool_down() and not keyboard.holds_tool}
    class.passing={@text == advice.all_is_well}
    role="status"
  >
    {@text}
    if studio.tool != :move and not viewport.camera.is_moved and not keyboard.holds_tool {
      <span class="narrow-only">" Two fingers move the view."</span>
    }
  </p>
}
