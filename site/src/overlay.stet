// All that lies over the stage and takes a press. To fingers and the wheel it's part of the
// picture.
import browser
import extra/zoomable/buttons
import widgets/toasts
import widgets/tooltips
import ./controls/clicks
import ./controls/pointers
import ./controls/viewport
import ./tags { Tags }

// It starts at the stage's corner, so its events have the stage's coordinates.
pub view Overlay() {
  <div
    on.mount={stop_stray_clicks(element)}
    on.pointerdown={if event.touch { pointers.picture_down(event, is_on_overlay: true) }}
    on.pointermove={if event.touch { pointers.picture_move(event) }}
    on.pointerup={if event.touch { pointers.picture_up(event) }}
    on.pointerleave={if event.touch { pointers.picture_leave() }}
    on.contextmenu={if event.touch { event.prevent_default() }}
    on.wheel={pointers.wheel(event)}
  >
    <Tags camera={viewport.camera}/>
    <buttons.Buttons
      can_zoom_in={viewport.camera.scale < viewport.camera.most_scale()}
      can_zoom_out={viewport.camera.scale > viewport.camera.least_scale()}
      on.zoom={viewport.zoom(value)}
    />
    <toasts.ToastList/>
    <tooltips.Tooltips/>
  </div>
}

// These listeners come before any button's own. It's the mousedown that would move the focus.
fn stop_stray_clicks(overlay: HTMLElement) {
  overlay.on_mousedown(
    event => if clicks.is_stray(event) { event.prevent_default() },
    capture: true,
  )
  overlay.on_click(event => if clicks.is_stray(event) { event.stop_propagation() }, capture: true)
}
