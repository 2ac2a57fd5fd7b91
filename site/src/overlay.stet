// All that lies over the stage and takes a press. To fingers and the wheel it's part of the
// picture.
import browser
import extra/zoomable/buttons
import widgets/toasts
import widgets/tooltips
import ./controls
import ./tags { Tags }

// It starts at the stage's corner, so its events have the stage's coordinates.
pub view Overlay() {
  <div
    on.mount={stop_stray_clicks(element)}
    on.pointerdown={if event.touch { controls.pointer_down(event, is_on_overlay: true) }}
    on.pointermove={if event.touch { controls.pointer_move(event) }}
    on.pointerup={if event.touch { controls.pointer_up(event) }}
    on.pointercancel={if event.touch { controls.pointer_cancel(event) }}
    on.pointerleave={if event.touch { controls.pointer_leave() }}
    on.contextmenu={if event.touch { event.prevent_default() }}
    on.wheel={controls.wheel(event)}
  >
    <Tags camera={controls.camera}/>
    <buttons.Buttons
      can_zoom_in={controls.camera.scale < controls.camera.most_scale()}
      can_zoom_out={controls.camera.scale > controls.camera.least_scale()}
      on.zoom={controls.zoom(value)}
    />
    <toasts.ToastList/>
    <tooltips.Tooltips/>
  </div>
}

// These listeners come before any button's own. It's the mousedown that would move the focus.
fn stop_stray_clicks(overlay: HTMLElement) {
  overlay.on_mousedown(
    event => if controls.is_stray_click(event) { event.prevent_default() },
    capture: true,
  )
  overlay.on_click(
    event => if controls.is_stray_click(event) { event.stop_propagation() },
    capture: true,
  )
}
