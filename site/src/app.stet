import widgets/dialog
import ./commands
import ./controls
import ./dock { Dock }
import ./hint { Hint }
import ./overlay { Overlay }
import ./stage { Stage }
import ./top_bar { TopBar }

view Page() {
  <main
    class="app dark"
    on.keydown={commands.hear(event)}
    on.pointerdown={controls.page_down(event)}
    on.pointerup={controls.page_up(event)}
    on.pointercancel={controls.page_up(event)}
    on.pointerleave={controls.page_leave(event)}
  >
    <TopBar/>
    <div class="scene">
      <Stage/>
      <Overlay/>
      <Hint/>
    </div>
    <Dock/>
    <dialog.ConfirmDialog/>
  </main>
}
