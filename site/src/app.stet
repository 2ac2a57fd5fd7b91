import widgets/dialog
import ./commands
import ./controls/pointers
import ./dock { Dock }
import ./hint { Hint }
import ./overlay { Overlay }
import ./stage { Stage }
import ./top_bar { TopBar }

view Page() {
  <main
    class="app dark"
    on.keydown={commands.hear(event)}
    on.pointerdown={pointers.page_down(event)}
    on.pointerup={pointers.page_end(event)}
    on.pointercancel={pointers.page_end(event)}
    on.pointerleave={pointers.page_leave(event)}
  >
    <TopBar/>
    <div class="scene">
      <Stage/>
      <Overlay/>
      <Hint/>
    </div>
    <Dock/>
    <dialog.ConfirmDialog/>
  </main>
}
