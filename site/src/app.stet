import widgets/dialog
import widgets/toasts
import widgets/tooltips
import ./commands
import ./controls
import ./dock { Dock }
import ./hint { Hint }
import ./stage { Stage }
import ./top_bar { TopBar }

view Page() {
  <main
    class="app dark"
    on.keydown={commands.hear(event)}
    on.pointerdown={controls.take_over(event)}
  >
    <TopBar/>
    <div class="scene">
      <Stage/>
      <Hint/>
    </div>
    <Dock/>
    <dialog.ConfirmDialog/>
    <toasts.ToastList/>
    <tooltips.Tooltips/>
  </main>
}
