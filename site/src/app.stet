import widgets/dialog
import widgets/toasts
import widgets/tooltips
import ./commands
import ./dock { Dock }
import ./hint { Hint }
import ./stage { Stage }
import ./top_bar { TopBar }

view Page() {
  <main class="app dark" on.keydown={commands.hear(event)}>
    <TopBar/>
    <div class="scene">
      <Stage/>
      <Hint/>
    </div>
    <Dock/>
    <dialog.ConfirmDialog/>
    <toasts.ToastList/>
    <tooltips.Tooltips/>
  </main>
}
