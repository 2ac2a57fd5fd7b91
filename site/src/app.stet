import widgets/toasts
import widgets/tooltips
import ./dock { Dock }
import ./stage { Stage }
import ./top_bar { TopBar }

view Page() {
  <main class="app dark">
    <TopBar/>
    <div class="scene">
      <Stage/>
    </div>
    <Dock/>
    <toasts.ToastList/>
    <tooltips.Tooltips/>
  </main>
}
