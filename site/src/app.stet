import widgets/toasts
import widgets/tooltips
import ./dock { Dock }
import ./stage { Stage }

view Page() {
  <main class="app dark">
    <header class="top">
      <h1>"Threads Between the Roots"</h1>
    </header>
    <div class="scene">
      <Stage/>
    </div>
    <Dock/>
    <toasts.ToastList/>
    <tooltips.Tooltips/>
  </main>
}
