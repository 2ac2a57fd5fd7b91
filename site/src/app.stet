import ./rules/web { longest_reach, shortest_reach }
import ./stage { Stage }
import ./studio

view Page() {
  <main class="app dark">
    <header class="top">
      <h1>"Threads Between the Roots"</h1>
    </header>
    <div class="scene">
      <Stage/>
    </div>
    <footer class="dock">
      <label class="reach">
        "Reach"
        <input
          type="range"
          min={shortest_reach}
          max={longest_reach}
          value={studio.reach}
          on.input={studio.set_reach(value)}
        />
      </label>
      <dl class="figures">
        <div>
          <dt>"Threads"</dt><dd id="threads">{studio.forest.web.threads.size.with_commas()}</dd>
        </div>
      </dl>
    </footer>
  </main>
}
