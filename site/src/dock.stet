// The bar below the picture, with the tools and the figures.
import icons { Icon }
import ./rules/web { longest_reach, shortest_reach }
import ./studio
import ./tools { Tool }

pub view Dock() {
  <footer class="dock">
    <div class="tools" role="group" aria-label="Tools">
      for tool in Tool.all { <ToolButton tool={tool}/> }
    </div>
    <label class="reach">
      "Reach"
      <input
        type="range"
        min={shortest_reach}
        max={longest_reach}
        value={studio.reach}
        on.input={studio.set_reach(value)}
      />
    </label>
    <dl class="figures">
      <Figure id="threads" label="Threads" count={studio.forest.web.threads.size}/>
    </dl>
  </footer>
}

view ToolButton(tool: Tool) {
  live icon = match tool {
    :root => icons.brush
    :tree => icons.tree_deciduous
  }

  <button
    class="ghost"
    aria-pressed={studio.tool == tool}
    data-tip={tool.advice}
    on.click={studio.choose(tool)}
  >
    <Icon name={@icon}/>
    {tool.title}
  </button>
}

view Figure(id: Literal, label: Str, count: Int) {
  <div><dt>{label}</dt><dd id={id}>{count.with_commas()}</dd></div>
}
