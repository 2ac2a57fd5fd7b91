// The bar below the picture, with the tools and the figures.
import icons { Icon }
import ./clock
import ./icon_button { IconButton }
import ./rules/web { longest_reach, shortest_reach }
import ./studio
import ./tools { Tool }

pub view Dock() {
  live cord_count = studio.forest.web.cord_count()

  <footer class="dock">
    <div class="tools" role="group" aria-label="Tools">
      for tool in Tool.all { <ToolButton tool={tool}/> }
    </div>
    <label class="reach">
      "Reach"
      <input
        type="range"
        min={shortest_reach}
        max={longest_reach}
        value={studio.reach}
        on.input={studio.set_reach(value)}
      />
    </label>
    <div class="tools" role="group" aria-label="Time">
      <IconButton
        label={if clock.is_paused { "Play" } else { "Pause" }}
        on.click={clock.toggle_pause()}
      >
        <Icon name={if clock.is_paused { icons.play } else { icons.pause }}/>
      </IconButton>
      <IconButton label="Fast forward" aria-pressed={clock.is_fast} on.click={clock.toggle_fast()}>
        <Icon name={icons.fast_forward}/>
      </IconButton>
    </div>
    <dl class="figures">
      <Figure id="threads" label="Threads" count={studio.forest.web.threads.size}/>
      <Figure id="cords" label="Cords" count={@cord_count}/>
      <Figure id="on-its-way" label="Sugar on its way" count={studio.forest.parcels.size}/>
      <Figure id="delivered" label="Delivered" count={studio.forest.arrived}/>
    </dl>
  </footer>
}

view ToolButton(tool: Tool) {
  live icon = match tool {
    :root => icons.brush
    :tree => icons.tree_deciduous
    :stone => icons.stone
    :eraser => icons.eraser
    :water => icons.droplet
    :dry => icons.droplet_off
    :move => icons.hand
  }

  <button
    class="ghost"
    aria-pressed={studio.tool == tool}
    data-tip={tool.advice}
    data-tip-keys={tool.key.upper_ascii()}
    on.click={studio.choose(tool)}
  >
    <Icon name={@icon}/>
    <span>{tool.title}</span>
  </button>
}

view Figure(id: Literal, label: Str, count: Int) {
  <div><dt>{label}</dt><dd id={id}>{count.with_commas()}</dd></div>
}
