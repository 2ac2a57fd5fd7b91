import widgets/dialog
import widgets/shortcuts
import ./commands

pub view Help(on.close) {
  <dialog.Dialog class="help" aria-label="How it works" on.close={on.close()}>
    <h2 tabindex="-1" autofocus>"How it works"</h2>
    <p>"In a real wood, fungus joins the roots of trees, and sugar passes through it."</p>
    <ul class="legend">
      <Entry swatch="root" name="Roots">"are the lines that you draw. They never fade."</Entry>
      <Entry swatch="hair" name="Threads">
        "spin themselves to earlier lines within reach, but never through a stone. Once there's a tree, idle ones fade."
      </Entry>
      <Entry swatch="stone" name="Stones">
        "cut the threads that they land on. With the Stone tool, drag one to move it."
      </Entry>
      <Entry swatch="wet" name="Wet roots">
        "keep their shading. Drag Water over roots to bring their threads back and keep them, and Dry to let them fade again. They're blue while either tool is chosen."
      </Entry>
      <Entry swatch="spark" name="Sparks">
        "are sugar, one unit each, going from a rich tree to a poor one. Trees grow rich in the sun, and the tag on each trunk shows how much it has."
      </Entry>
      <Entry swatch="cord" name="Cords">
        "are threads that have carried enough sugar to swell."
      </Entry>
    </ul>
    <shortcuts.Sheet class="wide-only" commands={commands.all}/>
    <p class="muted wide-only">
      "To draw without a mouse, tab to the picture. The arrows move, and Space puts the tool down or picks it up."
    </p>
    <footer><button class="primary" on.click={on.close()}>"Back to the soil"</button></footer>
  </dialog.Dialog>
}

view Entry(swatch: Literal, name: Str, children: view()) {
  <li><span class="swatch {swatch}"></span><span><b>"{name} "</b>children()</span></li>
}
