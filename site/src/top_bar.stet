// The bar above the picture, with what can be done to the drawing as a whole.
import icons { Icon }
import widgets/menus
import ./growth/scenes { Scene }
import ./icon_button { IconButton }
import ./studio

pub view TopBar() {
  <header class="top">
    <h1>"Threads Between the Roots"</h1>
    <menus.Menu class="ghost" aria-label="New">
      view label() {
        <Icon name={icons.sprout}/><span class="wide-only">"New"</span>
      }
      for scene in Scene.all {
        <menus.MenuItem on.click={studio.start_from(scene)}>{scene.title}</menus.MenuItem>
      }
    </menus.Menu>
    <IconButton label="Undo" disabled={not studio.history.can_undo()} on.click={studio.undo()}>
      <Icon name={icons.undo_2}/>
    </IconButton>
    <IconButton label="Redo" disabled={not studio.history.can_redo()} on.click={studio.redo()}>
      <Icon name={icons.redo_2}/>
    </IconButton>
  </header>
}
