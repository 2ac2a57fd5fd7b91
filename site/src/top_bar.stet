// The bar above the picture, with what can be done to the drawing as a whole.
import icons { Icon }
import widgets/menus
import ./growth/scenes { Scene }
import ./help { Help }
import ./icon_button { IconButton }
import ./portrait
import ./studio

pub view TopBar() {
  var shows_help = false

  <header class="top">
    <h1>"Threads Between the Roots"</h1>
    <menus.Menu class="ghost">
      view label() {
        <Icon name={icons.sprout}/>"New"
      }
      for scene in Scene.all {
        <menus.MenuItem on.click={studio.start_from(scene)}>{scene.title}</menus.MenuItem>
      }
    </menus.Menu>
    <IconButton label="Undo" disabled={not studio.history.can_undo()} on.click={studio.undo()}>
      <Icon name={icons.undo_2}/>
    </IconButton>
    <IconButton label="Redo" disabled={not studio.history.can_redo()} on.click={studio.redo()}>
      <Icon name={icons.redo_2}/>
    </IconButton>
    <IconButton label="Save a picture" on.click={portrait.download()}>
      <Icon name={icons.image_down}/>
    </IconButton>
    <IconButton label="How it works" on.click={@shows_help = true}>
      <Icon name={icons.info}/>
    </IconButton>
  </header>
  if @shows_help { <Help on.close={@shows_help = false}/> }
}
