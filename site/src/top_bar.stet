// The bar above the picture, with what can be done to the drawing as a whole.
import icons { Icon }
import widgets/dialog
import widgets/menus
import ./controls/viewport
import ./growth/scenes { Scene }
import ./help { Help }
import ./icon_button { IconButton }
import ./portrait
import ./studio

// There's only one save, and Undo doesn't outlast a reload, so this asks before it replaces work.
action start_from(scene: Scene) {
  skip if running

  studio.keep_stroke()
  if studio.has_work() {
    is_agreed = await dialog.confirm(
      "Start again from “{scene.title}”?",
      detail: "Your drawing will be replaced.",
      accept: "Replace",
      is_destructive: true,
    )
    if not is_agreed { return }
  }

  studio.start_from(scene)
  viewport.frame_new_scene()
}

pub view TopBar() {
  var shows_help = false

  <header class="top">
    <h1>"Threads Between the Roots"</h1>
    <menus.Menu class="ghost">
      view label() {
        <Icon name={icons.sprout}/>"New"
      }
      for scene in Scene.all {
        <menus.MenuItem on.click={start_from(scene)}>{scene.title}</menus.MenuItem>
      }
    </menus.Menu>
    <IconButton label="Undo" disabled={not studio.history.can_undo()} on.click={studio.undo()}>
      <Icon name={icons.undo_2}/>
    </IconButton>
    <IconButton label="Redo" disabled={not studio.history.can_redo()} on.click={studio.redo()}>
      <Icon name={icons.redo_2}/>
    </IconButton>
    <IconButton label="Save a picture" on.click={portrait.download()}>
      <Icon name={icons.image_down}/>
    </IconButton>
    <IconButton label="How it works" on.click={@shows_help = true}>
      <Icon name={icons.info}/>
    </IconButton>
  </header>
  if @shows_help { <Help on.close={@shows_help = false}/> }
}
