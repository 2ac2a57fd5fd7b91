// The tag on each trunk, which shows the tree's sugar, and moves it between sun and shade.
import icons { Icon }
import ./camera { Camera }
import ./growth/planting
import ./rules/ground
import ./rules/tree { Tree }
import ./studio

pub view Tags(camera: Camera) {
  for id in studio.forest.trees.keys().sorted() key id {
    tree = studio.forest.trees.get(id) else continue
    <Tag id={id} tree={tree} camera={camera}/>
  }
}

view Tag(id: Int, tree: Tree, camera: Camera) {
  live place = camera.pixel_of(F64(id), F64(ground.surface))
  live offer = if studio.tool == :eraser {
    "Click to fell it."
  } else {
    "Click for {tree.light.opposite().name}."
  }

  <button
    class="tag {tree.light.name}"
    class.hungry={tree.is_hungry()}
    style.left="{@place.0}px"
    style.top="{@place.1}px"
    style.scale="{min(camera.scale / 0.55, 1.0)}"
    aria-label="The {planting.species_at(id).title} in the {tree.light.name}, with {tree.sugar} sugar. {@offer}"
    data-tip="Gave {tree.given}, received {tree.received}. {@offer}"
    on.click={studio.click_tree(id)}
  >
    <Icon name={if tree.light == :sun { icons.sun } else { icons.cloud }}/>
    "{tree.sugar}"
  </button>
}
