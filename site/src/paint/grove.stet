// Paints all the trees. Each has hundreds of leaves, so it's painted once on a canvas of its own,
// and that is what sways in the wind.
import browser
import ../rules/forest { Forest }
import ../rules/ground
import ./pen { Pen, new_canvas, wipe }
import ./trees { Look }

const seconds_to_spring_up = 0.7

// The box that any tree fits in, with the foot of its trunk at the origin.
const left = -125.0
const top = -220.0
const box_width = 250.0
const box_height = 228.0

// `sharpness` is how many of the sprite's pixels there are to each unit of the picture.
data Sprite { canvas: HTMLCanvasElement, look: Look, sharpness: F64, first_seen: F64 }

pub type Grove { sprites: Map<Int, Sprite> = Map() }

pub fn Grove.new() -> Grove { Grove {} }

// With no time, the picture is a still one, in which every tree is full grown.
pub fn Grove.paint(edit self, pen: Pen, forest: Forest, time: F64?) {
  seconds = time else 0.0
  sharpness = min((pen.get_transform().a * 1.3).ceil(), 5.0)
  @sprites.retain((id, _) => forest.trees.has(id))
  for id, tree in forest.trees { trees.paint_light(pen, id, tree, seconds) }
  for id, tree in forest.trees {
    @refresh(id, Look.of(tree), sharpness, seconds)
    age = (seconds - @sprites[id].first_seen) / seconds_to_spring_up
    size = if time is none { 1.0 } else { 1.0 - max(1.0 - age, 0.0).pow(3.0) }
    sway = 0.016 * (seconds * 0.9 + F64(id)).sin() + 0.006 * (seconds * 2.3 + F64(id)).sin()
    pen.save()
    pen.transform(size, 0, sway, size, id, ground.surface)
    pen.draw_image(@sprites[id].canvas, left, top, box_width, box_height)
    pen.restore()
  }
}

// Paints a tree's sprite, unless the one that it has will do.
fn Grove.refresh(edit self, id: Int, look: Look, sharpness: F64, seconds: F64) {
  if @sprites.get(id) is some(sprite) and sprite.look == look and sprite.sharpness == sharpness {
    return
  }

  canvas = new_canvas(box_width * sharpness, box_height * sharpness)
  pen = wipe(canvas)
  pen.scale(sharpness, sharpness)
  pen.translate(-left, -top)
  trees.paint(pen, id, look)
  first_seen = @sprites.get(id)?.first_seen else seconds
  @sprites[id] = Sprite { canvas, look, sharpness, first_seen }
}
