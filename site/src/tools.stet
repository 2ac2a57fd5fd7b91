// What each tool does to the forest as it's pressed, dragged and let go.
import ./growth/brush { Stroke }
import ./growth/erasing
import ./growth/planting { Obstacle }
import ./growth/watering { Gain }
import ./rules/accounts {
  fells_one_at_most, keeps_all_roots, keeps_all_sugar, only_adds, only_draws, only_moves_stone,
  only_shades, only_touches_threads,
}
import ./rules/forest { Forest }
import ./rules/ground { Point, Stone, largest_stone, smallest_stone }
import ./rules/tree { Light }
import ./rules/web { Reach }

pub table Tool | title: Str | key: Str | advice: Str {
  root         | "Root"     | "r"      | "Drag through the soil. Lines that pass close by are webbed together."
  tree         | "Tree"     | "t"      | "Click to plant a tree. Click a tree to move it between sun and shade."
  stone        | "Stone"    | "s"      | "Click for a stone, or drag to size it. Drag a stone to move it. No thread can pass through one."
  eraser       | "Erase"    | "e"      | "Drag over your roots and stones to rub them out, or click a tree to fell it."
  water        | "Water"    | "w"      | "Drag over roots to bring their shading back and keep it. Wet roots are blue."
  dry          | "Dry"      | "d"      | "Drag over wet roots, which are blue, to let their shading fade again."
  move         | "Move"     | "m"      | "Drag to look around. Two fingers or the wheel do that with any tool."
}

// A position in the picture, which may be in the sky, or even off its edge.
pub data Position { x: F64, y: F64 }

pub fn Position.is_in_sky(self) -> Bool { @y < F64(ground.surface) }

// A rectangle in the picture's units, such as the view, which is all that the stage shows.
pub data Area { left: F64, top: F64, right: F64, bottom: F64 }

const whole_picture = Area {
  left: 0.0,
  top: 0.0,
  right: F64(ground.width),
  bottom: F64(ground.height),
}

fn Area.has(self, at: Position) -> Bool { @left <= at.x <= @right and @top <= at.y <= @bottom }

// Whether a position is on the picture, as this view shows it. The margins are off the picture, and
// so is everything outside the stage.
pub fn Area.shows(self, at: Position) -> Bool { @has(at) and whole_picture.has(at) }

// Whether a straight drag is past one side all the way.
fn Area.is_bypassed(self, from: Position, to: Position) -> Bool {
  claim if result { not @has(from) and not @has(to) }

  (from.x < @left and to.x < @left)
    or (from.x > @right and to.x > @right)
    or (from.y < @top and to.y < @top)
    or (from.y > @bottom and to.y > @bottom)
}

// It's none in the sky and past the picture's edges, so that no tool acts on the nearest edge
// instead.
fn Position.in_soil(self) -> Point? {
  if @is_in_sky() or not whole_picture.has(self) { return none }
  Point.nearest(@x, @y)
}

// The index of the stone that the Stone tool would take hold of here, which is the one on top.
pub fn Position.stone_among(self, stones: [Stone]) -> Size? {
  if @in_soil() is none { return none }
  stones.find_last_where(stone => stone.is_at(@x, @y))
}

fn Position.distance_to(self, other: Position) -> F64 { (other.x - @x).hypot(other.y - @y) }

// Where a straight drag enters the soil that's in view, and where it leaves it.
fn part_in_soil(from: Position, to: Position, view: Area) -> (Point, Point)? {
  var enters = 0.0, leaves = 1.0
  for (start, end, low, high) in [
    (from.x, to.x, 0.0, F64(ground.width)),
    (from.y, to.y, F64(ground.surface), F64(ground.height)),
    (from.x, to.x, view.left, view.right),
    (from.y, to.y, view.top, view.bottom),
  ] {
    if max(start, end) < low or min(start, end) > high { return none }
    if start == end { continue }
    (at_low, at_high) = ((low - start) / (end - start), (high - start) / (end - start))
    enters = max(enters, min(at_low, at_high))
    leaves = min(leaves, max(at_low, at_high))
  }

  if enters > leaves { return none }
  (first, last) = (from.toward(to, enters), from.toward(to, leaves))
  (Point.nearest(first.x, first.y), Point.nearest(last.x, last.y))
}

fn Position.toward(self, other: Position, share: F64) -> Position {
  Position { x: @x + (other.x - @x) * share, y: @y + (other.y - @y) * share }
}

// A press that strays farther than this is a drag, and not a click.
const click_slack = 16.0

pub const clicked_stone_radius = 42

// Each stone is checked for each new thread, so there's a limit, though it's hard to reach.
const most_stones = 150

// One use of a tool, from the press to the release.
pub type Gesture {
  tool: Tool,
  start: Position,
  latest: Position,
  stroke: Stroke,
  is_click: Bool = true,
  swept: Set<Int> = Set(),  // The knots that Water or Dry has reached.
  pub readonly gains: List<Gain> = [],
}

pub fn Gesture.new(tool: Tool, start: Position, reach: Reach) -> Gesture {
  Gesture { tool, start, latest: start, stroke: Stroke { reach } }
}

pub fn Gesture.move(edit self, edit forest: Forest, to: Position, view: Area) {
  claim keeps_all_sugar(old forest, forest)
  claim @tool == :eraser or only_adds(old forest, forest)
  claim only_draws(old forest, forest, old @stroke.reach) and @stroke.reach == old @stroke.reach

  // Watering thins nothing and makes no cord, and drying removes nothing at once.
  claim if @tool is :water | :dry { only_touches_threads(old forest, forest) }
  claim if @tool == :water { only_shades(old forest.web, forest.web) }
  claim if @tool == :dry { identical(forest.web.threads, old forest.web.threads) }

  // A stone that's held changes nothing that it passes over.
  claim if @tool == :stone { identical(forest, old forest) }

  // No tool acts where the person can't see.
  claim if view.is_bypassed(old @latest, to) { identical(forest, old forest) }
  claim if @tool == :root and not view.has(to) { identical(forest, old forest) }

  if to.distance_to(@start) > click_slack { @is_click = false }
  match @tool {
    _ if view.is_bypassed(@latest, to) => @stroke.tip = none
    :root if @is_click and @start.is_in_sky() => {}
    :root if view.shows(to) and to.in_soil() is some(point) => @stroke.extend(edit forest, point)
    :root => @stroke.tip = none
    :eraser => if rub_along(edit forest, @latest, to, view) { @is_click = false }
    :water => {
      ids = @sweep(forest, to, view)
      @gains += watering.water(edit forest, ids)
    }
    :dry => for id in @sweep(forest, to, view) { forest.dry(id) }
    :tree | :stone | :move => {}
  }

  @latest = to
}

// The knots that this move brings under Water or Dry for the first time. If there are any, the
// press wasn't meant for a tree.
fn Gesture.sweep(edit self, forest: Forest, to: Position, view: Area) -> Set<Int> {
  var ids = Set<Int>()
  (first, last) = part_in_soil(@latest, to, view) else return ids
  for id, knot in forest.web.knots {
    // The drag comes close enough just if it would touch a stone of that size at the knot.
    is_near = Stone { center: knot.at, radius: watering.radius }.is_between(first, last)
    if is_near and not @swept.has(id) {
      ids.add(id)
      @swept.add(id)
      @is_click = false
    }
  }

  ids
}

// The index of the stone that the press took hold of. It stays where it is until it's let go.
pub fn Gesture.held_stone(self, forest: Forest) -> Size? {
  if @tool == :stone { @start.stone_among(forest.web.stones) } else { none }
}

// How far the pointer has come from the press. It's in whole units, as a stone's place is.
pub fn Gesture.shift(self) -> (F64, F64) {
  ((@latest.x - @start.x).round(), (@latest.y - @start.y).round())
}

// Whether letting go at `at` ends the gesture on the picture. That's where it last moved to, unless
// the pointer or the view has shifted since with no move. The tool still acts at its last move.
fn Gesture.ends_on_picture(self, at: Position, view: Area) -> Bool {
  view.has(at) and whole_picture.has(@latest)
}

// Where the drag would put a held stone's center. It's none outside the soil, or if it hasn't
// moved.
fn Gesture.landing(self, stone: Stone) -> Point? {
  (across, down) = @shift()
  center = try Position { x: F64(stone.center.x) + across, y: F64(stone.center.y) + down }.in_soil()
  if center == stone.center { none } else { center }
}

// The stone that letting go now would add, if none is held.
pub fn Gesture.stone(self) -> Stone? {
  if @tool != :stone { return none }
  dragged = @start.distance_to(@latest).to_int_clamped(smallest_stone, largest_stone)
  Stone {
    center: try @start.in_soil(),
    radius: u8(if @is_click { clicked_stone_radius } else { dragged }),
  }
}

// Lets go at `at`. A click in the sky tends the trees with any tool, since there's nothing else to
// do up there.
pub fn Gesture.finish(self, edit forest: Forest, at: Position, view: Area) fails Obstacle {
  spec held = @held_stone(old forest)
  spec is_on_picture = view.has(at) and whole_picture.has(@latest)
  claim @tool == :eraser or held is not none or only_adds(old forest, forest)

  // A held stone moves, however many there are, or else nothing changes at all.
  claim if held is some(index) {
    @tool == :stone
      and succeeds
      and (if is_on_picture and @landing((old forest).web.stones[index]) is some(center) {
        only_moves_stone(old forest, forest, index) and forest.web.stones.last()?.center == center
      } else {
        identical(forest, old forest)
      })
  }

  // Letting go off the picture does nothing, unless it makes a new stone.
  claim if not is_on_picture {
    identical(forest, old forest)
      or (@tool == :stone and held is none and @start.in_soil() is not none)
  }

  // Whatever the press took hold of, only the eraser can cost anyone a stone, a root or sugar.
  claim if @tool != :eraser {
    forest.web.stones.size >= old forest.web.stones.size
      and keeps_all_roots(old forest, forest)
      and keeps_all_sugar(old forest, forest)
  }

  claim fells_one_at_most(old forest, forest)

  in_hand = @held_stone(forest)
  is_sky_click = @is_click and @start.is_in_sky()

  // Wherever they're let go, a new stone is made, and a root that has run out of room says so.
  if in_hand is none and @stone() is some(stone) {
    if forest.web.stones.size >= most_stones { fail Obstacle.full }
    forest.add_stone(stone)
    return
  }

  if @tool == :root and not is_sky_click and brush.is_full(forest) { fail Obstacle.full }

  // All the rest happens only on the picture.
  if not @ends_on_picture(at, view) { return }
  if in_hand is some(index) {
    if @landing(forest.web.stones[index]) is some(center) { forest.move_stone(index, center) }
  } else if @tool == :tree {
    click_sky(edit forest, @tool, @latest.x)
  } else if is_sky_click {
    click_sky(edit forest, @tool, @start.x)
  }
}

// What a click in the sky does, or a click on the tag of a tree that stands at `x`.
pub fn click_sky(edit forest: Forest, tool: Tool, x: F64) fails Obstacle {
  claim tool == :eraser or only_adds(old forest, forest)
  claim tool == :eraser or forest.web.stones.size >= old forest.web.stones.size
  claim fells_one_at_most(old forest, forest)

  if tool == :eraser { fell_near(edit forest, x) } else { tend(edit forest, x) }
}

// Whether a tool has changed the forest, as opposed to time alone.
pub fn was_edited(before: Forest, after: Forest) -> Bool {
  before.web.knots != after.web.knots
    or before.web.stones != after.web.stones
    or before.web.wet != after.web.wet
    or lights_of(before) != lights_of(after)
}

fn lights_of(forest: Forest) -> List<Light> { forest.trees.values().map(tree => tree.light) }

fn tend(edit forest: Forest, x: F64) fails Obstacle {
  if planting.tree_near(forest, x) is some(id) {
    forest.set_light(id, forest.trees[id].light.opposite())
  } else {
    planting.plant(edit forest, x, :sun)
  }
}

fn fell_near(edit forest: Forest, x: F64) {
  if planting.tree_near(forest, x) is some(id) { erasing.fell(edit forest, id) }
}

// A quick drag reports only a few positions, so this fills in the ones between. Returns whether it
// erased anything, in which case the press wasn't meant for a tree.
fn rub_along(edit forest: Forest, from: Position, to: Position, view: Area) -> Bool {
  claim every id, _ in forest.web.knots { (old forest.web.knots).has(id) }

  before = (forest.web.knots.size, forest.web.stones.size)
  steps = (from.distance_to(to) / F64(erasing.radius / 2)).ceil().to_int_clamped(1, 200)
  for step in 1..=steps {
    invariant every id, _ in forest.web.knots { (old forest.web.knots).has(id) }

    at = from.toward(to, F64(step) / F64(steps))
    if not view.shows(at) { continue }
    if at.in_soil() is some(point) { erasing.rub(edit forest, point) }
    erasing.lift_stones(edit forest, at.x, at.y)
  }

  (forest.web.knots.size, forest.web.stones.size) != before
}
