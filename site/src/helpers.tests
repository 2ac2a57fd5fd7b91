// Steps and questions that the page's tests share. Positions are in the picture's units.
import json
import test_tabs { BrowserTab, TestColor, css, open_blank_tab, wait }
import ./growth/fixtures { draw_level_roots, pass_time, plant_tree }
import ./rules/forest { Forest }
import ./sketch { SavedTree, Sketch }

// How a tab is set up. The usual window is half as wide as the picture, so each pixel is two units.
pub data Setup {
  width: Int = 800,
  height: Int = 560,
  is_paused: Bool = false,  // The page starts paused for someone who asks for less motion.
  has_touch_screen: Bool = false,
}

pub const paused = Setup { is_paused: true }
pub const touch_screen = Setup { has_touch_screen: true }

pub fn paused_in(width: Int, height: Int) -> Setup { Setup { ..paused, width, height } }

fn load(tab: BrowserTab, setup: Setup) -> BrowserTab {
  if setup.has_touch_screen { tab.add_touch_screen() }
  tab.set_reduced_motion(setup.is_paused)
  tab.resize(setup.width, setup.height)
  tab.set_frame_rate(10)
  tab.visit("/")
  wait(200ms)
  tab
}

// Opens the page with this text as its save, or with no save.
pub fn open_save(text: Str?, setup: Setup = Setup {}) -> BrowserTab {
  tab = open_blank_tab()
  tab.store(:local, "sketch", text)
  load(tab, setup)
}

// A first visit. The grove is much slower to open than bare soil.
pub fn open_grove(setup: Setup = Setup {}) -> BrowserTab { open_save(none, setup: setup) }

pub fn open_bare_soil(setup: Setup = Setup {}) -> BrowserTab { open_save("\{}", setup: setup) }

pub fn open_sketch(sketch: Sketch, setup: Setup = Setup {}) -> BrowserTab {
  open_save(json.encode(sketch), setup: setup)
}

pub fn open_paused(sketch: Sketch) -> BrowserTab { open_sketch(sketch, setup: paused) }

// It shares the save of the tabs that have been opened before it.
pub fn open_another_tab(setup: Setup = Setup {}) -> BrowserTab { load(open_blank_tab(), setup) }

// Saves a sketch as another tab would. A tab that the browser has frozen doesn't hear of that.
pub fn store_sketch(tab: BrowserTab, sketch: Sketch, is_heard: Bool = true) {
  tab.store(:local, "sketch", json.encode(sketch), is_heard: is_heard)
}

pub fn whole_save(tab: BrowserTab) -> Sketch {
  json.decode<Sketch>(tab.stored(:local, "sketch") else "") catch _ { panic("there's a save") }
}

// The saved forest, however many edits it took to get there.
pub fn saved_sketch(tab: BrowserTab) -> Sketch { Sketch { ..whole_save(tab), edition: 0 } }

pub fn choose_scene(tab: BrowserTab, scene: Str) {
  tab.click("New")
  tab.click(scene)
  wait(200ms)
}

pub fn move_to(tab: BrowserTab, x: Int, y: Int) {
  tab.point_at(css(".stage"), F64(x) / 2.0, F64(y) / 2.0)
}

pub fn drag_through(tab: BrowserTab, points: [(Int, Int)]) {
  for i, (x, y) in points {
    move_to(tab, x, y)
    if i == 0 { tab.pointer_down() }
  }

  tab.pointer_up()
  wait(200ms)
}

pub fn color_at(tab: BrowserTab, layer: Str, x: Int, y: Int) -> TestColor {
  tab.color_at(css("canvas.{layer}"), F64(x) / 2.0, F64(y) / 2.0)
}

// Roots are the only thing underground that's solid and much more red than green.
pub fn shows_root(tab: BrowserTab, x: Int, y: Int) -> Bool {
  color = color_at(tab, "web", x, y)
  color.a > 100 and color.r > color.g + 40
}

pub fn figure(tab: BrowserTab, id: Str) -> Int {
  tab.texts(css("#{id}"))[0].replace(",", "").to_int() else panic("a figure is a number")
}

pub fn click_at(tab: BrowserTab, x: Int, y: Int) { drag_through(tab, [(x, y)]) }

// The sugar on each tree's tag, from left to right.
pub fn sugars(tab: BrowserTab) -> List<Int> {
  tab.texts(css(".tag")).map(text => text.to_int() else panic("a tag shows a number"))
}

// A tree in the sun at 400 and one in the shade at 800.
pub fn plant_a_pair(tab: BrowserTab) {
  for x in [400, 800, 800] { click_at(tab, x, 200) }
}

// Two webbed lines that pass under both of those trees.
pub fn join_the_pair(tab: BrowserTab) {
  for y in [420, 460] { drag_through(tab, [(380, y), (820, y)]) }
}

// Two long roots, whose 246 threads are thrown by the second.
pub fn draw_two_roots(tab: BrowserTab) {
  for y in [700, 760] { drag_through(tab, [(200, y), (600, y)]) }
}

pub fn drag_along_the_roots(tab: BrowserTab, tool: Str) {
  tab.click(tool)
  drag_through(tab, [(200, 730), (600, 730)])
}

// The same two roots, four minutes after a tree was planted far away.
pub fn faded_roots() -> Sketch {
  var forest = Forest()
  draw_level_roots(edit forest, 200, 600, [700, 760])
  plant_tree(edit forest, 1400, :sun)
  pass_time(edit forest, 4m)
  Sketch.of(forest)
}

// The center and radius of each saved stone, from the bottom one to the top.
pub fn stones(tab: BrowserTab) -> List<(Int, Int, Int)> {
  saved_sketch(tab).stones.map(((x, y, radius)) => (Int(x), Int(y), Int(radius)))
}

pub fn shows_stone(tab: BrowserTab, x: Int, y: Int) -> Bool { color_at(tab, "web", x, y).a == 255 }

pub fn click_stones(tab: BrowserTab, places: [(Int, Int)]) {
  tab.click("Stone")
  for (x, y) in places { click_at(tab, x, y) }
}

pub fn kept_count(tab: BrowserTab) -> Int { saved_sketch(tab).wet.sum(((_, ends)) => ends.size) }

pub fn wet_points(tab: BrowserTab) -> List<(Int, Int)> {
  sketch = saved_sketch(tab)
  sketch.wet.map(((id, _)) => (Int(sketch.knots[id].0), Int(sketch.knots[id].1)))
}

// How much paint there is on the web, along a level line from `x` on.
pub fn shading_at(tab: BrowserTab, x: Int, y: Int) -> Int {
  List.filled_by(20, i => color_at(tab, "web", x + 2 * i, y).a).sum()
}

// The pair, joined on bare soil while time runs.
pub fn open_joined_trees() -> BrowserTab {
  tab = open_bare_soil()
  plant_a_pair(tab)
  join_the_pair(tab)
  tab
}

// The joined trees are like this at first.
pub fn is_young(tab: BrowserTab) -> Bool {
  figure(tab, "cords") == 0 and (figure(tab, "threads") - 810).abs() < 40
}

// The joined trees are like this after three minutes of the forest's time.
pub fn is_grown(tab: BrowserTab) -> Bool {
  figure(tab, "cords") > 0 and figure(tab, "threads") < 400
}

// A tree that's this rich burns one unit at every tick, so its sugar tells the forest's time.
const full_glass = 100_000

pub const hourglass = Sketch {
  knots: [(200, 300, 30, none, 200), (600, 600, 85, none, none), (600, 660, 85, none, none)],
  wet: [(1, [])],
  trees: [SavedTree { foot: 0, light: :shade, sugar: full_glass }],
}

pub fn time_shown(tab: BrowserTab) -> Int { full_glass - sugars(tab)[0] }
pub fn time_saved(tab: BrowserTab) -> Int { full_glass - saved_sketch(tab).trees[0].sugar }

// At one frame a second, long waits are quick to test.
pub fn slowed(tab: BrowserTab) -> BrowserTab {
  tab.set_frame_rate(1)
  tab
}

pub fn middle_of_tag(tab: BrowserTab) -> F64 {
  box = tab.bounding_box(css(".tag"))
  (box.x + box.width / 2.0).round()
}

// Where the hand-drawn points of the save are.
pub fn marks(tab: BrowserTab) -> List<(Int, Int)> {
  saved_sketch(tab).knots.filter(knot => knot.4 is none).map(knot => (Int(knot.0), Int(knot.1)))
}

// The hint follows the forest after a short delay.
pub fn hint(tab: BrowserTab) -> Text {
  wait(500ms)
  tab.texts(css(".hint"))[0]
}
