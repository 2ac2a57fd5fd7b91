// These open drawings that were saved with known values, and read back what's painted.
import test_tabs { BrowserTab, TestColor, css, wait }
import ./helpers {
  color_at, drag_through, draw_two_roots, faded_roots, figure, move_to, open_bare_soil, open_paused,
  shading_at, shows_root, shows_stone, sugars,
}
import ./sketch { SavedTree, Sketch }
import ./tools { Tool }

with test_tabs

// How much paint there is across a level thread at this depth.
fn weight_at(tab: BrowserTab, y: Int) -> Int {
  List.filled_by(9, i => color_at(tab, "web", 450, y - 8 + 2 * i).a).sum()
}

test "the stronger a thread is, the heavier it's painted, and the strong ones count as cords" {
  var sketch = Sketch {}
  for i, strength in [200, 1700, 2999, 3000, 12_000, 45_000] {
    for x in [400, 500] { sketch.knots.push((x, 400 + 60 * i, 100, none, none)) }
    sketch.threads.push((2 * i, 2 * i + 1, strength))
  }

  tab = open_paused(sketch)
  expect figure(tab, "threads") == 6 and figure(tab, "cords") == 3
  weights = [0, 1, 2, 4, 5].map(i => weight_at(tab, 400 + 60 * i))
  expect weights[0] > 0
  for i in 1..weights.size { expect weights[i] * 2 > weights[i - 1] * 3 }
}

// Each unit of the picture is then two of the canvas's pixels.
fn open_close_up(sketch: Sketch) -> BrowserTab {
  tab = open_paused(sketch)
  tab.resize(1600, 1000, pixel_ratio: 2.0)
  wait(300ms)
  tab
}

fn close_color_at(tab: BrowserTab, x: F64, y: F64) -> TestColor {
  tab.color_at(css("canvas.web"), x, y)
}

test "a cord that skims a stone is painted clear of it" {
  set_time_limit(120s)

  // The heavy cords at each end would bend the level one down, into the stone.
  tab = open_close_up(Sketch {
    knots: [(440, 500), (560, 500), (400, 460), (600, 460)].map(
      ((x, y)) => (x, y, u8(120), none, none)
    ),
    threads: [(0, 1, 4000), (0, 2, 45_000), (1, 3, 45_000)],
    stones: [(500, 521, 20)],
  })

  // Going down, there's the gold of the cord, then a gap, and then the grey of the stone.
  for x in [494.0, 500.0, 506.0] {
    colors = List.filled_by(24, i => close_color_at(tab, x, 497.0 + 0.5 * F64(i)))
    gold = colors.find_last_where(color => color.a > 100 and color.r > 200)
    grey = colors.find_where(color => color.a > 100 and color.r < 200)
    expect gold is some(last) and grey is some(first) and last + 1 < first
  }
}

// How many of some spots in the crown of the fir at 400 are solid green.
fn green_spots(sugar: u8) -> Int {
  tab = open_paused(Sketch {
    knots: [(400, 300, 60, none, 400)],
    trees: [SavedTree { foot: 0, light: :shade, sugar }],
  })

  wait(200ms)
  colors = List.filled_by(10, i => color_at(tab, "life", 410, 170 + 8 * i))
  tab.close()
  colors.count(color => color.a == 255 and color.g > color.r)
}

test "a well-fed tree is green, and a starving one isn't" {
  expect green_spots(40) > 5 and green_spots(5) == 0
}

// How many of some spots all over the crown of the fir at 400 are covered.
fn covered_spots(tab: BrowserTab) -> Int {
  List
    .filled_by(80, i => color_at(tab, "life", 366 + 7 * (i % 10), 170 + 10 * (i / 10)))
    .count(color => color.a == 255)
}

test "a tree drops its leaves as it starves" {
  set_time_limit(120s)
  tab = open_paused(Sketch {
    knots: [(400, 300, 60, none, 400)],
    trees: [SavedTree { foot: 0, light: :shade, sugar: 32 }],
  })

  wait(200ms)
  full = covered_spots(tab)
  tab.set_frame_rate(8)
  tab.click("Fast forward")
  wait(15s)
  tab.click("Pause")
  wait(300ms)

  // It has about a fifth of the sugar that a full crown takes, and its branches cover a little too.
  expect sugars(tab) == [6] and full > 40 and covered_spots(tab) * 3 < full
}

test "hand-drawn roots are painted just as before, once their threads have faded" {
  set_time_limit(120s)
  var sketch = Sketch {
    knots: [(200, 300, 30, none, 200)],
    trees: [SavedTree { foot: 0, light: :sun, sugar: 30 }],
  }

  // Two long roots, which a faint thread joins at their right ends.
  for y in [501, 601] {
    for step in 0..120 {
      parent = if step == 0 { none } else { some(sketch.knots.size - 1) }
      sketch.knots.push((200 + 10 * step, y, u8(if step == 119 { 100 } else { 30 }), parent, none))
    }
  }

  sketch.threads.push((120, 240, 5))
  tab = open_paused(sketch)
  spots = List.filled_by(24, i => (205 + 100 * (i / 2), 501 + 100 * (i % 2)))
  before = spots.map(((x, y)) => color_at(tab, "web", x, y))
  expect figure(tab, "threads") == 1 and spots.all(((x, y)) => shows_root(tab, x, y))
  tab.click("Play")
  wait(2s)
  expect figure(tab, "threads") == 0
  expect spots.map(((x, y)) => color_at(tab, "web", x, y)) == before
}

test "shading appears under the pointer while it's down, about as it will be once it's let go" {
  tab = open_paused(faded_roots())
  tab.click("Water")
  move_to(tab, 200, 730)
  tab.pointer_down()
  for x in [300, 400] {
    move_to(tab, x, 730)
    wait(200ms)
  }

  (behind, under, ahead) =
    (shading_at(tab, 240, 730), shading_at(tab, 360, 730), shading_at(tab, 560, 730))
  expect under > 500 and ahead < 100
  tab.pointer_up()
  wait(200ms)
  expect (shading_at(tab, 240, 730) - behind).abs() * 4 < behind
  expect (shading_at(tab, 360, 730) - under).abs() * 4 < under
}

test "watering doesn't darken shading that's still fresh, even while the pointer is down" {
  tab = open_bare_soil()
  draw_two_roots(tab)
  before = shading_at(tab, 380, 730)
  tab.click("Water")
  move_to(tab, 400, 730)
  tab.pointer_down()
  wait(200ms)
  expect before > 300 and shading_at(tab, 380, 730) == before
}

fn shows_wet(tab: BrowserTab, x: Int, y: Int) -> Bool {
  if tab.count(css("canvas.wet")) == 0 { return false }
  color = color_at(tab, "wet", x, y)
  color.a > 200 and color.b > color.r + 100
}

test "wet roots are blue as soon as they're wet, but only while Water or Dry is chosen" {
  tab = open_paused(faded_roots())
  tab.click("Water")
  move_to(tab, 400, 730)
  tab.pointer_down()
  wait(200ms)
  expect [350, 405, 448].all(x => shows_wet(tab, x, 700) and shows_wet(tab, x, 760))
  expect not shows_wet(tab, 340, 700) and not shows_wet(tab, 460, 760)
  move_to(tab, 380, 730)
  wait(200ms)
  expect [335, 345].all(x => shows_wet(tab, x, 700)) and not shows_wet(tab, 320, 700)
  tab.pointer_up()
  for tool in Tool.all {
    tab.click(tool.title)
    wait(200ms)
    expect shows_wet(tab, 405, 700) == (tool is :water | :dry)
  }

  tab.click("Dry")
  move_to(tab, 400, 660)
  tab.pointer_down()
  wait(200ms)
  expect not shows_wet(tab, 405, 700) and shows_wet(tab, 405, 760)
  tab.press("escape")
  wait(200ms)
  expect shows_wet(tab, 405, 700)
}

test "a ring shows how far Water and Dry reach" {
  tab = open_bare_soil()
  tab.click(each("Water", "Dry"))
  move_to(tab, 400, 600)
  wait(200ms)
  expect [452, 460, 468].map(x => color_at(tab, "life", x, 600).a > 0) == [false, true, false]
}

// Whether the see-through stone covers each of these spots along a level line.
fn ghost_along(tab: BrowserTab, places: [Int], y: Int) -> List<Bool> {
  wait(200ms)
  places.map(x => 150 < color_at(tab, "life", x, y).a < 220)
}

test "a see-through copy follows the pointer by the spot that was pressed, and the stone waits" {
  tab = open_paused(Sketch { stones: [(1000, 600, 80)] })
  tab.click("Stone")
  move_to(tab, 1050, 610)
  tab.pointer_down()
  for y in [810, 210] {
    move_to(tab, 1250, y)
    expect ghost_along(tab, [1000, 1114, 1144, 1256, 1286], y - 10)
      == [false, false, true, true, false]
    expect ghost_along(tab, [1050], 610) == [false]
    expect shows_stone(tab, 1000, 600) and not shows_stone(tab, 1200, y - 10)
  }

  tab.press("escape")
  expect ghost_along(tab, [1200], 200) == [false] and shows_stone(tab, 1000, 600)
}

test "the Stone tool's ring goes round the stone that a press would take, or else the pointer" {
  tab = open_paused(Sketch { stones: [(1000, 600, 80)] })
  tab.click("Stone")
  for (x, rings) in [(1020, [true, false, false]), (1200, [false, false, true])] {
    move_to(tab, x, 600)
    wait(200ms)
    expect [1080, 1062, 1242].map(spot => color_at(tab, "life", spot, 600).a > 0) == rings
  }
}

// The colors of some spots all over a stone of radius 80. Each is in the middle of a pixel.
fn looks(tab: BrowserTab, x: Int, y: Int) -> List<TestColor> {
  wait(200ms)
  List.filled_by(25, i => color_at(tab, "web", x - 71 + 36 * (i % 5), y - 71 + 36 * (i / 5)))
}

// The browser dithers a gradient in tiles of eight pixels, so these moves are by whole tiles.
test "a stone keeps its shape and color through two moves and a reload" {
  tab = open_paused(Sketch { stones: [(1000, 600, 80), (360, 600, 80)] })
  before = looks(tab, 1000, 600)
  expect looks(tab, 360, 600) != before
  tab.click("Stone")
  drag_through(tab, [(1000, 600), (1160, 760)])
  expect looks(tab, 1160, 760) == before
  drag_through(tab, [(1160, 760), (680, 440)])
  tab.reload()
  expect looks(tab, 680, 440) == before
}
