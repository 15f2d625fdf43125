import test_tabs { BrowserTab, becomes_true, css, open_tab, wait }
import ./page/driving {
  ask, carve, color, grains_in_pail, in_window, is_held, is_packed, is_red, is_sand, is_sky, look,
  open_beach, open_empty_beach, point, readings, take_toasts, two_slow_frames, use_tool,
}
import ./scene/view

with test_tabs

test "a browser with no GPU is told so" {
  expect open_tab("/").is_visible("This page needs a browser that has WebGPU.")
}

// The tests find places by the page's own camera, so this holds that to what they were written for.
test "a window of 720 by 450 shows the beach from end to end, at three pixels to a cell" {
  set_time_limit(10m)
  tab = open_beach()
  expect in_window(tab, 0, 137.5) == (0.0, 0.0) and in_window(tab, 240, -12.5) == (720.0, 450.0)
}

test "the first screen shows a castle and the bay at noon" {
  set_time_limit(10m)
  tab = open_beach()
  look(tab)
  expect is_sky(color(tab, 160, 95))
  expect is_sand(color(tab, 76, 102)) and is_sand(color(tab, 122, 55))
  (sun, bay, headland) = (color(tab, 103, 111.5), color(tab, 220, 52), color(tab, 6, 64))
  expect sun.r > 230 and sun.g > 230
  expect Int(bay.b) > Int(bay.r) + 60 and bay.b < 200
  expect headland.g > headland.r and headland.g > headland.b
}

test "README.md's first castle goes up, comes down and comes back as it says" {
  set_time_limit(10m)
  tab = open_empty_beach()
  expect grains_in_pail(tab) == 210_000
  tab.press("h")
  for tool in ["Wall", "Tower", "Flag"] { use_tool(tab, tool, 80, 110) }
  before_doorway = grains_in_pail(tab)
  carve(tab, from: (80, 35), to: (80, 44))
  wait(1s)
  expect grains_in_pail(tab) > before_doorway and not is_packed(tab, 80, 40)
  expect is_packed(tab, 80, 50) and is_packed(tab, 87, 80)

  postcard = tab.texts(css(".postcard"))
  carve(tab, from: (95, 72.5), to: (76, 72.5))
  wait(3s)
  expect not is_packed(tab, 87, 80) and tab.texts(css(".postcard")) == postcard
  tab.press("ctrl+z")
  expect is_packed(tab, 87, 80) and is_packed(tab, 80, 72.5) and is_held(tab)
  tab.press("h")
  expect not is_held(tab)
}

test "the slice shows damp sand over soaked sand, and the sea beside them" {
  set_time_limit(10m)
  tab = open_beach()
  look(tab)
  (damp, soaked, sea) = (color(tab, 20, 30), color(tab, 20, 18), color(tab, 230, 12))
  expect is_sand(damp) and is_sand(soaked) and Int(damp.r) > Int(soaked.r) + 40
  expect sea.r < 70 and sea.b > 110
}

test "a mold shows its preview, turns out a tower, and asks for sand when the pail runs low" {
  set_time_limit(10m)
  tab = open_beach()
  look(tab)
  bay = color(tab, 180, 48)
  point(tab, 180, 80)
  look(tab)
  expect Int(color(tab, 180, 48).r) > Int(bay.r) + 50 and not is_sand(color(tab, 180, 48))

  use_tool(tab, "Tower", 180, 80)
  look(tab)
  expect is_sand(color(tab, 180, 48)) and not is_sand(color(tab, 192, 48))

  plea = "There's too little sand in your pail. Scoop up some more."
  expect not tab.is_visible(plea)
  for x in [200.0, 220.0] { use_tool(tab, "Tower", x, 80) }
  expect tab.is_visible(plea)
}

test "a mold's preview turns red when the pail can't fill it, and an empty pail is told of once" {
  set_time_limit(10m)
  tab = open_empty_beach()
  ask(tab, "Hold the day")
  for x in 15..=155 by 20 { use_tool(tab, "Tower", F64(x), 90) }
  point(tab, 210, 90)
  look(tab, two_slow_frames)
  pale = color(tab, 210, 35)
  expect grains_in_pail(tab) == 25_635 and pale.g > pale.r > 120

  use_tool(tab, "Tower", 175, 90)
  point(tab, 210, 90)
  look(tab, two_slow_frames)
  red = color(tab, 210, 35)
  expect grains_in_pail(tab) == 2828 and red.r > red.g and red.r > red.b

  use_tool(tab, "Heap", 210, 90, hold: 2s)
  expect readings(tab)[2] == "Your pail is empty"
  expect take_toasts(tab) == ["There's too little sand in your pail. Scoop up some more."]
}

test "sand that's let go in the air is seen falling" {
  set_time_limit(10m)
  tab = open_beach()
  use_tool(tab, "Heap", 175, 90, hold: 600ms)
  look(tab)
  expect is_sand(color(tab, 175, 88)) and is_sky(color(tab, 175, 96))
}

test "the panel tells the time, counts the pail, and feels the sand under the pointer" {
  set_time_limit(10m)
  tab = open_beach()
  use_tool(tab, "Carve", 175, 90)
  expect readings(tab)[..2] == ["Day 1, 12:00 pm", "Tide rising"]

  // The knife takes five packed cells.
  before = grains_in_pail(tab)
  use_tool(tab, "Carve", 118.5, 42.5)
  expect grains_in_pail(tab) == before + 250
  expect readings(tab)[3] == "Point at sand to feel it"

  point(tab, 20, 15)
  wait(40ms)
  expect readings(tab)[3] == "Loose and soaked (100%)"
}

fn slash(tab: BrowserTab, from_x: F64, to_x: F64, y: F64) {
  tab.click("Carve")
  point(tab, from_x, y)
  tab.pointer_down()
  wait(40ms)
  point(tab, to_x, y)
  wait(40ms)
  tab.pointer_up()
}

// The friend has stood back, so only what a test does changes the pail.
fn open_with_knife() -> BrowserTab {
  tab = open_beach()
  use_tool(tab, "Carve", 175, 90)
  tab
}

fn touch(tab: BrowserTab, x: F64, y: F64, finger: Int) {
  (left, top) = in_window(tab, x, y)
  tab.finger_down(css("#beach"), left, top, finger: finger)
}

test "two thumbs that take turns on either side of the castle don't cut through it" {
  set_time_limit(10m)
  tab = open_with_knife()
  before = grains_in_pail(tab)
  for finger, x in [30.0, 140.0] {
    touch(tab, x, 62, finger + 1)
    wait(100ms)
    tab.finger_up(finger + 1)
  }

  wait(100ms)
  expect grains_in_pail(tab) == before
}

test "a click or a flick that's over before the next frame cuts where it was made" {
  set_time_limit(10m)
  tab = open_with_knife()
  before = grains_in_pail(tab)
  point(tab, 118.5, 42.5)
  tab.pointer_down()
  tab.pointer_up()
  point(tab, 175, 90)
  wait(100ms)
  expect grains_in_pail(tab) == before + 250

  // It crosses the tallest tower, which is 14 cells wide, and takes three rows of that.
  point(tab, 62, 62.5)
  tab.pointer_down()
  wait(100ms)
  point(tab, 90, 62.5)
  tab.pointer_up()
  wait(100ms)
  expect grains_in_pail(tab) == before + 250 + 14 * 3 * 50
}

test "a tower that's cut through is seen to fall, and the postcard keeps it as it was" {
  set_time_limit(10m)
  tab = open_beach()
  slash(tab, 62, 90, 62)
  caption = tab.texts(css(".postcard"))
  look(tab)
  expect is_sand(color(tab, 76, 101))
  wait(2s)
  look(tab)
  expect not is_sand(color(tab, 76, 101))

  expect tab.texts(css(".postcard")) == caption
  sky = color(tab, 76, 101)
  tab.hover("Finest moment")
  look(tab)
  expect Int(color(tab, 76, 101).r) > Int(sky.r) + 10

  tab.click("Finest moment")
  expect tab.texts(css("dialog h2")) == ["Day 1, 12:00 pm"]

  // The fallen spire is still dark against the sky.
  cell = tab.bounding_box(css("#enlarged")).width / 240.0
  expect tab.color_at(css("#enlarged"), 76.0 * cell, 25.0 * cell).r < 50
  expect tab.color_at(css("#enlarged"), 76.0 * cell, 17.0 * cell).r > 120

  tab.click("Save the picture")
  expect becomes_true(10s, () => tab.downloads().map(file => file.name) == ["finest-moment.png"])
}

test "a spire that's cut almost through, above its window, is seen to lose its cap" {
  set_time_limit(10m)
  tab = open_beach()
  slash(tab, 85, 78, 94.5)
  wait(1s)
  look(tab)
  expect is_sand(color(tab, 76, 101))
  slash(tab, 85, 74, 94.5)
  wait(3s)
  look(tab)
  expect not is_sand(color(tab, 76, 101))
}

test "a flag flies where it's planted, and the tool in hand is drawn at the pointer" {
  set_time_limit(10m)
  tab = open_beach()
  use_tool(tab, "Flag", 125.5, 90)
  tab.click("Scoop")
  point(tab, 170, 80)
  look(tab)
  expect is_red(color(tab, 124.3, 71.3)) and not is_red(color(tab, 127, 71.3))
  expect is_red(color(tab, 170, 80))
}

test "the bottle throws a mist, which darkens the sand" {
  set_time_limit(10m)
  tab = open_beach()
  use_tool(tab, "Spray", 120, 58)
  wait(1s)
  look(tab)
  (wall, air) = (color(tab, 120, 58), color(tab, 129, 58.5))
  use_tool(tab, "Spray", 120, 58, hold: 1.5s)
  look(tab)
  expect Int(color(tab, 129, 58.5).r) > Int(air.r) + 15

  // The mist hides the wall until it has cleared.
  wait(1s)
  look(tab)
  expect Int(color(tab, 120, 58).r) < Int(wall.r) - 15
}

test "the crab and the sailboat are in sight" {
  set_time_limit(10m)
  tab = open_beach()
  look(tab)
  expect is_red(color(tab, 135, 34.2))
  expect is_red(color(tab, 206.3, 59.5)) and color(tab, 203.5, 59.5).g > 200
}

test "keys choose a tool, and show the moisture in false colors" {
  set_time_limit(10m)
  tab = open_beach()
  tab.press("8")
  expect tab.texts(css(".tools [aria-pressed=true]")) == ["Spray"]
  expect tab.is_visible("Mist pale sand until it's golden again. Stop before it turns dark!")

  tab.press("m")
  look(tab)
  (damp, soaked) = (color(tab, 122, 55), color(tab, 20, 18))
  expect damp.g > damp.r > damp.b and Int(soaked.b) > Int(soaked.r) + 90
  expect tab.texts(css(".legend li")) == ["Too dry", "Just damp enough", "Too wet"]
}

test "pausing stops the tools, and an empty beach has all the sand back in the pail" {
  set_time_limit(10m)
  tab = open_beach()
  wait(40ms)
  tab.click("Pause")
  before = grains_in_pail(tab)
  use_tool(tab, "Scoop", 100, 30, hold: 100ms)
  expect grains_in_pail(tab) == before and tab.is_visible("Finest moment")

  tab.click("Empty beach")
  tab.click("Start over")
  look(tab)
  expect readings(tab)[2] == "210,000 grains, damp"
  expect not is_sand(color(tab, 122, 55)) and not tab.is_visible("Finest moment")
}

// The knife is pressed in the air to the left of the castle, and is then moved past it.
fn cut_while_stopped(tab: BrowserTab, stop: fn(), go_on: fn()) -> Int {
  before = grains_in_pail(tab)
  point(tab, 30, 62)
  tab.pointer_down()
  wait(100ms)
  stop()
  wait(100ms)
  point(tab, 140, 62)
  wait(100ms)
  go_on()
  wait(100ms)
  grains_in_pail(tab) - before
}

test "a knife that's moved while the beach is paused, or has no GPU, cuts nothing afterward" {
  set_time_limit(10m)
  tab = open_with_knife()
  paused = cut_while_stopped(tab, () => tab.press("p"), () => tab.press("p"))
  tab.pointer_up()
  unseen = cut_while_stopped(tab, () => tab.lose_gpu(missing_for: 1s), () => wait(2.5s))
  expect (paused, unseen) == (0, 0)
}

test "the panel feels the sand that's under the pointer while the beach is paused" {
  set_time_limit(10m)
  tab = open_with_knife()
  point(tab, 20, 15)
  wait(40ms)
  tab.press("p")
  point(tab, 122, 55)
  wait(40ms)
  expect readings(tab)[3].starts_with("Packed and damp")
}

// The friend has three gates left to carve in the opening castle, and takes most of a second to get
// to the first. What they carve goes into the pail.
test "the friend works on through all that a person does, until they press on the beach" {
  set_time_limit(10m)
  tab = open_beach()
  point(tab, 100, 30)
  wait(40ms)
  tab.click("Show moisture")
  tab.click("Pause")
  use_tool(tab, "Scoop", 100, 30, hold: 100ms)
  tab.click("Pause")
  tab.click("Finest moment")
  tab.press("escape")
  wait(40ms)
  before = grains_in_pail(tab)
  wait(1s)
  expect grains_in_pail(tab) > before

  use_tool(tab, "Carve", 175, 90)
  after = grains_in_pail(tab)
  wait(1s)
  expect grains_in_pail(tab) == after
}

test "the castle outlasts the loss of the GPU" {
  set_time_limit(10m)
  tab = open_beach()
  use_tool(tab, "Tower", 20, 80)
  tab.lose_gpu(missing_for: 1s)
  wait(2.5s)
  look(tab)
  expect is_sand(color(tab, 16, 64)) and is_sky(color(tab, 160, 95))
}

test "the tools fit a phone" {
  set_time_limit(10m)
  tab = open_tab("/")
  tab.resize(360, 740)
  tools = tab.bounding_box(css(".tools"))
  expect tools.width <= 360 and not tab.overflows_horizontally(css(".tools"))
}

// On any upright phone, the opening castle is 124 cells wide. Its right half is below row 70, its
// spires are left of column 90, and its foot is on row 32.
test "the buttons are large enough for a finger on a phone, and clear of the opening castle" {
  set_time_limit(10m)
  (width, height) = each((320, 520), (390, 800))
  tab = open_beach()
  tab.resize(width, height)
  wait(100ms)
  expect tab.is_visible("Finest moment")
  camera = view.camera(F32(width) / F32(height))
  cell = F64(width) / 124
  (spires, walls, foot) = (
    (90 - F64(camera.top_left.x)) * cell,
    (F64(camera.top_left.y) - 70) * cell,
    (F64(camera.top_left.y) - 32) * cell,
  )

  for label in ["Undo", "Redo", "Hold the day", "Empty beach", "Save castle", "Open castle"] {
    box = tab.bounding_box(label)
    expect box.width >= 44 and box.height >= 44 and box.x + box.width <= F64(width)
    expect box.y > foot or (box.x > spires and box.y + box.height < walls)
  }
}
