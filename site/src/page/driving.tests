// How the page's tests play on the beach, and read it back.
import codec
import test_tabs { BrowserTab, TestColor, becomes_true, css, open_blank_tab, role, wait }
import ../scene/view

// Drawing is slow without a real GPU, so it's only on while a test looks.
pub fn open_beach(browser: Str = "tab", width: Int = 720, height: Int = 450) -> BrowserTab {
  tab = open_blank_tab(browser: browser)
  tab.add_gpu()
  tab.resize(width, height)
  tab.set_gpu_drawing(false)
  tab.visit("/")
  tab
}

// Draws for this long, which has to cover two frames.
pub fn look(tab: BrowserTab, time: Duration = 40ms) {
  tab.set_gpu_drawing(true)
  wait(time)
  tab.set_gpu_drawing(false)
}

// Two frames, at the rate that `open_empty_beach` sets.
pub const two_slow_frames = 100ms

// The pixel that shows a place on the beach, in a window of any shape.
pub fn in_window(tab: BrowserTab, x: F64, y: F64) -> (F64, F64) {
  window = tab.bounding_box(css("#beach"))
  camera = view.camera(F32(window.width / window.height))
  cell = window.width / F64(camera.size.x)
  ((x - F64(camera.top_left.x)) * cell, (F64(camera.top_left.y) - y) * cell)
}

pub fn color(tab: BrowserTab, x: F64, y: F64) -> TestColor {
  (left, top) = in_window(tab, x, y)
  tab.color_at(css("#beach"), left, top)
}

pub fn point(tab: BrowserTab, x: F64, y: F64) {
  (left, top) = in_window(tab, x, y)
  tab.point_at(css("#beach"), left, top)
}

pub fn use_tool(tab: BrowserTab, tool: Str, x: F64, y: F64, hold: Duration = 0s) {
  tab.click(tool)
  point(tab, x, y)
  tab.pointer_down()
  wait(hold)
  tab.pointer_up()
  wait(40ms)
}

pub fn is_sky(color: TestColor) -> Bool { color.b > 200 and Int(color.b) > Int(color.r) + 40 }
pub fn is_sand(color: TestColor) -> Bool { color.r > 125 and Int(color.r) > Int(color.b) + 35 }

pub fn readings(tab: BrowserTab) -> List<Text> { tab.texts(css(".conditions li")) }

pub fn grains_in_pail(tab: BrowserTab) -> Int {
  readings(tab)[2].cut(' ').0.replace(",", "").to_int() else panic("the pail is empty")
}

pub fn is_red(color: TestColor) -> Bool { color.r > 170 and color.g < 110 and color.b < 110 }

pub fn start_over(tab: BrowserTab) {
  tab.click("Empty beach")
  tab.click("Start over")
  wait(100ms)
}

// A frame can hold three steps, so the beach keeps its pace at this rate, and long waits are
// quicker.
pub fn open_empty_beach() -> BrowserTab {
  tab = open_beach()
  tab.set_frame_rate(20)
  start_over(tab)
  tab
}

// Clicks high over column x, and lets the postcard catch up.
pub fn set_down(tab: BrowserTab, tool: Str, x: F64) {
  use_tool(tab, tool, x, 90)
  wait(600ms)
}

// One drag of the knife, which lasts for half a second.
pub fn carve(tab: BrowserTab, from: (F64, F64), to: (F64, F64)) {
  tab.click("Carve")
  point(tab, from.0, from.1)
  tab.pointer_down()
  for tenth in 1..=10 {
    wait(50ms)
    share = F64(tenth) / 10
    point(tab, from.0 + (to.0 - from.0) * share, from.1 + (to.1 - from.1) * share)
  }

  tab.pointer_up()
}

// It drops the head of a tower at x = 80.
pub fn slip(tab: BrowserTab) { carve(tab, from: (95, 50.5), to: (76, 50.5)) }

// Clicks a button, and waits for a frame.
pub fn ask(tab: BrowserTab, button: Str) {
  tab.click(button)
  wait(60ms)
}

pub fn is_paused(tab: BrowserTab) -> Bool {
  tab.attribute(css("[aria-label=Pause]"), "aria-pressed") == "true"
}

pub fn is_held(tab: BrowserTab) -> Bool {
  tab.attribute(css(`[aria-label="Hold the day"]`), "aria-pressed") == "true"
}

// The clock, the tide, the pail, and the postcard if there is one.
pub fn figures(tab: BrowserTab) -> List<Text> { readings(tab)[..3] + tab.texts(css(".postcard")) }

// The panel feels the sand, which is far quicker than drawing it.
pub fn is_packed(tab: BrowserTab, x: F64, y: F64) -> Bool {
  point(tab, x, y)
  wait(60ms)
  readings(tab)[3].starts_with("Packed")
}

pub const note = "Your beach is back, and it's paused."

pub fn save(tab: BrowserTab) -> List<u8> {
  count = tab.downloads().size
  tab.click(role(:button, "Save castle"))
  expect becomes_true(5s, () => tab.downloads().size > count)
  tab.downloads()[count].body
}

pub fn open_file(tab: BrowserTab, contents: [u8]) {
  tab.add_file("chosen", "application/octet-stream", contents)
  tab.type(css("input[type=file]"), "chosen")
  wait(200ms)
}

// Beaches are already kept under these keys, so the tests don't take them from keeping.stet.
pub const stored_beach = "just-damp-enough.beach"
const stored_keeper = "just-damp-enough.keeper"

pub fn kept(tab: BrowserTab) -> List<u8>? {
  codec.from_base64(try tab.stored(:local, stored_beach))
}

pub fn store_beach(tab: BrowserTab, file: [u8]) {
  tab.store(:local, stored_beach, codec.base64(file))
}

pub fn use_another_tab(tab: BrowserTab) { tab.store(:local, stored_keeper, "another tab") }

pub fn reload(tab: BrowserTab) {
  tab.reload()
  wait(200ms)
}

// All that the browser keeps: the beach, and which tab may replace it.
pub fn all_stored(tab: BrowserTab) -> List<Text?> {
  tab.stored_keys(:local).sorted().map(key => tab.stored(:local, key))
}

pub fn take_toasts(tab: BrowserTab) -> List<Text> {
  said = tab.texts(css(".toast")).map(text => Text(text.replace("×", "").trim()))
  for _ in said { tab.click(css(".toast:first-of-type button")) }
  said
}
