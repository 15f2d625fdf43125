import shading { vec2 }
import test_tabs { BrowserTab, TestColor, css, wait }
import ../page/driving { figures, is_red, is_sand, is_sky, open_empty_beach, use_tool }

with test_tabs

// It draws two frames, at the rate of an empty beach's tab.
fn look(tab: BrowserTab) {
  tab.set_gpu_drawing(true)
  wait(100ms)
  tab.set_gpu_drawing(false)
}

// The color of a place on the beach, in a window of any shape.
fn color(tab: BrowserTab, x: F32, y: F32) -> TestColor {
  window = tab.bounding_box(css("#beach"))
  camera = view.camera(F32(window.width / window.height))
  uv = (vec2(x, y) - camera.top_left) / camera.size
  tab.color_at(css("#beach"), F64(uv.x) * window.width, F64(uv.y) * window.height)
}

test "a tower that reaches the top has sky over it, and its flag stands against that" {
  set_time_limit(10m)
  tab = open_empty_beach()
  for _ in 0..3 { use_tool(tab, "Tower", 90, 130) }
  wait(600ms)
  expect figures(tab)[2..] == ["145,155 grains, damp", "Finest moment: 699"]
  look(tab)
  expect is_sand(color(tab, 90, 115))
  expect is_sky(color(tab, 90, 125)) and is_sky(color(tab, 90, 135))

  use_tool(tab, "Flag", 90, 135)
  tab.click("Carve")
  tab.resize(390, 800)
  look(tab)
  expect is_sand(color(tab, 90, 115)) and is_sky(color(tab, 90, 180))
  expect is_red(color(tab, 88.8, 126.3)) and is_sky(color(tab, 93, 126.3))
}
