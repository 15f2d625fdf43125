import shading { vec2 }
import test_tabs { BrowserTab, TestColor, css, wait }
import ../castle_file
import ../page/driving {
  figures, is_red, is_sand, is_sky, open_empty_beach, open_file, take_toasts, use_tool,
}
import ../play/silhouette { Silhouette }
import ../rules/beach { Beach }
import ../rules/cell { Cell, Load }
import ../rules/grid { Grid }
import ../snapshot { Snapshot }

with test_tabs

// It draws two frames, at the rate of an empty beach's tab.
fn look(tab: BrowserTab) {
  tab.set_gpu_drawing(true)
  wait(100ms)
  tab.set_gpu_drawing(false)
}

// The color of a place on the beach, in a window of any shape.
fn color(tab: BrowserTab, x: F32, y: F32) -> TestColor {
  window = tab.bounding_box(css("#beach"))
  camera = view.camera(F32(window.width / window.height))
  uv = (vec2(x, y) - camera.top_left) / camera.size
  tab.color_at(css("#beach"), F64(uv.x) * window.width, F64(uv.y) * window.height)
}

test "a tower that reaches the top has sky over it, and its flag stands against that" {
  set_time_limit(10m)
  tab = open_empty_beach()
  for _ in 0..3 { use_tool(tab, "Tower", 90, 130) }
  wait(600ms)
  expect figures(tab)[2..] == ["145,155 grains, damp", "Finest moment: 699"]
  look(tab)
  expect is_sand(color(tab, 90, 115))
  expect is_sky(color(tab, 90, 125)) and is_sky(color(tab, 90, 135))

  use_tool(tab, "Flag", 90, 135)
  tab.click("Carve")
  tab.resize(390, 800)
  look(tab)
  expect is_sand(color(tab, 90, 115)) and is_sky(color(tab, 90, 180))
  expect is_red(color(tab, 88.8, 126.3)) and is_sky(color(tab, 93, 126.3))
}

// It has masonry, open air and water against each edge of the grid.
fn worked_to_the_edges(untouched: Grid) -> Grid {
  Grid(grid.max_width, (x, y) => {
    if 8 <= x < 232 and 8 <= y < 112 { return copy untouched.at(x, y) }
    match (x / 16 + y / 16) % 3 {
      0 => Cell.sand(cell.packed_grains, 40)
      1 => Cell {}
      else => Cell { water: cell.volume }
    }
  })
}

// An opened castle is paused, so two that are opened at the same second have the same scenery.
fn show(tab: BrowserTab, sand: Grid, second: Size) {
  pail = Load { grains: World.empty().beach.supply - sand.total.grains }
  beach = Beach(sand, pail: pail, steps: second * day.steps_per_second)
  open_file(tab, castle_file.write(Snapshot { beach, flags: [], finest: Silhouette.of(sand, 0) }))
  expect take_toasts(tab).is_empty()
  look(tab)
}

// Places all over the window that are outside the grid, from just beyond its edges to far away.
fn places_outside(aspect: F32) -> List<Vec2> {
  camera = view.camera(aspect)
  var places = List<Vec2>()
  for x in [F32(-150), -30, -12, -3, 8, 56, 72, 88, 232, 243] {
    for y in [F32(-30), -3, 8, 24, 36, 56, 72, 88, 104, 116, 123, 135, 200] {
      uv = (vec2(x, y) - camera.top_left) / camera.size
      is_in_grid = 0 < x < grid.max_width and 0 < y < grid.height
      if 0 < uv.x < 1 and 0 < uv.y < 1 and not is_in_grid { places.push(vec2(x, y)) }
    }
  }

  places
}

test "nothing that's built or dug shows outside the beach, by day, at night or in false colors" {
  set_time_limit(20m)
  (width, height) = each((480, 300), (240, 500))
  tab = open_empty_beach()
  tab.resize(width, height)
  places = places_outside(F32(width) / F32(height))
  expect places.size >= 15
  untouched = World.empty().beach.sand
  for (second, shows_moisture) in [(Size(0), false), (240, false), (0, true)] {
    if shows_moisture { tab.press("m") }
    show(tab, untouched, second)
    scenery = places.map(at => color(tab, at.x, at.y))
    inside = color(tab, 88, 116)
    show(tab, worked_to_the_edges(untouched), second)
    expect color(tab, 88, 116) != inside
    for i, at in places { expect (at, color(tab, at.x, at.y)) == (at, scenery[i]) }
  }
}
