import shading { vec2 }
import test_tabs { BrowserTab, TestColor, css, wait }
import ../castle_file
import ../life/flags { Flag }
import ../page/driving {
  color, figures, is_red, is_sand, is_sky, look, open_empty_beach, open_file, take_toasts,
  two_slow_frames, use_tool,
}
import ../play/silhouette { Silhouette }
import ../rules/beach { Beach }
import ../rules/cell { Cell, Load }
import ../rules/grid { Grid }
import ../snapshot { Snapshot }
import ../world { full_supply }

with test_tabs

test "a tower that reaches the top has sky over it, and its flag stands against that" {
  set_time_limit(10m)
  tab = open_empty_beach()
  for _ in 0..3 { use_tool(tab, "Tower", 90, 130) }
  wait(600ms)
  expect figures(tab)[2..] == ["145,155 grains, damp", "Finest moment: 699"]
  look(tab, two_slow_frames)
  expect is_sand(color(tab, 90, 115))
  expect is_sky(color(tab, 90, 125)) and is_sky(color(tab, 90, 135))

  use_tool(tab, "Flag", 90, 135)
  tab.click("Carve")
  tab.resize(390, 800)
  look(tab, two_slow_frames)
  expect is_sand(color(tab, 90, 115)) and is_sky(color(tab, 90, 180))
  expect is_red(color(tab, 88.8, 126.3)) and is_sky(color(tab, 93, 126.3))
}

fn click_pixel(tab: BrowserTab, tool: Str, left: F64, top: F64) {
  tab.click(tool)
  tab.point_at(css("#beach"), left, top)
  tab.pointer_down()
  tab.pointer_up()
  wait(600ms)
}

fn pixels(tab: BrowserTab, places: [(F64, F64)]) -> List<TestColor> {
  look(tab, two_slow_frames)
  places.map(((left, top)) => tab.color_at(css("#beach"), left, top))
}

// The light changes a little from one second to the next.
fn are_alike(before: [TestColor], after: [TestColor]) -> List<Bool> {
  List.filled_by(before.size, i => {
    (a, b) = (before[i], after[i])
    (a.r - b.r).abs() + (a.g - b.g).abs() + (a.b - b.b).abs() <= 6
  })
}

test "a tower near the left end has no ledge or foot beyond it, in a wide window" {
  set_time_limit(10m)
  tab = open_empty_beach()
  tab.resize(1920, 900)
  places = [(120.0, 370.0), (120.0, 560.0), (240.0, 400.0)]
  before = pixels(tab, places)
  click_pixel(tab, "Tower", 240, 400)
  expect figures(tab)[2..] == ["187,079 grains, damp", "Finest moment: 84"]
  expect are_alike(before, pixels(tab, places)) == [true, true, false]
}

test "a click beyond the left end builds nothing, and one just inside it builds half a tower" {
  set_time_limit(10m)
  tab = open_empty_beach()
  tab.resize(1200, 540)

  // These are where a flag's pole and pennant would be, and then a tower at the end.
  places = [(60.0, 250.0), (55.0, 222.0), (55.0, 300.0), (165.0, 250.0)]
  before = pixels(tab, places)
  for (tool, left) in [("Tower", 140.0), ("Wall", 140.0), ("Spire", 140.0), ("Flag", 60.0)] {
    click_pixel(tab, tool, left, 250)
    expect figures(tab)[2..] == ["210,000 grains, damp"] and tab.is_disabled("Undo")
    expect are_alike(before, pixels(tab, places)) == [true; 4]
  }

  expect tab.stored_keys(:local).is_empty()
  click_pixel(tab, "Tower", 157, 250)
  expect figures(tab)[2] == "197,808 grains, damp"
  expect are_alike(before, pixels(tab, places)) == [true, true, true, false]
}

// It has masonry, open air and water against each edge of the grid.
fn worked_to_the_edges(untouched: Grid) -> Grid {
  Grid(grid.max_width, (x, y) => {
    if 8 <= x < 232 and 8 <= y < 112 { return copy untouched.at(x, y) }
    match (x / 16 + y / 16) % 3 {
      0 => Cell.sand(cell.packed_grains, 40)
      1 => Cell {}
      else => Cell { water: cell.volume }
    }
  })
}

// An older castle may have one like it. Its pennant would cover (-30, 72).
const stray_flag = Flag { number: 0, foot: vec2(-28.8, 65.7) }

// An opened castle is paused, so two that are opened at the same second have the same scenery.
fn show(tab: BrowserTab, sand: Grid, flags: [Flag], second: Size) {
  pail = Load { grains: full_supply - sand.total.grains }
  beach = Beach(sand, pail: pail, clock: second * day.steps_per_second)
  open_file(tab, castle_file.write(Snapshot { beach, flags, finest: Silhouette.of(sand, 0) }))
  expect take_toasts(tab).is_empty()
  look(tab, two_slow_frames)
}

// Places all over the window that are outside the grid, from just beyond its edges to far away.
fn places_outside(aspect: F32) -> List<Vec2> {
  camera = view.camera(aspect)
  var places = List<Vec2>()
  for x in [F32(-150), -30, -12, -3, 8, 56, 72, 88, 232, 243] {
    for y in [F32(-30), -3, 8, 24, 36, 56, 72, 88, 104, 116, 123, 135, 200] {
      uv = (vec2(x, y) - camera.top_left) / camera.size
      is_in_grid = 0 < x < grid.max_width and 0 < y < grid.height
      if 0 < uv.x < 1 and 0 < uv.y < 1 and not is_in_grid { places.push(vec2(x, y)) }
    }
  }

  places
}

test "nothing that's built or dug shows outside the beach, by day, at night or in false colors" {
  set_time_limit(20m)
  (width, height) = each((480, 300), (240, 500), (720, 200))
  tab = open_empty_beach()
  tab.resize(width, height)
  places = places_outside(F32(width) / F32(height))
  expect places.size >= 15
  untouched = World.empty().beach.sand
  for (second, shows_moisture) in [(Size(0), false), (240, false), (0, true)] {
    if shows_moisture { tab.press("m") }
    show(tab, untouched, [], second)
    scenery = places.map(at => color(tab, F64(at.x), F64(at.y)))
    inside = color(tab, 88, 116)
    show(tab, worked_to_the_edges(untouched), [stray_flag], second)
    expect color(tab, 88, 116) != inside
    for i, at in places {
      expect (at, color(tab, F64(at.x), F64(at.y))) == (at, scenery[i])
    }
  }
}
