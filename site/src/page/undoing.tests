import test_tabs { css, wait }
import ./driving {
  ask, color, figures, grains_in_pail, is_packed, is_paused, is_red, is_sky, look, open_beach,
  open_empty_beach, point, set_down, slip, start_over, two_slow_frames, use_tool,
}

with test_tabs

test "Undo takes back a slip, a flag and a tower, and Redo returns to the ruin in a pause" {
  set_time_limit(10m)
  tab = open_empty_beach()
  expect tab.is_disabled("Undo") and tab.is_disabled("Redo")
  set_down(tab, "Tower", 80)
  set_down(tab, "Flag", 80)
  before_slip = figures(tab)
  slip(tab)
  wait(10s)
  ruin = figures(tab)
  expect not is_packed(tab, 87, 62) and ruin[0] != before_slip[0] and ruin[2] != before_slip[2]

  ask(tab, "Undo")
  expect figures(tab) == before_slip and not is_paused(tab)
  wait(10s)
  expect is_packed(tab, 87, 62)
  ask(tab, "Undo")
  expect is_packed(tab, 87, 62)
  ask(tab, "Undo")
  expect figures(tab) == ["Day 1, 12:00 pm", "Tide rising", "210,000 grains, damp"]
  expect not is_packed(tab, 80, 40) and tab.is_disabled("Undo")

  ask(tab, "Pause")
  for _ in 0..3 { ask(tab, "Redo") }
  expect figures(tab) == ruin and is_paused(tab) and tab.is_disabled("Redo")
  ask(tab, "Pause")
  ask(tab, "Undo")
  expect figures(tab) == before_slip
  point(tab, 150, 100)
  tab.pointer_down()
  wait(100ms)
  point(tab, 160, 100)
  tab.pointer_up()
  wait(100ms)
  expect tab.is_enabled("Redo")
  set_down(tab, "Flag", 40)
  expect tab.is_disabled("Redo")
}

test "the keys undo and redo a flag, even once the button that had the focus is disabled" {
  set_time_limit(10m)
  tab = open_beach()
  use_tool(tab, "Flag", 125.5, 90)
  ask(tab, "Undo")
  look(tab)
  expect not is_red(color(tab, 124.3, 71.3))
  tab.press("ctrl+shift+z")
  look(tab)
  expect is_red(color(tab, 124.3, 71.3))
  for (keys, is_undone) in [("ctrl+z", true), ("meta+shift+z", false), ("meta+z", true)] {
    tab.press(keys)
    wait(40ms)
    expect tab.is_disabled("Undo") == is_undone and tab.is_enabled("Redo") == is_undone
  }
}

test "Undo in mid-drag ends the drag, and the knife cuts no farther" {
  set_time_limit(10m)
  tab = open_empty_beach()
  set_down(tab, "Tower", 80)
  before = grains_in_pail(tab)
  tab.click("Carve")
  point(tab, 95, 50.5)
  tab.pointer_down()
  point(tab, 84, 50.5)
  wait(100ms)
  expect grains_in_pail(tab) > before
  tab.press("ctrl+z")
  point(tab, 60, 50.5)
  wait(100ms)
  tab.pointer_up()
  wait(100ms)
  expect grains_in_pail(tab) == before and tab.is_enabled("Redo")
}

test "Undo just after a click takes back that click, even if no frame came between them" {
  set_time_limit(10m)
  tab = open_empty_beach()
  set_down(tab, "Tower", 80)
  point(tab, 40, 90)
  tab.pointer_down()
  tab.pointer_up()
  tab.press("ctrl+z")
  wait(200ms)
  expect is_packed(tab, 80, 50) and not is_packed(tab, 40, 50)
  ask(tab, "Redo")
  expect is_packed(tab, 40, 50)
}

test "the outline goes when Undo takes the postcard from under the pointer" {
  set_time_limit(10m)
  tab = open_empty_beach()
  set_down(tab, "Tower", 80)
  slip(tab)
  wait(5s)
  ask(tab, "Pause")
  look(tab, two_slow_frames)
  sky = color(tab, 80, 63)
  expect is_sky(sky)
  tab.hover("Finest moment")
  look(tab, two_slow_frames)
  expect color(tab, 80, 63).r > sky.r + 10

  for _ in 0..2 { tab.press("ctrl+z") }
  wait(60ms)
  expect not tab.is_visible("Finest moment")
  point(tab, 200, 100)
  for _ in 0..2 { tab.press("ctrl+shift+z") }
  look(tab, two_slow_frames)
  expect tab.is_visible("Finest moment") and color(tab, 80, 63) == sky
}

test "an empty beach has nothing to undo or redo" {
  set_time_limit(10m)
  tab = open_empty_beach()
  for x in [40.0, 80.0] { set_down(tab, "Tower", x) }
  ask(tab, "Undo")
  expect tab.is_enabled("Undo") and tab.is_enabled("Redo")
  start_over(tab)
  expect tab.is_disabled("Undo") and tab.is_disabled("Redo")
}
