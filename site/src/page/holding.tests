import test_tabs { BrowserTab, css, open_tab, wait }
import ../samples/castles
import ./driving {
  ask, color, figures, is_held, is_paused, look, open_beach, open_empty_beach, open_file, point,
  readings, save, set_down, start_over, two_slow_frames,
}

with test_tabs

fn clock_and_tide(tab: BrowserTab) -> List<Text> { readings(tab)[..2] }

// What the panel says of the sand in a cell.
fn feel(tab: BrowserTab, x: F64, y: F64) -> Text {
  point(tab, x + 0.5, y + 0.5)
  wait(60ms)
  readings(tab)[3]
}

fn wetness(tab: BrowserTab, x: F64, y: F64) -> Int {
  felt = feel(tab, x, y)
  felt.cut('(').1?.strip_suffix("%)")?.to_int() else panic("there's no sand there")
}

test "a tower stays damp at a held noon, and dries once H lets the day go on" {
  set_time_limit(20m)
  tab = open_empty_beach()
  expect not is_held(tab)
  ask(tab, "Hold the day")
  set_down(tab, "Tower", 80)
  expect figures(tab)[2..] == ["186,581 grains, damp", "Finest moment: 91"]
  wait(60s)
  expect is_held(tab) and clock_and_tide(tab) == ["Day 1, 12:00 pm", "Tide held"]
  expect wetness(tab, 80, 61) is 43..=47

  tab.press("h")
  wait(60ms)
  expect not is_held(tab) and clock_and_tide(tab) == ["Day 1, 12:00 pm", "Tide rising"]
  wait(32s)
  expect readings(tab)[0] == "Day 1, 1:00 pm"
  wait(28s)
  expect wetness(tab, 80, 61) < 30
}

test "the friend finishes the opening castle at a held noon, and the beach is still theirs" {
  set_time_limit(10m)
  tab = open_beach()
  tab.set_frame_rate(20)
  expect not is_held(tab)
  tab.click("Hold the day")
  wait(30s)
  expect figures(tab)
    == ["Day 1, 12:00 pm", "Tide held", "65,301 grains, damp", "Finest moment: 890"]
  expect tab.is_disabled("Undo") and tab.stored_keys(:local).is_empty()
}

test "the day can be held in a pause, and an empty beach begins with it running" {
  set_time_limit(20m)
  tab = open_empty_beach()
  ask(tab, "Pause")
  ask(tab, "Hold the day")
  expect is_paused(tab) and is_held(tab) and readings(tab)[1] == "Tide held"
  ask(tab, "Pause")
  wait(32s)
  expect not is_paused(tab) and clock_and_tide(tab) == ["Day 1, 12:00 pm", "Tide held"]

  start_over(tab)
  expect not is_held(tab)
  wait(32s)
  expect clock_and_tide(tab) == ["Day 1, 1:00 pm", "Tide rising"]
}

test "the button follows an empty beach even while there's no GPU" {
  tab = open_tab("/")
  ask(tab, "Hold the day")
  expect is_held(tab)
  start_over(tab)
  expect not is_held(tab)
}

test "the sun stays put in the picture while the day is held, and the scenery moves on" {
  set_time_limit(10m)
  tab = open_empty_beach()
  ask(tab, "Hold the day")
  look(tab, two_slow_frames)
  sail = color(tab, 203.5, 59.5)
  wait(20s)
  look(tab, two_slow_frames)
  sun = color(tab, 103, 111.5)
  expect sun.r > 230 and sun.g > 230
  expect sail.r > 200 and color(tab, 203.5, 59.5).r < 150
}

test "the button follows Undo, Redo and an opened castle, old or new" {
  set_time_limit(10m)
  tab = open_empty_beach()
  set_down(tab, "Tower", 80)
  ask(tab, "Hold the day")
  held = save(tab)
  ask(tab, "Undo")
  expect not is_held(tab) and readings(tab)[1] == "Tide rising"
  ask(tab, "Redo")
  expect is_held(tab) and readings(tab)[1] == "Tide held"

  open_file(tab, castles.older_file)
  expect not is_held(tab) and clock_and_tide(tab) == ["Day 1, 1:00 pm", "Tide rising"]
  open_file(tab, held)
  expect is_held(tab) and clock_and_tide(tab) == ["Day 1, 12:00 pm", "Tide held"]
}
