import test_tabs { BrowserTab, open_tab, wait }
import ./driving { grains_in_pail, is_held, open_empty_beach, set_down }

with test_tabs

test "H holds the day for as long as it's kept down, and lets it go when it's pressed again" {
  tab = open_tab("/")
  tab.key_down("h")
  expect is_held(tab)
  for _ in 0..3 {
    tab.key_repeat("h")
    expect is_held(tab)
  }

  tab.key_up("h")
  tab.press("h")
  expect not is_held(tab)
}

test "every shortcut but Undo and Redo acts once, however long it's kept down" {
  tab = open_tab("/")
  for command in commands() {
    if command.id is :undo | :redo { continue }
    for _ in 0..2 {
      tab.key_down(command.keys)
      pressed = tab.screen()
      for _ in 0..3 {
        tab.key_repeat(command.keys)
        expect tab.screen() == pressed
      }

      tab.key_up(command.keys)
    }
  }
}

fn repeat_z_twice(tab: BrowserTab) {
  tab.key_down("z")
  for _ in 0..2 { tab.key_repeat("z") }
  tab.key_up("z")
  wait(60ms)
}

test "Undo and Redo repeat while their keys are kept down" {
  set_time_limit(10m)
  tab = open_empty_beach()
  for x in [40.0, 80.0, 120.0] { set_down(tab, "Tower", x) }
  with_towers = grains_in_pail(tab)
  tab.key_down("ctrl")
  repeat_z_twice(tab)
  expect grains_in_pail(tab) == 210_000 and tab.is_disabled("Undo")
  tab.key_down("shift")
  repeat_z_twice(tab)
  expect grains_in_pail(tab) == with_towers and tab.is_disabled("Redo")
}
