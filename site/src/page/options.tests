import test_tabs { open_tab }
import ./driving { is_held }

with test_tabs

test "H holds the day for as long as it's kept down, and lets it go when it's pressed again" {
  tab = open_tab("/")
  tab.key_down("h")
  expect is_held(tab)
  for _ in 0..3 {
    tab.key_repeat("h")
    expect is_held(tab)
  }

  tab.key_up("h")
  tab.press("h")
  expect not is_held(tab)
}
