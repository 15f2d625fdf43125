import test_tabs { BrowserTab, becomes_true, css, wait }
import ../samples/castles
import ./driving {
  all_stored, ask, figures, grains_in_pail, is_held, is_packed, is_paused, look, note, open_beach,
  open_empty_beach, open_file, reload, save, set_down, start_over, store_beach, take_toasts,
  use_another_tab,
}

with test_tabs

// Whether the postcard's picture has sand in this cell.
fn is_on_postcard(tab: BrowserTab, x: F64, y: F64) -> Bool {
  cell = tab.bounding_box(css(".postcard canvas")).width / 240.0
  tab.color_at(css(".postcard canvas"), x * cell, (126 - y) * cell).r < 50
}

// The tower and the wall are traced at the same time of day, which can't tell their postcards
// apart.
test "an opened castle replaces the beach and its postcard, and is undone like a press" {
  set_time_limit(10m)
  tab = open_empty_beach()
  set_down(tab, "Tower", 60)
  with_tower = figures(tab)
  file = save(tab)
  expect not is_paused(tab) and figures(tab) == with_tower
  expect tab.downloads().map(each => each.name) == ["my-beach.sandcastle"]

  start_over(tab)
  set_down(tab, "Wall", 80)
  with_wall = figures(tab)
  expect is_on_postcard(tab, 85, 45) and not is_on_postcard(tab, 60, 55)
  open_file(tab, file)
  expect is_packed(tab, 60, 55) and not is_packed(tab, 85, 45) and figures(tab) == with_tower
  expect is_on_postcard(tab, 60, 55) and not is_on_postcard(tab, 85, 45)
  expect is_paused(tab) and tab.is_visible(note)

  ask(tab, "Undo")
  expect is_packed(tab, 85, 45) and not is_packed(tab, 60, 55) and figures(tab) == with_wall
  ask(tab, "Undo")
  expect figures(tab)[2..] == ["210,000 grains, damp"] and tab.is_disabled("Undo")
  expect is_paused(tab)
  ask(tab, "Go on")
  expect not is_paused(tab) and not tab.is_visible(note)
}

test "a flawed file is refused with a message, and changes nothing" {
  set_time_limit(10m)
  tab = open_empty_beach()
  set_down(tab, "Tower", 80)
  ask(tab, "Pause")
  tab.click("Finest moment")
  tab.click("Save the picture")
  expect becomes_true(10s, () => tab.downloads().size == 1)
  tab.click("Back to the beach")
  file = save(tab)
  flawed: List<(List<u8>, Text)> = [
    ([], "isn't a castle"),
    (tab.downloads()[0].body, "isn't a castle"),
    (file[..file.size / 2], "is damaged"),
    (castle_file.with_more_in_pail(file, 1), "has more grains of sand than a beach has"),
    (castle_file.with_more_in_pail(file, -1), "has fewer grains of sand than a beach has"),
    (castle_file.with_more_in_pail(file, 1 << 55), "is damaged"),
  ]

  for (contents, flaw) in flawed {
    open_file(tab, contents)
    expect take_toasts(tab) == ["That file {flaw}. Your beach hasn't changed."]
  }

  is_untouched = save(tab) == file
  expect is_untouched and is_packed(tab, 80, 55) and not tab.is_visible(note)
  ask(tab, "Undo")
  expect not is_packed(tab, 80, 55) and tab.is_disabled("Undo")
}

test "a file that's far too long is refused, whether or not it begins as a castle" {
  set_time_limit(10m)
  tab = open_empty_beach()
  set_down(tab, "Tower", 80)
  ask(tab, "Pause")
  (file, zeros) = (save(tab), List.filled(5_000_000, u8(0)))
  open_file(tab, file + zeros)
  expect take_toasts(tab) == ["That file is damaged. Your beach hasn't changed."]
  open_file(tab, zeros)
  expect take_toasts(tab) == ["That file isn't a castle. Your beach hasn't changed."]
  is_untouched = save(tab) == file
  expect is_untouched
}

const asked = "This castle is carved so finely that it may play very slowly. Open it anyway?"

test "a wall of 189 slots that's saved opens exactly, once the question is agreed to" {
  set_time_limit(20m)
  tab = open_beach()
  carved = castle_file.write(castles.slotted_wall().snapshot())
  store_beach(tab, carved)
  reload(tab)
  (file, shown) = (save(tab), figures(tab))
  start_over(tab)
  open_file(tab, file)
  expect tab.is_visible(asked)

  ask(tab, "Open it")
  is_same = file == carved and save(tab) == file
  expect is_same and figures(tab) == shown and is_paused(tab) and is_held(tab)
  expect tab.is_visible(note) and not tab.is_visible(asked)
  ask(tab, "Undo")
  expect figures(tab)[2..] == ["210,000 grains, damp"]
}

test "declining a fine castle changes nothing, and no other file is asked about" {
  set_time_limit(20m)
  lattice = castle_file.write(castles.finest_lattice())
  tab = open_empty_beach()
  for x in [80.0, 40.0] { set_down(tab, "Tower", x) }
  for button in ["Pause", "Undo"] { ask(tab, button) }
  use_another_tab(tab)
  (tower, stored) = (save(tab), all_stored(tab))
  for is_by_key in [false, true] {
    open_file(tab, lattice)
    expect tab.is_visible(asked)
    if is_by_key { tab.press("escape") } else { tab.click("Cancel") }
  }

  open_file(tab, castle_file.with_more_in_pail(lattice, 1))
  expect not tab.is_visible(asked)
  expect take_toasts(tab)
    == ["That file has more grains of sand than a beach has. Your beach hasn't changed."]
  is_untouched = save(tab) == tower and all_stored(tab) == stored
  expect is_untouched and not tab.is_visible(note) and tab.is_enabled("Redo")
  ask(tab, "Undo")
  expect grains_in_pail(tab) == 210_000 and tab.is_disabled("Undo")

  open_file(tab, tower)
  expect not tab.is_visible(asked) and tab.is_visible(note) and is_packed(tab, 80, 55)
}

test "the finest lattice takes no step while it's paused, and can be undone or started over from" {
  set_time_limit(20m)
  lattice = castle_file.write(castles.finest_lattice())
  tab = open_empty_beach()
  open_file(tab, lattice)
  for button in ["Open it", "Undo"] { ask(tab, button) }
  expect grains_in_pail(tab) == 210_000
  ask(tab, "Redo")
  set_down(tab, "Carve", 80)
  is_same = save(tab) == lattice
  expect is_same
  start_over(tab)
  expect grains_in_pail(tab) == 210_000
}

test "a file that's been edited right up to the limits is drawn and played" {
  set_time_limit(10m)
  tab = open_beach()
  for file in castles.far_fetched_files() {
    open_file(tab, file)
    wait(40ms)
    ask(tab, "Go on")
    wait(200ms)
  }

  look(tab)
  expect figures(tab)[0].starts_with("Day 1724724123,")
}
