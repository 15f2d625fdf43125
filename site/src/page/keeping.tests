import test_tabs { BrowserTab, css, open_tab, wait }
import ../rules/day
import ../samples/castles
import ../snapshot { Snapshot }
import ../world { full_supply }
import ./driving {
  all_stored, ask, figures, grains_in_pail, is_held, is_packed, is_paused, kept, note, open_beach,
  open_empty_beach, open_file, point, reload, save, set_down, slip, start_over, store_beach,
  stored_beach, take_toasts, use_another_tab, use_tool,
}

with test_tabs

fn snapshot_in(file: [u8]) -> Snapshot { castle_file.read(file, full_supply) }

// The friend has gates left to carve in the opening castle, and what they carve goes into the pail.
fn is_first_visit(tab: BrowserTab) -> Bool {
  before = grains_in_pail(tab)
  wait(2s)
  before < grains_in_pail(tab) < 100_000 and not is_paused(tab) and not tab.is_visible(note)
}

// Plays for ten seconds, and compares that with a beach that went on natively from the same
// snapshot.
fn goes_on_from(tab: BrowserTab, file: [u8]) -> Bool {
  ask(tab, "Go on")
  wait(10s)
  played = snapshot_in(save(tab))
  var untouched = Game.resume(file)
  expect played.beach.clock >= untouched.world.beach.clock + 10 * day.steps_per_second
  while untouched.world.beach.clock < played.beach.clock { untouched.step(none) }
  played == untouched.world.snapshot()
}

test "a falling head is just where it was after a reload, or in another browser, and goes on alike" {
  set_time_limit(10m)
  tab = open_empty_beach()
  set_down(tab, "Tower", 80)
  slip(tab)
  wait(100ms)
  tab.click("Pause")
  file = save(tab)
  shown = figures(tab)
  expect snapshot_in(file).beach.tumbling.any(chunk => chunk.lumps.size > 100)

  reload(tab)
  wait(1s)
  is_same = save(tab) == file
  expect is_same and figures(tab) == shown
  expect is_paused(tab) and tab.is_visible(note) and tab.is_disabled("Undo")
  expect goes_on_from(tab, file)
  tab.close()

  other = open_beach(browser: "other")
  other.set_frame_rate(20)
  expect kept(other) is none
  open_file(other, file)
  expect figures(other) == shown and goes_on_from(other, file)
}

test "the friend stays away from a beach that's undone and reloaded, until it's emptied" {
  set_time_limit(30m)
  tab = open_empty_beach()
  set_down(tab, "Tower", 60)
  ask(tab, "Undo")
  tab.click("Pause")
  reload(tab)

  // The afternoon and the night pass natively, which is far quicker, and the page has the sunrise.
  var before_dawn = Game.resume(kept(tab) else panic("nothing was kept"))
  expect before_dawn.world.beach.pail.grains == 210_000 and tab.is_visible(note)
  while not day.is_at(before_dawn.world.beach.clock, day.sunrise_second - 1) {
    before_dawn.step(none)
    expect before_dawn.world.friend.hand is none
  }

  store_beach(tab, castle_file.write(before_dawn.world.snapshot()))
  reload(tab)
  ask(tab, "Go on")
  wait(10s)
  expect figures(tab)[0].starts_with("Day 2, 6:") and figures(tab)[2..] == ["210,000 grains, damp"]

  start_over(tab)
  reload(tab)
  expect is_first_visit(tab)
}

test "a beach is kept from the first press, within five seconds, and exactly as the page goes" {
  set_time_limit(10m)
  tab = open_beach()
  tab.set_frame_rate(20)
  wait(100ms)
  for button in ["Pause", "Pause", "Save castle"] { ask(tab, button) }
  wait(4s)
  expect tab.stored_keys(:local).is_empty()

  use_tool(tab, "Carve", 175, 90)
  wait(4s)
  for _ in 0..4 {
    wait(1s)
    kept_clock = snapshot_in(kept(tab) else panic("nothing was kept")).beach.clock
    expect snapshot_in(save(tab)).beach.clock - kept_clock <= 5 * day.steps_per_second
  }

  set_down(tab, "Spire", 20)
  reload(tab)
  expect is_packed(tab, 20, 45) and is_paused(tab)
}

// With no click, they go on to finish the castle.
test "a click on the rocks sends the friend away, but leaves nothing to undo or to keep" {
  set_time_limit(10m)
  has_clicked = each(false, true)
  tab = open_beach(width: 1200, height: 540)
  wait(100ms)
  if has_clicked {
    tab.point_at(css("#beach"), 60, 250)
    tab.pointer_down()
    tab.pointer_up()
  }

  wait(10s)
  expect grains_in_pail(tab) == if has_clicked { 68_501 } else { 65_301 }
  expect tab.is_disabled("Undo") and tab.stored_keys(:local).is_empty()
}

test "a pause is kept at once, and so is whatever is undone, redone or opened in it" {
  set_time_limit(10m)
  tab = open_empty_beach()
  empty = save(tab)
  set_down(tab, "Tower", 80)
  for button in ["Pause", "Undo", "Redo"] {
    tab.click(button)
    is_kept = kept(tab) == save(tab)
    expect is_kept
  }

  open_file(tab, empty)
  is_kept = kept(tab) == empty
  expect is_kept
}

test "a hold that begins or ends in a pause is kept at once, even just after a reload" {
  set_time_limit(10m)
  tab = open_empty_beach()
  set_down(tab, "Tower", 80)
  ask(tab, "Pause")
  for should_hold in [true, false] {
    tab.click("Hold the day")
    is_kept = kept(tab) == save(tab)
    expect is_kept
    reload(tab)
    expect is_paused(tab) and is_held(tab) == should_hold
  }
}

fn has_tower_and_wall(tab: BrowserTab) -> (Bool, Bool) {
  (is_packed(tab, 60, 55), is_packed(tab, 85, 45))
}

test "each tab plays its own beach, and the one that was used last is kept" {
  set_time_limit(20m)
  (first, second) = (open_empty_beach(), open_empty_beach())
  set_down(first, "Tower", 60)
  set_down(second, "Wall", 80)
  wait(10s)
  first.hide()
  first.show()
  third = open_beach()
  third.set_frame_rate(20)
  wait(200ms)
  expect has_tower_and_wall(third) == (false, true) and has_tower_and_wall(first) == (true, false)

  ask(first, "Pause")
  wait(4s)
  reload(third)
  expect has_tower_and_wall(third) == (true, false) and has_tower_and_wall(second) == (false, true)

  // The second tab is still playing, and doesn't put its wall back.
  start_over(third)
  wait(4s)
  expect kept(third) is none
}

test "Ctrl+Z with nothing to undo doesn't put an older beach in place of a newer one" {
  set_time_limit(10m)
  newer = open_empty_beach()
  set_down(newer, "Tower", 60)
  ask(newer, "Pause")
  older = open_beach()
  older.set_frame_rate(20)
  ask(newer, "Pause")
  set_down(newer, "Wall", 80)
  ask(newer, "Pause")
  newer.close()

  expect has_tower_and_wall(older) == (true, false)
  older.press("ctrl+z")
  reload(older)
  expect has_tower_and_wall(older) == (true, true)
}

table Key  | keys: Str {
  undo     | "ctrl+z"
  redo     | "ctrl+shift+z"
  pause    | "p"
  hold     | "h"
  moisture | "m"
  tool     | "7"
}

type Deed = press(Key) | open_castle | open_junk | decline_empty_beach | leave_and_return

// Each turn opens a different castle, so that opening, undoing or redoing it shows.
fn Deed.perform(self, tab: BrowserTab, turn: Size) {
  match self {
    :press(key) => tab.press(key.keys)
    :open_castle => open_file(tab, castles.still_beach_at(turn + 1))
    :open_junk => open_file(tab, "junk")
    :decline_empty_beach => for button in ["Empty beach", "Cancel"] { tab.click(button) }
    :leave_and_return => {
      tab.hide()
      tab.show()
    }
  }
}

// A deed that changes none of this has done nothing to the beach.
fn state_of(tab: BrowserTab) -> (List<u8>, Bool, Bool, Bool) {
  (save(tab), is_paused(tab), tab.is_enabled("Undo"), tab.is_enabled("Redo"))
}

// With no GPU, the beach only changes by what's done to it. Another tab has always just been used.
test "a key or a button replaces the kept beach if it does something, and never otherwise" (
  deeds: [Deed; 4],
) {
  set_time_limit(10m)
  tab = open_tab("/")
  store_beach(tab, castles.still_beach_at(0))
  tab.reload()
  for turn, deed in deeds {
    store_beach(tab, castles.older_file)
    use_another_tab(tab)
    (before, stored) = (state_of(tab), all_stored(tab))
    deed.perform(tab, turn)
    after = state_of(tab)
    is_right = if after == before { all_stored(tab) == stored } else { kept(tab) == after.0 }
    expect is_right
  }
}

test "a browser that won't keep the beach says so once, and play goes on" {
  set_time_limit(10m)
  tab = open_empty_beach()
  if each(false, true) { set_down(tab, "Flag", 20) }
  tab.set_storage_full(true)
  set_down(tab, "Tower", 60)
  wait(3s)
  warning = "This browser won't keep your beach. To keep it yourself, use Save castle."
  expect take_toasts(tab) == [warning]
  set_down(tab, "Wall", 80)
  wait(3s)
  ask(tab, "Pause")
  expect take_toasts(tab).is_empty() and has_tower_and_wall(tab) == (true, true)
}

test "a kept beach that has a flaw is owned up to, and the page opens as on a first visit" {
  set_time_limit(10m)
  file = castle_file.write(World.empty().snapshot())
  tab = open_beach()
  flawed: List<(Text, Text)> = [
    ("?!", "is damaged"),
    ("", "isn't a castle"),
    (codec.base64(file[..file.size / 2]), "is damaged"),
    (
      codec.base64(castle_file.with_more_in_pail(file, 1)),
      "has more grains of sand than a beach has",
    ),
  ]

  for (text, flaw) in flawed {
    tab.store(:local, stored_beach, text)
    reload(tab)
    expect take_toasts(tab) == ["The beach that this browser kept {flaw}, so here's a new one."]
    expect kept(tab) is none and not is_paused(tab)
  }

  expect is_first_visit(tab)
}
