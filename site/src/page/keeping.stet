// Decides which beach this browser keeps, and keeps it. Each tab plays its own, and the tab whose
// beach was used last is the keeper. It's kept as text, since that's stored at once, and a file
// might not be by the time that the page has gone.
import codec
import page
import widgets/toasts
import ../castle_file { Flaw }
import ../game { Game }
import ../world { World }
import ./files
import ./requests

const beach_key = "just-damp-enough.beach"

// This names the keeper, which is the only tab that may store its beach.
const keeper_key = "just-damp-enough.keeper"

// How often the beach is stored while it plays.
const interval_ms = 3000.0

// A use makes this tab the keeper. A `stroke` comes in every step of a drag, which is too often to
// store, so it waits for the `interval`. A `change` is a key or a button that did something to the
// beach, and can't wait, since a pause has no intervals.
pub table Event | is_use: Bool | is_stored: Bool {
  stroke        | true         | false
  change        | true         | true
  interval      | false        | true
  leaving       | false        | true
}

var this_tab = page.uuid()
var has_warned = false
var interval_began = 0.0

// The friend's beach is never kept, and never takes the place of one that is.
pub fn follow(event: Event, world: World) {
  if not world.belongs_to_person { return }
  if event.is_use and not is_keeper() { store(keeper_key, copy @this_tab) }
  if event.is_stored and is_keeper() { store(beach_key, as_text(world)) }
}

fn is_keeper() -> Bool { Storage.get(:local, keeper_key) == @this_tab }

pub fn begin_interval(now: F64) { @interval_began = now }

// Each frame calls this, unless the beach is paused.
pub fn follow_time(now: F64, world: World) {
  if now - @interval_began < interval_ms { return }
  follow(:interval, world)
  begin_interval(now)
}

task watch_for_leaving {
  loop {
    await Window.wait_for(["visibilitychange", "pagehide"])
    requests.send(:note_leaving)
  }
}

fn as_text(world: World) -> Text { codec.base64(castle_file.write(world.snapshot())) }

// The first time takes a browser a whole frame, which would be a stutter once play has begun.
pub fn warm_up(world: World) { _ = as_text(world) }

fn store(key: Str, text: Str) {
  if Storage.set(:local, key, text) or @has_warned { return }
  @has_warned = true
  warning = "This browser won't keep your beach. To keep it yourself, use Save castle."
  toasts.show(warning, kind: :warning, duration: 10s)
}

// No other tab puts its own beach back until it's used again.
pub fn forget() {
  for key in [keeper_key, beach_key] { _ = Storage.set(:local, key, none) }
}

pub fn bring_back() -> Game? {
  text = try Storage.get(:local, beach_key)
  file = codec.from_base64(text) else return give_up(:damaged)
  Game.resume(file) catch flaw { give_up(flaw) }
}

fn give_up(flaw: Flaw) -> Game? {
  _ = Storage.set(:local, beach_key, none)
  apology = "The beach that this browser kept {files.describe(flaw)}, so here's a new one."
  toasts.show(apology, kind: :error, duration: 10s)
  none
}
