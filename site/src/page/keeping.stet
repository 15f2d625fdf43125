// Keeps the beach in this browser. It's kept as text, since that's stored at once, and a file might
// not be by the time that the page has gone.
import codec
import page
import widgets/toasts
import ../castle_file { Flaw }
import ../game { Game }
import ../world { World }
import ./files

const beach_key = "just-damp-enough.beach"

// This names the tab that was used last, which is the only one that may keep its beach.
const keeper_key = "just-damp-enough.keeper"

var this_tab = page.uuid()
var has_warned = false

fn is_keeper() -> Bool { Storage.get(:local, keeper_key) == @this_tab }

pub fn take_over() {
  if not is_keeper() { store(keeper_key, copy @this_tab) }
}

pub fn keep(world: World) {
  if world.belongs_to_person and is_keeper() { store(beach_key, as_text(world)) }
}

fn as_text(world: World) -> Text { codec.base64(castle_file.write(world.snapshot())) }

// The first time takes a browser a whole frame, which would be a stutter once play has begun.
pub fn warm_up(world: World) { _ = as_text(world) }

fn store(key: Str, text: Str) {
  if Storage.set(:local, key, text) or @has_warned { return }
  @has_warned = true
  warning = "This browser won't keep your beach. To keep it yourself, use Save castle."
  toasts.show(warning, kind: :warning, duration: 10s)
}

// No other tab puts its own beach back until it's used again.
pub fn forget() {
  for key in [keeper_key, beach_key] { _ = Storage.set(:local, key, none) }
}

pub fn bring_back() -> Game? {
  text = try Storage.get(:local, beach_key)
  file = codec.from_base64(text) else return give_up(:damaged)
  Game.resume(file) catch flaw { give_up(flaw) }
}

fn give_up(flaw: Flaw) -> Game? {
  _ = Storage.set(:local, beach_key, none)
  apology = "The beach that this browser kept {files.describe(flaw)}, so here's a new one."
  toasts.show(apology, kind: :error, duration: 10s)
  none
}
