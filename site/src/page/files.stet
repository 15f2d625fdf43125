// Castles that are saved as files, and opened again.
import browser
import widgets/dialog
import widgets/toasts
import ../castle_file { Flaw }
import ../snapshot { Snapshot }
import ../world { full_supply }
import ./requests

const question = "This castle is carved so finely that it may play very slowly. Open it anyway?"

pub fn download(snapshot: Snapshot) {
  contents = castle_file.write(snapshot)
  Files.download(Files.from_bytes("my-beach.sandcastle", "application/octet-stream", contents))
}

// It reads just enough to tell that a file is too long, since a whole film might not fit in memory.
pub action load(file: File) {
  queue if running

  if await Files.read_bytes(Files.slice(file, 0, castle_file.largest + 1)) is some(contents) {
    if castle_file.is_intricate(contents, full_supply) {
      if not await dialog.confirm(question, accept: "Open it") { return }
    }

    requests.send(:open(contents))
  } else {
    toasts.show("That file couldn't be read. Your beach hasn't changed.", kind: :error)
  }
}

pub table describe(flaw: Flaw) -> Str {
  :not_a_castle    => "isn't a castle"
  :damaged         => "is damaged"
  :too_many_grains => "has more grains of sand than a beach has"
  :too_few_grains  => "has fewer grains of sand than a beach has"
}

pub fn refuse(flaw: Flaw) {
  toasts.show("That file {describe(flaw)}. Your beach hasn't changed.", kind: :error, duration: 8s)
}
