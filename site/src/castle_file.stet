// A snapshot as bytes, for a file or for the browser to keep. They're a signature, a checksum of
// the rest, and then the contents.
import bytes { Bytes }
import crc
import ./cell_runs { Runs }
import ./intricacy
import ./life/flags { Flag }
import ./plausible
import ./play/silhouette { Silhouette }
import ./rules/beach { Beach, Parts }
import ./rules/cell { Load }
import ./rules/chunks { Chunk }
import ./rules/clods { Clod }
import ./rules/currents { Stream }
import ./rules/dice { Dice }
import ./rules/joints { Joint }
import ./snapshot { Snapshot }

pub type Flaw = not_a_castle | damaged | too_many_grains | too_few_grains

const signature = "Just Damp Enough castle\n"

// The busiest beach takes far fewer bytes than this.
pub const largest = 4_000_000

data Contents {
  runs: Runs,
  pail: Load,
  falling: List<Clod>,
  tumbling: List<Chunk>,
  streams: List<Stream>,
  joints: List<Joint>,
  clock: Size,
  held_steps: Size = 0,
  is_day_held: Bool = false,
  dice: Dice,
  flags: List<Flag>,
  finest: Silhouette,
}

// Files have the name that the field had at first.
Contents is Bytes { clock as "steps" }

fn Contents.of(snapshot: Snapshot) -> Contents {
  beach = snapshot.beach
  Contents {
    runs: Runs.of(beach.sand),
    pail: beach.pail,
    falling: beach.falling,
    tumbling: beach.tumbling,
    streams: beach.water.streams,
    joints: beach.joints,
    clock: beach.clock,
    held_steps: beach.held_steps,
    is_day_held: beach.is_day_held,
    dice: beach.dice,
    flags: snapshot.flags,
    finest: snapshot.finest,
  }
}

pub fn write(snapshot: Snapshot) -> List<u8> { seal(bytes.encode(Contents.of(snapshot))) }

fn seal(body: [u8]) -> List<u8> {
  var file: List<u8> = signature.bytes
  file.put_le32(crc.crc32(0, body))
  file.extend(body)
  file
}

// `supply` is how many grains a new beach has.
pub fn read(file: [u8], supply: Size) -> Snapshot {
  claim if succeeds { result.beach.supply == supply }
  claim never panics
  claim terminates

  snapshot = unpack(unseal(file))
  if snapshot.beach.supply > supply { fail Flaw.too_many_grains }
  if snapshot.beach.supply < supply { fail Flaw.too_few_grains }
  snapshot
}

// Whether a file has a castle that may play very slowly. One with a flaw has no castle.
pub fn is_intricate(file: [u8], supply: Size) -> Bool {
  claim never panics
  claim terminates

  snapshot = read(file, supply) catch _ { return false }
  intricacy.is_intricate(snapshot.beach.sand)
}

fn unseal(file: [u8]) -> Contents {
  sealed = file.strip_prefix(signature) else fail Flaw.not_a_castle
  checksum = sealed.le32(0) else fail Flaw.damaged
  if file.size > largest or checksum != crc.crc32(0, sealed[4..]) { fail Flaw.damaged }
  bytes.try_decode<Contents>(sealed[4..]) else fail Flaw.damaged
}

fn unpack(take contents: Contents) -> Snapshot {
  if not contents.is_plausible() { fail Flaw.damaged }
  beach = Beach.resume(Parts {
    sand: contents.runs.grid() else fail Flaw.damaged,
    pail: contents.pail,
    falling: take contents.falling,
    tumbling: take contents.tumbling,
    streams: take contents.streams,
    joints: take contents.joints,
    clock: contents.clock,
    held_steps: contents.held_steps,
    is_day_held: contents.is_day_held,
    dice: contents.dice,
  })

  Snapshot { beach, flags: take contents.flags, finest: take contents.finest }
}

// A checksum only shows up accidents, since anyone can work out a new one.
fn Contents.is_plausible(self) -> Bool {
  plausible.pail(@pail)
    and plausible.clods(@falling)
    and plausible.chunks(@tumbling)
    and plausible.streams(@streams)
    and plausible.joints(@joints)
    and plausible.count(@clock)
    and plausible.count(@held_steps)
    and plausible.flags(@flags)
    and plausible.silhouette(@finest)
}
