// The snapshots that Undo and Redo lead to. Time runs on after either, and Undo still has to go
// where it went before, so Redo can't just trade the present for a snapshot as Undo does.

pub const most_remembered = 30

// Undo went from `left` back to `reached`.
pub data Trip<T> { left: T, reached: T }

// The last of each list is the next to be used.
pub type History<T> { pub readonly past: List<T> = [], pub readonly undone: List<Trip<T>> = [] }
  claim @past.size + @undone.size <= most_remembered

pub fn History.new<T>() -> History<T> { History {} }

pub fn History.can_undo(self) -> Bool { not @past.is_empty() }

pub fn History.can_redo(self) -> Bool { not @undone.is_empty() }

// Whether the only change is that `snapshot` is the latest of the last 30, with nothing to redo.
pub spec fn History.has_remembered(self, before: History<T>, snapshot: T) -> Bool {
  identical(@past, before.past[max(before.past.size + 1 - 30, 0)..] + [snapshot])
    and @undone.is_empty()
}

// Whether the only change is that the latest snapshot has been undone, by this trip.
pub spec fn History.has_undone(self, before: History<T>, trip: Trip<T>) -> Bool {
  identical(@past + [trip.reached], before.past) and identical(@undone, before.undone + [trip])
}

pub fn History.remember(edit self, take snapshot: T) {
  claim @has_remembered(old self, old snapshot)

  @undone.clear()
  if @past.size == most_remembered { _ = @past.remove(0) }
  @past.push(snapshot)
}

// Each of these returns the snapshot to go to, if there is one.
pub fn History.undo<T: Copy>(edit self, take present: T) -> T? {
  claim if result is some(snapshot) {
    @has_undone(old self, Trip { left: old present, reached: snapshot })
  } else {
    old @past.is_empty() and identical(self, old self)
  }

  reached = try @past.pop()
  @undone.push(Trip { left: present, reached })
  reached
}

// It's exactly the reverse of an undo.
pub fn History.redo(edit self) -> T? {
  claim if (old @undone).last() is some(trip) {
    (old self).has_undone(self, trip)
      and result is some(snapshot)
      and identical(snapshot, trip.left)
  } else {
    result is none and identical(self, old self)
  }

  Trip { left, reached } = try @undone.pop()
  @past.push(reached)
  left
}
