// The moments that Undo and Redo lead to. Time runs on after either, and Undo still has to go where
// it went before, so Redo can't just trade the present for a moment as Undo does.

pub const most_remembered = 30

// Undo went from `left` back to `reached`.
pub data Trip<T> { left: T, reached: T }

// The last of each list is the next to be used.
pub type History<T> { pub readonly past: List<T> = [], pub readonly undone: List<Trip<T>> = [] }
  claim @past.size + @undone.size <= most_remembered

pub fn History.new<T>() -> History<T> { History {} }

pub fn History.can_undo(self) -> Bool { not @past.is_empty() }

pub fn History.can_redo(self) -> Bool { not @undone.is_empty() }

pub fn History.remember(edit self, take moment: T) {
  spec first_kept = max(old @past.size + 1 - 30, 0)
  claim identical(@past, (old @past)[first_kept..] + [old moment]) and @undone.is_empty()

  @undone.clear()
  if @past.size == most_remembered { _ = @past.remove(0) }
  @past.push(moment)
}

// Each of these returns the moment to go to, if there is one.
pub fn History.undo<T: Copy>(edit self, take present: T) -> T? {
  claim if result is some(moment) {
    identical(old @past, @past + [moment])
      and identical(@undone, old @undone + [Trip { left: old present, reached: moment }])
  } else {
    old @past.is_empty() and identical(self, old self)
  }

  reached = try @past.pop()
  @undone.push(Trip { left: present, reached })
  reached
}

pub fn History.redo(edit self) -> T? {
  claim if result is some(moment) {
    identical(old @undone, @undone + [Trip { left: moment, reached: @past[@past.size - 1] }])
      and identical(@past[..@past.size - 1], old @past)
  } else {
    old @undone.is_empty() and identical(self, old self)
  }

  Trip { left, reached } = try @undone.pop()
  @past.push(reached)
  left
}
