type Move = press | undo | redo

// A line of presses, each with the snapshot before it and the one in which it was last undone. The
// first `done` of them stand.
data Model { before: List<Int> = [], left: List<Int> = [], done: Int = 0 }

fn Model.press(edit self, now: Int) {
  first = max(@done - 29, 0)
  @before = @before[first..@done] + [now]
  @left = @left[first..@done] + [now]
  @done = @before.size
}

fn Model.undo(edit self, now: Int) -> Int? {
  if @done == 0 { return none }
  @done -= 1
  @left[@done] = now
  @before[@done]
}

fn Model.redo(edit self) -> Int? {
  if @done == @before.size { return none }
  @done += 1
  @left[@done - 1]
}

type Repeats = Int where 1 <= it <= 35

test "a history agrees with a plain line of presses, while time runs on" (
  moves: List<(Move, Repeats)>,
) {
  var history = History<Int>.new(), model = Model {}, now = 0
  for (move, repeats) in moves {
    for _ in 0..repeats {
      now += 1
      match move {
        :press => {
          history.remember(now)
          model.press(now)
        }
        :undo => expect history.undo(now) == model.undo(now)
        :redo => expect history.redo() == model.redo()
      }

      expect history.can_undo() == (model.done > 0)
      expect history.can_redo() == (model.done < model.before.size)
    }
  }
}

test "after a redo, undo goes where it went before, and redo to the snapshot that it last left" {
  var history = History<Text>.new()
  history.remember("tower")
  expect history.undo("ruin") == "tower"
  expect history.redo() == "ruin"
  expect history.undo("washed ruin") == "tower"
  expect history.redo() == "washed ruin"
  expect history.redo() is none
}
