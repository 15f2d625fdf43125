import shading { vec2 }
import ./gestures { Playable }
import ./play/tools { Tool }

fn empty_game() -> Game { Game(World.empty()) }

// It drops the head of a tower at x = 80.
fn Game.slip(edit self) { @carve(vec2(95, 50.5), vec2(76, 50.5)) }

fn Game.press_along_the_sky(edit self) { @press_along(:carve, vec2(150, 100), vec2(160, 100)) }

fn Game.now(self) -> Snapshot { @world.snapshot() }

// A failed `expect` would print every cell of both.
fn Game.is_at(self, snapshot: Snapshot) -> Bool { @now() == snapshot }

fn Game.has_head(self) -> Bool { @world.beach.sand.at(87, 62).packing() > 0 }

test "a slip, a flag and a tower are taken back one at a time, and redone" {
  set_time_limit(10m)
  var game = empty_game()
  game.click(:tower, 80, 110)
  game.click(:flag, 80, 110)
  game.leave(1)
  before_slip = game.now()
  game.slip()
  game.leave(10)
  ruin = game.now()
  expect not game.has_head()

  expect game.undo()
  expect game.is_at(before_slip) and game.world.flags.map(flag => flag.foot.y > 60) == [true]
  game.leave(10)
  expect game.has_head()
  expect game.undo()
  expect game.has_head() and game.world.flags.is_empty()
  expect game.undo()
  expect game.is_at(World.empty().snapshot()) and not game.history.can_undo()
  expect game.world.beach.pail.grains == 210_000 and game.world.finest.grandeur == 0

  for _ in 0..3 { expect game.redo() }
  expect game.is_at(ruin) and not game.history.can_redo()
  expect not game.redo()
  game.leave(1)
  expect game.undo()
  expect game.is_at(before_slip)
  game.press_along_the_sky()
  game.release()
  expect game.history.can_redo()
  game.click(:flag, 40, 110)
  expect not game.history.can_redo()
}

test "the last 30 of 35 flags can be taken back" {
  set_time_limit(10m)
  var game = empty_game(), undos = 0
  for number in 0..35 { game.click(:flag, F32(40 + 2 * number), 110) }
  expect game.world.flags.size == 12
  while game.history.can_undo() {
    expect game.undo()
    undos += 1
  }

  expect undos == 30 and game.world.flags.map(flag => flag.foot.x) == [40, 42, 44, 46, 48]
}

// The beach has a new tower at x = 80, which is packed hard.
fn is_remembered(tool: Tool, x: F32, y: F32) -> Bool {
  var game = empty_game()
  game.click(:tower, 80, 110)
  game.click(tool, x, y)
  game.history.past.size == 2
}

test is_remembered {
  :carve, 150, 100 => false
  :scoop, 150, 100 => false
  :spray, 150, 100 => false
  :pack, 150, 100  => false
  :pack, 80, 50    => false
  :spray, 40, 5    => false
  :heap, 40, 10    => false
  :tower, -0.1, 60 => false
  :wall, -3, 60    => false
  :spire, -3, 20   => false
  :flag, -20, 60   => false
  :tower, 0, 60    => true
  :flag, 0, 60     => true
  :scoop, -3, 40   => true
  :carve, -0.5, 40 => true
  :pack, -3, 40    => true
  :spray, -3, 40   => true
  :heap, -20, 60   => true
  :heap, 150, 100  => true
  :flag, 150, 100  => true
  :pack, 40, 20    => true
  :spray, 80, 50   => true
  :carve, 80, 50   => true
}

test "a mold or a flag that's pressed beyond the end isn't set down by dragging it onto the beach" {
  var game = empty_game()
  tool = each(Tool.tower, Tool.flag)
  for x in [F32(-5), 5, 20] { game.press(tool, vec2(x, 60)) }
  expect not game.history.can_undo()
}

test "a mold that there's too little sand for isn't remembered" {
  var game = empty_game(), turned_out = 0
  while game.world.person.outcome != :needs_sand {
    game.release()
    game.press(:tower, vec2(F32(20 + 20 * turned_out), 110))
    if game.world.person.outcome == :worked { turned_out += 1 }
  }

  expect game.history.past.size == turned_out
}

test "a drag is one press, even if the tool changes, and can be taken back before it ends" {
  var game = empty_game()
  game.click(:tower, 80, 110)
  before = game.now()
  game.press_along(:carve, vec2(95, 50.5), vec2(84, 50.5))
  game.press(:flag, vec2(84, 50.5))
  expect game.undo()
  expect game.is_at(before) and game.history.past.size == 1
}

test "taking back a drag that has changed nothing leaves the press before it" {
  var game = empty_game()
  game.click(:tower, 80, 110)
  game.press_along_the_sky()
  expect not game.undo()
  expect game.has_head() and not game.history.can_redo()
  expect game.undo()
  expect not game.has_head()
}

test "a snapshot that's brought back in mid-fall goes on just as it did" {
  set_time_limit(10m)
  var game = empty_game()
  game.click(:tower, 80, 110)
  game.slip()
  expect not game.world.beach.tumbling.is_empty()
  var untouched = copy game
  untouched.leave(3)
  game.click(:heap, 60, 60)
  game.leave(1)
  expect game.undo()
  game.leave(3)
  expect game.is_at(untouched.now())
}

test "the friend doesn't come back when the first press on their castle is undone" {
  var game = Game(World.with_castle())
  game.step(none)
  expect game.world.friend.hand is not none
  before = game.now()
  game.click(:flag, 20, 110)
  expect game.undo()
  expect game.is_at(before) and game.world.friend.hand is none
  game.leave(2)
  expect game.world.friend.hand is none and game.world.beach.pail.grains == before.beach.pail.grains
}

fn Game.is_held(self) -> Bool { @world.beach.is_day_held }

test "holding the day isn't remembered, forgets nothing to redo, and ends no drag" {
  var game = empty_game()
  game.toggle_hold()
  expect game.is_held() and not game.history.can_undo() and not game.world.belongs_to_person
  game.click(:tower, 80, 110)
  expect game.undo()
  game.toggle_hold()
  expect game.history.can_redo()

  expect game.redo()
  game.press_along(:carve, vec2(95, 50.5), vec2(86, 50.5))
  game.toggle_hold()
  game.press_along(:carve, vec2(86, 50.5), vec2(84, 50.5))
  expect game.history.past.size == 2
}

test "Undo and Redo bring back a day that was held as held, and one that was running as running" {
  set_time_limit(10m)
  var game = empty_game()
  game.click(:tower, 80, 110)
  game.toggle_hold()
  game.leave(1)
  before_flag = game.now()
  game.click(:flag, 80, 110)
  game.toggle_hold()
  game.leave(1)

  expect game.undo()
  expect game.is_at(before_flag) and game.is_held()
  expect game.undo()
  expect not game.is_held()
  expect game.redo()
  expect game.is_held()
  expect game.redo()
  expect not game.is_held()
}
