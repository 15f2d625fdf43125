// The world, and the moments in it that a person can go back to.
import ./castle_file
import ./history { History }
import ./play/tools { Hand }
import ./snapshot { Snapshot }
import ./world { World }

// A click or a drag isn't remembered until it changes something, so the moment before it waits
// here.
type Drag = lifted | harmless(before: Snapshot) | remembered

pub type Game {
  pub readonly world: World,
  pub readonly history: History<Snapshot> = History.new(),
  drag: Drag = :lifted,
}

pub fn Game.new(take world: World) -> Game { Game { world } }

// The game that goes on from a beach that was kept, with nothing to undo.
pub fn Game.resume(file: [u8]) -> Game {
  var world = World.empty()
  world.bring_back(castle_file.read(file, world.beach.supply))
  Game(world)
}

// Moves the world on by a step.
pub fn Game.step(edit self, hand: Hand?) {
  if hand is some(held) and held.is_pressed { @follow_drag(held) } else { @drag = :lifted }
  @world.step(hand)
}

fn Game.follow_drag(edit self, hand: Hand) {
  if @drag is :lifted { @drag = :harmless(@world.snapshot()) }
  if @drag is :harmless(before) and @world.is_changed_by(hand) {
    @history.remember(before)
    @drag = :remembered
  }
}

// Moves the person's hand while time stands still, which ends any drag.
pub fn Game.point(edit self, hand: Hand?) {
  @drag = :lifted
  @world.point(hand)
}

// A drag that has changed nothing is taken back just by ending it.
pub fn Game.undo(edit self) {
  if @drag is :harmless(_) { return @point(none) }
  if @history.undo(@world.snapshot()) is some(moment) { @go_to(moment) }
}

pub fn Game.redo(edit self) {
  if @history.redo() is some(moment) { @go_to(moment) }
}

// Brings back the castle in a file, which is remembered like a press.
pub fn Game.open(edit self, file: [u8]) {
  moment = castle_file.read_foreign(file, @world.beach.supply)
  @history.remember(@world.snapshot())
  @go_to(moment)
}

fn Game.go_to(edit self, take moment: Snapshot) {
  @drag = :lifted
  @world.bring_back(moment)
}
