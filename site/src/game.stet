// The world, and the snapshots of it that a person can go back to.
import ./castle_file
import ./history { History }
import ./play/tools { Hand }
import ./rules/proofs/connection { nothing_floats }
import ./snapshot { Snapshot }
import ./world { World, full_supply }

// A click or a drag isn't remembered until it changes something, so the snapshot from before it
// waits here.
type Drag = lifted | harmless(before: Snapshot) | remembered

pub type Game {
  pub readonly world: World,
  pub readonly history: History<Snapshot> = History.new(),
  drag: Drag = :lifted,
}
  // Going back creates no grain, and loses none.
  claim every snapshot in @history.past { snapshot.beach.supply == @world.beach.supply }
  claim every trip in @history.undone {
    trip.left.beach.supply == @world.beach.supply
      and trip.reached.beach.supply == @world.beach.supply
  }
  claim if @drag is :harmless(before) { before.beach.supply == @world.beach.supply }

// Whether a game still has all of its sand, and is still the person's if it was before.
spec fn Game.carries_on(self, before: Game) -> Bool {
  @world.beach.supply == before.world.beach.supply
    and (@world.belongs_to_person or not before.world.belongs_to_person)
}

pub fn Game.new(take world: World) -> Game { Game { world } }

// The game that goes on from a beach that was kept, with nothing to undo.
pub fn Game.resume(file: [u8]) -> Game {
  claim if succeeds {
    result.world.belongs_to_person
      and not result.history.can_undo()
      and not result.history.can_redo()
  }

  claim if succeeds { result.world.beach.supply == full_supply }
  claim before castle_file.read(_, supply) { supply == full_supply }

  var world = World.empty()
  world.bring_back(castle_file.read(file, full_supply))
  Game(world)
}

// Moves the world on by a step.
pub fn Game.step(edit self, hand: Hand?) {
  claim @carries_on(old self) and nothing_floats(@world.beach.sand)
  claim World.step.calls.size == 1 and @world.beach.is_a_step_after(old @world.beach)

  // Only the snapshot from just before a drag is remembered, and only once.
  spec is_pressed = hand?.is_pressed == true
  claim if is_pressed { @world.belongs_to_person } else { @drag is :lifted }
  claim if @drag is :harmless(before) { (old self).began_drag_at(before) }
  claim if @drag is :remembered and old @drag is not :remembered {
    @history.past.last() is some(before)
      and (old self).began_drag_at(before)
      and @history.has_remembered(old @history, before)
  } else {
    identical(@history, old @history)
  }

  if hand is some(held) and held.is_pressed { @follow_drag(held) } else { @drag = :lifted }
  @world.step(hand)
}

spec fn Game.began_drag_at(self, snapshot: Snapshot) -> Bool {
  match @drag {
    :lifted => @world.is_at(snapshot)
    :harmless(before) => identical(before, snapshot)
    :remembered => false
  }
}

fn Game.follow_drag(edit self, hand: Hand) {
  if @drag is :lifted { @drag = :harmless(@world.snapshot()) }
  if @drag is :harmless(before) and @world.is_changed_by(hand) {
    @history.remember(before)
    @drag = :remembered
  }
}

// Moves the person's hand while time stands still, which ends any drag.
pub fn Game.point(edit self, hand: Hand?) {
  claim @carries_on(old self) and identical(@history, old @history)

  @drag = :lifted
  @world.point(hand)
}

// Holds the day, or lets it go on. It isn't a press, so it's not remembered and ends no drag.
pub fn Game.toggle_hold(edit self) {
  claim @carries_on(old self) and @world.is_toggled_from(old @world)
  claim identical(@history, old @history) and identical(@drag, old @drag)

  @world.toggle_hold()
}

// Returns whether it went back to a snapshot. A drag that has changed nothing is only ended.
pub fn Game.undo(edit self) -> Bool {
  claim @carries_on(old self)
  claim result == (@history.past.size < old @history.past.size)
  claim if old @drag is not :harmless(_) and (old @history).past.last() is some(snapshot) {
    @world.is_at(snapshot)
      and @world.belongs_to_person
      and @history.undone.last() is some(trip)
      and (old @world).is_at(trip.left)
      and @history.has_undone(old @history, trip)
  } else {
    @world.is_at(old @world.snapshot()) and identical(@history, old @history)
  }

  if @drag is :harmless(_) {
    @point(none)
    return false
  }

  snapshot = @history.undo(@world.snapshot()) else return false
  @go_to(snapshot)
  true
}

// Returns whether there was anything to redo.
pub fn Game.redo(edit self) -> Bool {
  claim @carries_on(old self)
  claim result == (old @history).can_redo()
  claim if (old @history).undone.last() is some(trip) {
    @world.is_at(trip.left)
      and @world.belongs_to_person
      and (old @history).has_undone(@history, trip)
  } else {
    identical(self, old self)
  }

  snapshot = @history.redo() else return false
  @go_to(snapshot)
  true
}

// Brings back the castle in a file, which is remembered like a press.
pub fn Game.open(edit self, file: [u8]) {
  claim @carries_on(old self)
  claim if fails {
    identical(self, old self)
  } else {
    @world.belongs_to_person
      and @history.past.last() is some(snapshot)
      and (old @world).is_at(snapshot)
      and @history.has_remembered(old @history, snapshot)
  }

  // No file is refused that would have come back as a kept beach.
  claim if fails { castle_file.read failed _ }

  snapshot = castle_file.read(file, @world.beach.supply)
  @history.remember(@world.snapshot())
  @go_to(snapshot)
}

fn Game.go_to(edit self, take snapshot: Snapshot) {
  proved require snapshot.beach.supply == @world.beach.supply

  @drag = :lifted
  @world.bring_back(snapshot)
}
