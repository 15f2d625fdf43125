// The beach, and all that goes on around it.
import shading { vec2 }
import ./life/crab { Crab }
import ./life/flags { Flag }
import ./life/motes { Motes }
import ./play/friend { Agenda }
import ./play/plans { Castle }
import ./play/silhouette { Silhouette }
import ./play/tools { Hand, Outcome, Stroke }
import ./rules/beach { Beach }
import ./rules/day { Weather }
import ./rules/dice { Dice }
import ./rules/handling
import ./rules/moisture
import ./rules/proofs/connection { nothing_floats }
import ./rules/shore
import ./snapshot { Snapshot }

// This is enough for the first castle, with a few towers to spare.
const first_pail = 210_000

const moves_left_to_watch = 18
const steps_between_tracings = 30

// A builder's hand in the last step, and what came of what it did.
pub data Builder { hand: Hand? = none, stroke: Stroke? = none, outcome: Outcome = :did_nothing }

fn Builder.work(edit self, hand: Hand?, edit beach: Beach, edit dice: Dice) {
  claim beach.supply == old beach.supply

  stroke = Stroke.between(@hand, hand)
  self = Builder { hand, stroke }
  if stroke is some(made) { @outcome = tools.apply(edit beach, edit dice, made) }
}

// `belongs_to_person` is true once a person has pressed any tool on this beach, or brought it back.
// The friend works through `agenda` until then.
pub type World {
  pub readonly beach: Beach,
  pub readonly person: Builder = Builder {},
  pub readonly friend: Builder = Builder {},
  pub readonly finest: Silhouette = Silhouette {},
  pub readonly flags: List<Flag> = [],
  pub readonly motes: Motes = Motes(),
  pub readonly crab: Crab = Crab { at: vec2(135, shore.height_at(135)) },
  pub readonly belongs_to_person: Bool = false,
  agenda: Agenda = Agenda(),
  dice: Dice = Dice(2),
}

pub fn World.empty() -> World {
  sand = shore.untouched(Weather.at(0).tide)
  World { beach: Beach(sand, pail: handling.damp_sand(first_pail)) }
}

// The grains on every beach, in the air and in the pail, which add up to this whatever is done.
pub const full_supply = World.empty().beach.supply

// The friend has been building all morning, and is just finishing.
pub fn World.with_castle() -> World {
  var world = World.empty()
  world.agenda.build(:citadel)
  while world.agenda.moves_left() > moves_left_to_watch { world.let_friend_work() }
  world.motes = Motes()
  world
}

// Moves the world on by a sixtieth of a second.
pub fn World.step(edit self, hand: Hand?) {
  claim @beach.supply == old @beach.supply
  claim nothing_floats(@beach.sand)
  claim Beach.step.calls.size == 1

  // No tool moves the day's clock, ends a hold, or dries a held day's sand by the sun.
  claim @beach.is_a_step_after(old @beach)
  claim if old @beach.is_day_held { moisture.evaporate never called }

  // From a person's first press on, no tool but theirs touches the beach, and their flags stay.
  spec is_pressed = hand?.is_pressed == true
  spec is_acting = hand is some(held) and held.is_pressed and not held.is_mold_or_flag_beyond_end()
  claim @belongs_to_person == (old @belongs_to_person or is_pressed)
  claim if @belongs_to_person {
    @friend.hand is none and tools.apply.calls.size == if is_acting { 1 } else { 0 }
  }

  claim if @belongs_to_person and not is_pressed { @flags.size == old @flags.size }

  // Neither a mold nor a flag is ever set down from beyond an end of the beach.
  claim before tools.turn_out(_, _, at) { 0 <= at.x <= 240 }
  claim before flags.plant(_, _, at) { 0 <= at.x <= 240 }

  if hand?.is_pressed == true { @belongs_to_person = true }
  if not @belongs_to_person and @is_sun_rising() { @call_friend() }
  @person.work(hand, edit @beach, edit @dice)
  @follow_through(copy @person)
  @let_friend_work()
  @beach.step()
  @motes.step(@beach)
  @crab.step(@beach.sand, edit @dice)
  for edit flag in @flags { flag.settle(@beach.sand) }
  if @beach.age() % steps_between_tracings == 1 {
    @finest.keep_finer(Silhouette.of(@beach.sand, @beach.clock))
  }
}

// A day that's held on the very step of sunrise would otherwise have a sunrise in every step.
fn World.is_sun_rising(self) -> Bool {
  day.is_at(@beach.clock, day.sunrise_second) and not @beach.is_day_held
}

// Holds the day, or lets it go on.
pub fn World.toggle_hold(edit self) {
  claim @is_toggled_from(old self)

  @beach.toggle_hold()
}

pub spec fn World.is_toggled_from(self, before: World) -> Bool {
  @beach.is_toggled_from(before.beach) and identical(self, World { ..before, beach: @beach })
}

// Moves the person's hand while time stands still, which does nothing to the sand.
pub fn World.point(edit self, hand: Hand?) {
  claim @belongs_to_person == old @belongs_to_person and @is_at(old @snapshot())

  @person = Builder { hand }
}

pub spec fn World.is_at(self, snapshot: Snapshot) -> Bool {
  identical(@beach, snapshot.beach)
    and identical(@flags, snapshot.flags)
    and identical(@finest, snapshot.finest)
}

pub fn World.snapshot(self) -> Snapshot {
  claim @is_at(result)

  Snapshot { beach: @beach, flags: @flags, finest: @finest }
}

// The crab stays where it is, but the dust and the hands of the beach that's left go with it.
pub fn World.bring_back(edit self, take snapshot: Snapshot) {
  claim @is_at(old snapshot) and @belongs_to_person and @friend.hand is none

  Snapshot { beach, flags, finest } = take snapshot
  self = World { beach, flags, finest, crab: @crab, dice: @dice, belongs_to_person: true }
}

// Whether the person's hand would change the beach or its flags in the next step. It's tried on a
// copy, since a tool can touch sand and change nothing, or change things without touching any.
pub fn World.is_changed_by(self, hand: Hand) -> Bool {
  var trial = copy self
  trial.person.work(hand, edit trial.beach, edit trial.dice)
  trial.follow_through(copy trial.person)
  trial.beach != @beach or trial.flags != @flags
}

fn World.let_friend_work(edit self) {
  claim @beach.supply == old @beach.supply

  hand = if @belongs_to_person { none } else { @agenda.next_hand(@beach) }
  @friend.work(hand, edit @beach, edit @dice)
  @follow_through(copy @friend)
}

// What a stroke does besides moving sand.
fn World.follow_through(edit self, builder: Builder) {
  stroke = builder.stroke else return
  @motes.stir_up(stroke, builder.outcome == :worked)
  if stroke.tool == :flag and stroke.is_new { flags.plant(edit @flags, @beach.sand, stroke.to) }
}

fn World.call_friend(edit self) {
  @flags.clear()
  @agenda.start_over(Castle.all[(day.number(@beach.clock) - 1) % Castle.all.size])
}
