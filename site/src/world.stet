// The beach, and all that goes on around it.
import ./play/tools { Hand, Outcome, Stroke }
import ./rules/beach { Beach }
import ./rules/day { Weather }
import ./rules/dice { Dice }
import ./rules/handling
import ./rules/shore

// The builder arrives with enough sand for a few towers.
const first_pail = 75_000

// `hand` is the one that acted in the last step, and `outcome` is what came of that.
pub type World {
  pub readonly beach: Beach,
  pub readonly hand: Hand? = none,
  pub readonly outcome: Outcome = :did_nothing,
  dice: Dice,
}

pub fn World.new() -> World {
  sand = shore.untouched(Weather.at(0).tide)
  World { beach: Beach(sand, pail: handling.damp_sand(first_pail)), dice: Dice(2) }
}

// Moves the world on by a sixtieth of a second.
pub fn World.step(edit self, hand: Hand?) {
  claim @beach.supply == old @beach.supply

  @work(hand)
  @beach.step()
}

fn World.work(edit self, hand: Hand?) {
  claim @beach.supply == old @beach.supply

  stroke = Stroke.between(@hand, hand)
  (@hand, @outcome) = (hand, :did_nothing)
  if stroke is some(made) { @outcome = tools.apply(edit @beach, edit @dice, made) }
}
