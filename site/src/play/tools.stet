// The builder's tools, and what each one does to the beach in a step.
import shading { Vec2, vec2 }
import ../rules/beach { Beach }
import ../rules/cell
import ../rules/dice { Dice }
import ../rules/grid { Grid }
import ../rules/handling { Spot }
import ../rules/places { center, is_between_ends, line }
import ./molds { Mold }

pub table Tool | radius: F32 | mold: Mold? {
  scoop        | 5           | none
  heap         | 3.5         | none
  tower        | 0           | :tower
  wall         | 0           | :wall
  spire        | 0           | :spire
  pack         | 6           | none
  carve        | 1.4         | none
  spray        | 12          | none
  flag         | 0           | none
}

pub data Hand { tool: Tool, at: Vec2, is_pressed: Bool }

// Those have nothing to stand on out there, so they do nothing. The other tools reach in.
pub fn Hand.is_mold_or_flag_beyond_end(self) -> Bool {
  (@tool.mold is not none or @tool == :flag) and not is_between_ends(@at)
}

// One step's worth of a drag. `is_new` is true in the step when the tool is first pressed.
pub data Stroke { tool: Tool, from: Vec2, to: Vec2, is_new: Bool }

pub fn Stroke.between(before: Hand?, after: Hand?) -> Stroke? {
  hand = try after
  if not hand.is_pressed or hand.is_mold_or_flag_beyond_end() { return none }
  if before is some(last) and last.is_pressed and last.tool == hand.tool {
    return Stroke { tool: hand.tool, from: last.at, to: hand.at, is_new: false }
  }

  Stroke { tool: hand.tool, from: hand.at, to: hand.at, is_new: true }
}

pub type Outcome = worked | did_nothing | needs_sand

// Sand that's pressed on by hand is only partly packed.
const hand_pressed = 46

const mist_per_step = 8

pub fn apply(edit beach: Beach, edit dice: Dice, stroke: Stroke) -> Outcome {
  claim beach.supply == old beach.supply

  if stroke.tool.mold is some(mold) {
    return if stroke.is_new { turn_out(edit beach, mold, stroke.to) } else { :did_nothing }
  }

  spots = swept(beach.sand, stroke)
  touches_sand = spots.any(spot => beach.sand.is_solid(spot.x, spot.y))
  match stroke.tool {
    :scoop => beach.dig(spots, 8)
    :carve => beach.dig(spots, cell.packed_grains)
    :pack => beach.pack(spots)
    :spray => for spot in spots { beach.moisten(spot, mist_at(spot, stroke.to)) }
    :heap if beach.pail.grains == 0 => return :needs_sand
    :heap if touches_sand => beach.press(open_among(beach.sand, spots), hand_pressed)
    :heap => sprinkle(edit beach, edit dice, stroke.to)
    :tower | :wall | :spire | :flag => {}
  }

  if touches_sand { :worked } else { :did_nothing }
}

// The cells that the tool passes over, so that a quick drag leaves no gaps.
fn swept(sand: Grid, stroke: Stroke) -> List<Spot> {
  (radius, span) = (stroke.tool.radius, stroke.to - stroke.from)
  (low, high) = (stroke.from.min(stroke.to) - radius, stroke.from.max(stroke.to) + radius)
  var spots = List<Spot>()
  for y in line(low.y)..=line(high.y) {
    for x in line(low.x)..=line(high.x) {
      offset = center(x, y) - stroke.from
      along = (offset.dot(span) / max(span.length_squared(), 0.001)).clamp(0, 1)
      if sand.has(x, y) and (offset - span * along).length() <= radius { spots.push(Spot { x, y }) }
    }
  }

  spots
}

fn turn_out(edit beach: Beach, mold: Mold, at: Vec2) -> Outcome {
  spots = mold.spots(beach.sand, at)
  if not can_fill(beach, spots) { return :needs_sand }
  beach.press(spots, cell.packed_grains)
  :worked
}

pub fn can_fill(beach: Beach, spots: [Spot]) -> Bool {
  spots.sum(spot => cell.packed_grains - beach.sand.at(spot.x, spot.y).grains) <= beach.pail.grains
}

fn open_among(sand: Grid, spots: [Spot]) -> List<Spot> {
  spots.filter(spot => not sand.is_solid(spot.x, spot.y))
}

fn sprinkle(edit beach: Beach, edit dice: Dice, at: Vec2) {
  for _ in 0..8 {
    scatter = vec2(dice.between(-1, 1), dice.between(-1, 1))
    beach.drop_handful(at + scatter * 2, scatter * 0.04)
  }
}

// The mist is thickest in the middle.
fn mist_at(spot: Spot, nozzle: Vec2) -> cell.Drops {
  nearness = 1 - (center(spot.x, spot.y) - nozzle).length_squared() / Tool.spray.radius.powi(2)
  (nearness * mist_per_step).to_int_clamped(0, mist_per_step)
}
