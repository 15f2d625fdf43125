// One cell of the beach: the grains and the water in it, and how strongly they hold together.

// This many grains fill a cell when they're poured in, and this many when they're packed hard.
pub const loose_grains = 40
pub const packed_grains = 50

// Volumes are counted in drops of water. Loose sand is half grains and half pores.
pub const volume = 4800
pub const grain_volume = 60

pub type Grains = Int where 0 <= it <= packed_grains
pub type Drops = Int where 0 <= it <= volume
pub type Percent = Int where 0 <= it <= 100

pub const best_bond = 1000
pub type Bond = Int where 0 <= it <= best_bond

pub data Cell { grains: Grains = 0, water: Drops = 0 } where grains * grain_volume + water <= volume

// Sand with this share of its pores full of water.
pub fn Cell.sand(grains: Grains, wetness: Percent) -> Cell {
  Cell { grains, water: pores_among(grains) * wetness / 100 }
}

// Only a full cell can carry weight, join its neighbors or hold back water.
pub fn Cell.is_solid(self) -> Bool { @grains >= loose_grains }

// How high the sand stands in the cell, in grains.
pub fn Cell.fill(self) -> Grains { min(@grains, loose_grains) }

pub fn Cell.packing(self) -> Percent {
  max(@grains - loose_grains, 0) * 100 / (packed_grains - loose_grains)
}

// All of a cell that these grains leave for water, both among them and above them.
pub fn space_beside(grains: Grains) -> Drops { volume - grains * grain_volume }

fn pores_among(grains: Grains) -> Drops { min(grains * grain_volume, space_beside(grains)) }

pub fn Cell.pores(self) -> Drops { pores_among(@grains) }

pub fn Cell.room_for_water(self) -> Drops { space_beside(@grains) - @water }

pub fn Cell.pore_water(self) -> Drops { min(@water, @pores()) }

pub fn Cell.empty_pores(self) -> Drops { @pores() - @pore_water() }

// The water that stands above the sand, and is free to flow.
pub fn Cell.free_water(self) -> Drops { @water - @pore_water() }

pub fn Cell.wetness(self) -> Percent {
  if @water >= @pores() { 100 } else { @water * 100 / @pores() }
}

// Every rule about dampness goes by `wetness`, so this ties it to the drops in a full cell.
pub proof fn wetness_is_the_share_of_the_pores(here: Cell) {
  require here.is_solid()

  spec pores = volume - here.grains * grain_volume
  claim here.wetness() * pores <= 100 * here.water < (here.wetness() + 1) * pores
}

pub type Dampness = dry | drying | damp | wet | soaked

pub table dampness(wetness: Percent) -> Dampness {
  0..=5   => :dry
  6..=19  => :drying
  20..=65 => :damp
  66..=89 => :wet
  else    => :soaked
}

// Water binds grains by the bridges that it makes between them. Dry sand has no bridges, and in
// soaked sand they've all run together.
fn stickiness(wetness: Percent) -> Percent {
  match dampness(wetness) {
    :dry | :soaked => 0
    :drying => (wetness - 5) * 100 / 15
    :damp => 100
    :wet => (90 - wetness) * 4
  }
}

// How strongly the cell holds on to its neighbors.
pub fn Cell.bond(self) -> Bond {
  claim if @wetness() <= 5 or @wetness() >= 90 { result == 0 }
  claim if @is_solid() and 20 <= @wetness() <= 65 { result > 0 }

  if @is_solid() { bond_of(@wetness(), @packing()) } else { 0 }
}

fn bond_of(wetness: Percent, packing: Percent) -> Bond {
  contact = 20 + packing * packing * 98 / 1000
  stickiness(wetness) * contact / 100
}

// The next lemma doesn't cover this one, since a whole cell's packing is always a multiple of ten.
pub proof fn damp_packed_sand_binds_best(wetness: Percent, looser: Percent, tighter: Percent) {
  claim if looser <= tighter { bond_of(wetness, looser) <= bond_of(wetness, tighter) }
  claim bond_of(wetness, tighter) <= bond_of(40, tighter)
}

// The same of whole cells, and that both dampness and packing really make a difference.
pub proof fn a_cell_binds_by_its_dampness_and_packing(worse: Cell, better: Cell) {
  require worse.is_solid() and better.is_solid()

  spec is_damp = 20 <= better.wetness() <= 65
  claim if worse.grains <= better.grains and (is_damp or worse.wetness() == better.wetness()) {
    worse.bond() <= better.bond()
  }

  claim if is_damp and worse.grains < better.grains { worse.bond() < better.bond() }
  claim if is_damp and worse.grains == better.grains and not (20 <= worse.wetness() <= 65) {
    worse.bond() < better.bond()
  }
}

// Sand and water that aren't in a cell, such as what's in the pail or in the air.
pub data Load { grains: Size = 0, water: Size = 0 }

pub fn Load.is_empty(self) -> Bool { @grains == 0 and @water == 0 }

// How wet it would be if it were poured out.
pub fn Load.wetness(self) -> Percent {
  pores = @grains * grain_volume
  if @water >= pores { 100 } else { @water * 100 / pores }
}
