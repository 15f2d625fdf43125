// What stands and what falls when a castle is carved, with the ordinary tools on the real beach.
import shading { Vec2, vec2 }
import ./gestures { Playable }
import ./world { World }

// ## Necks

// The window, if there is one, is in the wall.
fn tower_on_wall(window: F32?) -> World {
  var world = World.empty()
  world.click(:wall, 80, 110)
  world.click(:tower, 80, 110)
  if window is some(x) { world.carve(vec2(x, 39), vec2(x, 43)) }
  world
}

test "a tower that's cut almost through from the right falls, with or without a window below" {
  set_time_limit(10m)
  var world = tower_on_wall(window: each(none, 74))
  expect world.beach.sand.is_solid(87, 80)
  world.carve(vec2(92, 72.5), vec2(76, 72.5))
  world.leave(3)
  expect world.beach.sand.at(87, 80).grains == 0
}

test "a tower that's cut almost through from the left falls, with or without a window below" {
  set_time_limit(10m)
  var world = tower_on_wall(window: each(none, 86))
  expect world.beach.sand.is_solid(72, 80)
  world.carve(vec2(68, 72.5), vec2(84, 72.5))
  world.leave(3)
  expect world.beach.sand.at(72, 80).grains == 0
}

test "a tower that's cut almost through falls, even against the end of the beach" {
  set_time_limit(10m)
  var world = World.empty()
  world.click(:tower, 2, 110)
  expect world.beach.sand.is_solid(8, 68)
  world.carve(vec2(14, 58.5), vec2(2, 58.5))
  expect world.beach.sand.at(1, 58).grains == 0
  world.leave(3)
  expect world.beach.sand.at(8, 68).grains == 0
}

test "a tower with a modest notch stands, with or without a window below" {
  set_time_limit(10m)
  var world = tower_on_wall(window: each(none, 74))
  world.carve(vec2(92, 72.5), vec2(80, 72.5))
  world.leave(10)
  expect world.beach.sand.is_solid(87, 80)
}

test "a tower that's cut almost through from both sides falls, even if the cuts aren't level" {
  set_time_limit(10m)
  var world = World.empty()
  world.click(:tower, 80, 110)
  world.carve(vec2(60, 51.5), vec2(78.5, 51.5))
  world.leave(1)
  expect world.beach.sand.is_solid(87, 62)
  higher = 51.5 + F32(each(0, 3, 4))
  world.carve(vec2(100, higher), vec2(82.5, higher))
  world.leave(3)
  expect world.beach.sand.at(87, 62).grains == 0
}

test "the opening castle's tallest spire loses its cap to a deep cut, but not to a shallow one" {
  set_time_limit(10m)
  var shallow = World.with_castle()
  shallow.leave(20)
  var deep = copy shallow
  deep.carve(vec2(85, 94.5), vec2(74, 94.5))
  deep.leave(3)
  expect deep.beach.sand.at(76, 105).grains == 0

  shallow.carve(vec2(85, 94.5), vec2(78, 94.5))
  shallow.leave(3)
  expect shallow.beach.sand.is_solid(76, 105)
}

// ## Legs and stems

// An arrow slit and a cut that ends at `cut_to` leave it on two legs, with its head leaning right.
// In a mirror, it leans left.
fn two_legged_tower(cut_to: F32, has_window: Bool, is_mirrored: Bool) -> World {
  var world = World.empty()
  world.click(:tower, 80, 110)
  var cuts: List<(Vec2, Vec2)> = [
    (vec2(76.5, 49.5), vec2(76.5, 51.5)),
    (vec2(95, 50.5), vec2(cut_to, 50.5)),
  ]
  if has_window { cuts.insert(0, (vec2(78.5, 56.5), vec2(78.5, 57.5))) }
  for (from, to) in cuts {
    if is_mirrored {
      world.carve(vec2(160 - from.x, from.y), vec2(160 - to.x, to.y))
    } else {
      world.carve(from, to)
    }
  }

  world
}

test "a head that leans far out from two thin legs falls, with or without a window over them" {
  set_time_limit(10m)
  is_mirrored = each(false, true)
  var world = two_legged_tower(cut_to: each(80.5, 82.5), has_window: each(false, true), is_mirrored)
  world.leave(3)
  expect world.beach.sand.at(if is_mirrored { 72 } else { 87 }, 62).packing() == 0
}

test "a head that leans a little way out from two legs stands, with or without a window" {
  set_time_limit(10m)
  var world = two_legged_tower(cut_to: 84.5, has_window: each(false, true), is_mirrored: false)
  world.leave(10)
  expect world.beach.sand.at(87, 62).packing() > 0
}

test "a wide gate stands on thin piers that have windows over them" {
  set_time_limit(10m)
  var world = World.empty()
  world.click(:wall, 80, 110)
  world.carve(vec2(70.5, 45.5), vec2(70.5, 46.5))
  world.carve(vec2(89.5, 45.5), vec2(89.5, 46.5))
  world.carve(vec2(71.5, 38.5), vec2(88.5, 38.5))
  world.leave(10)
  expect world.beach.sand.at(80, 51).packing() > 0
}

test "a slab that hangs in a gateway falls from a thread of sand, but not from a thick stem" {
  set_time_limit(10m)
  is_thick = each(false, true)
  var world = World.empty()
  world.click(:wall, 80, 110)
  world.carve(vec2(72.5, 36.5), vec2(72.5, 45.5))
  world.carve(vec2(87.5, 36.5), vec2(87.5, 45.5))
  world.carve(vec2(87.5, 45.5), vec2(if is_thick { 81.5 } else { 76.5 }, 45.5))
  world.carve(vec2(72.5, 36.5), vec2(87.5, 36.5))
  world.leave(3)
  expect (world.beach.sand.at(85, 43).packing() > 0) == is_thick
}

// ## Balconies

test "a balcony that's too long falls, with or without a slot in it" {
  set_time_limit(10m)
  var world = World.empty()
  world.click(:wall, 80, 110)
  if each(false, true) { world.carve(vec2(89.5, 45.5), vec2(78.5, 45.5)) }
  world.carve(vec2(100, 38.5), vec2(82.5, 38.5))
  world.leave(3)
  expect world.beach.sand.at(92, 51).packing() == 0
}

test "a shorter balcony stands" {
  set_time_limit(10m)
  var world = World.empty()
  world.click(:wall, 80, 110)
  world.carve(vec2(100, 38.5), vec2(84.5, 38.5))
  world.leave(10)
  expect world.beach.sand.at(92, 51).packing() > 0
}

test "a tall balcony that's too long falls, even if a slot splits it into two deep beams" {
  set_time_limit(10m)
  var world = World.empty()
  world.click(:wall, 80, 110)
  world.click(:wall, 81, 110)
  if each(false, true) { world.carve(vec2(89.5, 55.5), vec2(81.5, 55.5)) }
  expect world.beach.sand.at(92, 65).packing() > 0
  world.carve(vec2(100, 38.5), vec2(85.5, 38.5))
  world.leave(3)
  expect world.beach.sand.at(92, 65).packing() == 0
}
