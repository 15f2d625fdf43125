// The tests of what stands or falls when it's carved are in carving.tests.
import ./gestures { Gesture, Playable }
import ./rules/grid
import ./rules/landing
import ./rules/sandbox { block, packed, sandbox }

pub fn world_on(take beach: Beach) -> World { World { beach } }

fn empty_at(second: Size) -> World {
  clock = second * day.steps_per_second
  sand = shore.untouched(Weather.at(clock).tide)
  world_on(Beach(sand, pail: handling.damp_sand(first_pail), clock: clock))
}

// ## The tide

// How many cells of a tower's foot are still packed hard after half a minute of high tide.
fn foot_after_high_tide(has_moat: Bool) -> Int {
  var world = empty_at(140)
  world.click(:tower, 100, 50)
  if has_moat {
    world.drag(:scoop, vec2(120, 35), vec2(134.75, 35), steps: 59)
  }

  world.leave(30)
  List
    .filled_by(16, across => world.beach.sand.at(92 + across, 34))
    .count(each => each.packing() == 100)
}

test "the tide eats into a tower's foot, unless a moat stops it" {
  set_time_limit(10m)
  expect foot_after_high_tide(has_moat: false) <= 13
  expect foot_after_high_tide(has_moat: true) == 16
}

// ## The postcard

test "the silhouette follows a castle as it grows, and not as it's knocked down" {
  set_time_limit(10m)
  var world = World.empty()
  world.click(:tower, 80, 110)
  world.leave(1)
  one_tower = world.finest.grandeur
  world.click(:spire, 80, 110)
  world.leave(1)
  expect world.finest.grandeur > one_tower > 0

  finest = copy world.finest
  world.slash(45, 45)
  world.leave(3)
  expect not world.beach.sand.is_solid(80, 80) and world.finest == finest
}

// ## The friend

test "each of the friend's castles goes up without a collapse" {
  set_time_limit(10m)
  var world = World.empty()
  world.agenda.build(each(:citadel, :twin_towers, :viaduct))
  while world.agenda.moves_left() > 0 {
    world.step(none)
    expect world.beach.tumbling.all(chunk => chunk.lumps.size < 5)
    expect world.friend.outcome != :needs_sand
  }

  expect world.beach.pail.grains < first_pail - 100_000
}

test "the opening castle's tallest spire keeps its full height for a minute" {
  set_time_limit(10m)
  var world = World.with_castle()
  world.leave(60)
  expect world.beach.sand.is_solid(76, 106)
}

test "the friend stands back when a person presses, but not when they only point" {
  var world = World.with_castle()
  world.step(Hand { tool: :spray, at: vec2(200, 100), is_pressed: false })
  expect world.friend.hand is not none
  world.click(:spray, 200, 100)
  expect world.friend.hand is none
}

test "at sunrise the friend clears their own castle, unless a person has pressed on the beach" {
  set_time_limit(10m)
  has_pressed = each(false, true)
  var world = empty_at(day.sunrise_second - 1)
  wall = Hand { tool: :wall, at: vec2(60, 50), is_pressed: true }
  world.friend.work(wall, edit world.beach, edit world.dice)
  if has_pressed { world.click(:spray, 200, 100) }
  world.leave(9)
  expect (world.beach.sand.floor_at(60, grid.height) < 37) == not has_pressed
}

test "one press of any tool keeps the friend away, even if it moves no sand" {
  set_time_limit(10m)
  var world = empty_at(day.sunrise_second - 1)
  world.click(tools.Tool.all[each(0..tools.Tool.all.size)], 20, 110)
  world.leave(2)
  expect world.friend.hand is none
}

test "the friend comes and builds on a beach that's only been pointed at, or pressed in a pause" {
  set_time_limit(10m)
  var world = empty_at(day.sunrise_second - 1)
  for tool in tools.Tool.all {
    world.step(Hand { tool, at: vec2(60, 30), is_pressed: false })
  }

  world.point(Hand { tool: :tower, at: vec2(60, 30), is_pressed: true })
  expect world.friend.hand is none
  world.leave(30)
  expect world.friend.hand is not none and world.finest.grandeur > 200
}

// How many flags there are, the postcard's grandeur, and whether there's a moat.
fn built_at_dawn_of(number: Size) -> (Int, Int, Bool) {
  var world = empty_at((number - 2) * day.seconds_per_day + day.sunrise_second - 1)
  level = world.beach.sand.floor_at(126, grid.height)
  world.leave(45)
  (world.flags.size, world.finest.grandeur, world.beach.sand.floor_at(126, grid.height) < level - 1)
}

test "the friend builds twin towers with a moat on day 2, then the viaduct, and then the citadel" {
  set_time_limit(10m)
  expect built_at_dawn_of(2) == (2, 1012, true)
  expect built_at_dawn_of(3) == (3, 877, false)
  expect built_at_dawn_of(4) == (4, 890, false)
}

test "a tower that's left through two sunrises keeps its flag and its postcard" {
  set_time_limit(20m)
  var world = World.empty()
  world.click(:tower, 60, 110)
  world.click(:flag, 60, 110)
  world.leave(1)
  postcard = copy world.finest
  expect postcard.grandeur > 80
  while day.number(world.beach.clock) < 3 {
    world.step(none)
    expect world.friend.hand is none
  }

  world.leave(1)
  expect world.friend.hand is none and world.flags.size == 1 and world.finest == postcard
}

// ## What's cut off comes down

// A mold does nothing beyond an end, so a keep has to be in one of the grid's columns.
type Column = Int where 0 <= it < grid.max_width
type Up = Int where -5 <= it <= 125
type Second = Int where 0 <= it < day.seconds_per_day

fn World.raise_keep(edit self, x: Column) {
  for tool in [tools.Tool.tower, :tower, :spire] { @click(tool, F32(x), 119) }
}

// Builds, plays the gestures on the beach or just off it, and cuts off the top of what's left.
fn World.wreck(edit self, keep: Column, drawn: [Gesture], cut: (Up, Up)) {
  @raise_keep(keep)
  for gesture in drawn {
    @perform(gesture.within(across: (-5, 245), up: (-5, 125)), steps: 1)
  }

  @slash(cut.0, cut.1)
}

test "whatever is cut off comes down, anywhere on the real beach and at any time of day" (
  second: Second,
  keep: Column,
  gestures: [Gesture; 4],
  cut: (Up, Up),
) {
  set_time_limit(10m)
  var world = empty_at(second)
  world.wreck(keep, gestures, cut)
  landing.expect_all_to_land(edit world.beach)
}

test "a keep that's cut off comes down, at either end of the beach and in the sea at high tide" {
  set_time_limit(10m)
  var world = empty_at(150)
  world.raise_keep(each(0, 100, 200, 239))
  world.slash(60, 60)
  expect world.beach.tumbling.any(chunk => chunk.lumps.size > 60)
  landing.expect_all_to_land(edit world.beach)
}

test "the whole beach comes down, castle and all, when it's cut off the bedrock" {
  set_time_limit(10m)
  var world = World.with_castle()
  world.slash(2, 2)
  expect world.beach.tumbling.any(chunk => chunk.lumps.size > 7000)
  landing.expect_all_to_land(edit world.beach)
}

// ## Holding the day

fn held_at(second: Size) -> World {
  var world = empty_at(second)
  world.toggle_hold()
  world
}

fn World.wetness_at(self, x: grid.Line, y: grid.Line) -> Int { @beach.sand.at(x, y).wetness() }

test "a tower only drains while the day is held, and dries once it goes on" {
  set_time_limit(10m)
  var world = held_at(0)
  world.click(:tower, 80, 110)
  expect world.beach.pail.grains == 186_581
  world.leave(1)
  expect world.finest.grandeur == 91 and world.finest.step == 0
  world.leave(59)
  expect world.beach.clock == 0 and world.wetness_at(80, 61) is 43..=47

  world.toggle_hold()
  world.leave(60)
  expect world.beach.clock == 60 * day.steps_per_second and world.wetness_at(80, 61) < 30
}

test "a head that's cut almost off falls and lands while the day is held" {
  set_time_limit(10m)
  var world = held_at(0)
  world.click(:tower, 80, 110)
  world.carve(vec2(95, 50.5), vec2(76, 50.5))
  expect world.beach.tumbling.any(chunk => chunk.lumps.size > 100)
  world.leave(10)
  expect world.beach.sand.at(80, 60).grains == 0
  expect world.beach.tumbling.is_empty() and world.beach.falling.is_empty()
}

test "the waves bring down a tower while the day is held at high tide" {
  set_time_limit(10m)
  var world = World.empty()
  world.leave(136)
  world.toggle_hold()
  world.click(:tower, 140, 110)
  expect world.beach.sand.at(140, 50).packing() == 100
  world.leave(30)
  expect world.beach.sand.at(140, 50).packing() == 0
  expect world.beach.clock == 136 * day.steps_per_second
}

test "the friend finishes the opening castle while the day is held" {
  set_time_limit(10m)
  var world = World.with_castle()
  world.toggle_hold()
  world.leave(30)
  expect (world.finest.grandeur, world.beach.pail.grains, world.beach.clock) == (890, 65_301, 0)
  expect not world.belongs_to_person
}

// They look once a second, and the day is held between two looks.
test "a friend who defends their castle still mists dry sand while the day is held" {
  set_time_limit(10m)
  var world = World.empty()
  world.agenda.build(:twin_towers)
  while world.agenda.moves_left() > 0 { world.let_friend_work() }
  world.step(none)
  world.toggle_hold()
  world.leave(5)
  expect world.friend.hand is none

  world.beach = Beach(sandbox(240, [block(60, 0, 12, 50, packed(15))]), clock: 1)
  world.toggle_hold()
  world.leave(2)
  expect world.friend.hand?.tool == :spray
}

// Their first job is to scrape the beach level, which puts sand in the pail.
test "the friend starts once on the next castle, even if the day is held right at sunrise" {
  set_time_limit(10m)
  var world = held_at(day.sunrise_second)
  world.leave(2)
  expect world.friend.hand is none
  world.toggle_hold()
  world.step(none)
  world.toggle_hold()
  world.leave(5)
  expect world.friend.hand is not none and world.beach.pail.grains > first_pail
}

test "whatever is cut off comes down while the day is held, at any time of day" (
  second: Second,
  keep: Column,
  gestures: [Gesture; 4],
  cut: (Up, Up),
) {
  set_time_limit(10m)
  var world = held_at(second)
  world.wreck(keep, gestures, cut)
  landing.expect_all_to_land(edit world.beach)
  expect world.beach.clock == second * day.steps_per_second
}

// ## A whole visit

// It's all but sure to change if a grain or a drop is anywhere else, or the postcard is another.
fn World.fingerprint(self) -> u32 {
  var numbers =
    [@beach.pail.grains, @beach.pail.water, @finest.grandeur, @finest.step].map(it => Int(it))
  for here in @beach.sand.cells { numbers.extend([here.grains, here.water]) }
  var hash: u32 = 0
  for number in numbers { hash = hash *% 16_777_619 +% u32(number) }
  hash
}

// These were recorded before the day could be held. They run on past the friend's return at
// sunrise, and only a change to how the beach plays should alter them.
test "a beach whose day is never held plays just as it always has" {
  set_time_limit(20m)
  var world = World.with_castle(), found = List<u32>()
  for _ in 0..4 {
    world.leave(75)
    found.push(world.fingerprint())
  }

  expect found == [1_671_139_512, 3_293_969_923, 4_100_088_794, 683_580_957]
}
