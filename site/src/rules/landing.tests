// Follows the sand that's in the air until it's down, by the beach's own step. The air itself may
// never be clear, since the sun and the sea keep loosening more.
import shading { vec2 }
import ./beach { Beach }
import ./cell
import ./clods { Clod }
import ./day { steps_per_second }
import ./handling { Spot }

// It takes two and a half seconds to fall from the top of the sky, and one to crumble.
const longest_tumble = 4 * steps_per_second

// A clod sinks slowly through water, and may roll off one ledge after another.
const longest_flight = 10 * steps_per_second

pub fn expect_all_to_land(edit beach: Beach) {
  follow_chunks(edit beach)
  follow_clods(edit beach)
}

// A chunk is known by its lumps, which don't change while it's whole.
fn follow_chunks(edit beach: Beach) {
  var followed = copy beach.tumbling
  for _ in 0..longest_tumble {
    if followed.is_empty() { break }
    beach.step()
    followed.retain(chunk => beach.tumbling.any(each => each.lumps == chunk.lumps))
  }

  expect followed.map(chunk => chunk.body).is_empty()
}

const marker_height: F32 = 5000

fn is_marker(clod: Clod) -> Bool { clod.at.y > marker_height / 2 }

// Clods have no names, but they keep their order. So those that are in the air now are the ones in
// front of a marker, which is dropped from so high that it outlasts them. A second marker shows
// that the order was kept.
fn follow_clods(edit beach: Beach) {
  // Markers come out of the pail, so an empty one is given sand from the bottom of the beach.
  for x in 0..beach.sand.width {
    if beach.pail.grains < cell.loose_grains { beach.dig([Spot { x, y: 0 }], cell.packed_grains) }
  }

  for x in [0.5, 1.5] { beach.drop_handful(vec2(F32(x), marker_height), vec2(0, 0)) }
  for _ in 0..longest_flight {
    if is_marker(beach.falling[0]) { break }
    beach.step()
  }

  expect beach.falling[..2].map(clod => (is_marker(clod), clod.at.x)) == [(true, 0.5), (true, 1.5)]
}
