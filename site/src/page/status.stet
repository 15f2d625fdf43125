// The panel that tells the time, the tide, and the state of the sand.
import icons { Icon }
import ../play/tools { Hand }
import ../rules/beach { Beach }
import ../rules/cell { Cell, Load }
import ../rules/places { line }
import ../rules/day { Weather }

pub data Status { time: Text = "", tide: Text = "", pail: Text = "", feel: Text = "" }

pub fn Status.of(beach: Beach, hand: Hand?) -> Status {
  under_hand = hand.map(it => cell_under(beach, it)) else Cell {}
  Status {
    time: describe_time(beach.clock),
    tide: if beach.is_day_held { "Tide held" } else { describe_tide(beach.clock) },
    pail: describe_pail(beach.pail),
    feel: describe_cell(under_hand),
  }
}

fn cell_under(beach: Beach, hand: Hand) -> Cell {
  (x, y) = (line(hand.at.x), line(hand.at.y))
  if beach.sand.has(x, y) { beach.sand.at(x, y) } else { Cell {} }
}

pub fn describe_time(step: Size) -> Text {
  minutes = (Weather.at(step).hour * 6).to_int_clamped(0, 999) * 10
  hour = minutes / 60 % 24
  half = if hour < 12 { "am" } else { "pm" }
  "Day {day.number(step)}, {(hour + 11) % 12 + 1}:{(minutes % 60).zero_pad(2)} {half}"
}

fn describe_tide(step: Size) -> Str {
  (now, soon) = (Weather.at(step).tide, Weather.at(step + 1).tide)
  if soon > now { return "Tide rising" }
  if soon < now { return "Tide falling" }
  if now > Weather.at(0).tide { "High tide" } else { "Low tide" }
}

fn describe_pail(pail: Load) -> Text {
  if pail.grains == 0 { return "Your pail is empty" }
  "{pail.grains.with_noun("grain", "grains")}, {cell.dampness(pail.wetness()).name}"
}

fn describe_cell(here: Cell) -> Text {
  if here.grains == 0 { return "Point at sand to feel it" }
  "{describe_packing(here.packing())} and {cell.dampness(here.wetness()).name} ({here.wetness()}%)"
}

table describe_packing(packing: cell.Percent) -> Str {
  0..=29  => "Loose"
  30..=89 => "Firm"
  else    => "Packed"
}

pub view StatusPanel(status: Status) {
  <header class="panel conditions">
    <h1>"Just Damp Enough"</h1>
    <ul>
      <li><Icon name={icons.sun}/>{status.time}</li>
      <li><Icon name={icons.waves}/>{status.tide}</li>
      <li><Icon name={icons.paint_bucket}/>{status.pail}</li>
      <li><Icon name={icons.droplet}/>{status.feel}</li>
    </ul>
  </header>
}
