// Tells which of four forms a cloth has, since each is begun and held in a way of its own.
import math { tau }
import ./mesh { Course, Knot }
import ./sheet { Sheet, curl_radius }
import ./surface { row_height }

pub type Form =
  | flat(radius: F64)  // A flat piece that never widens, and is left to curl.
  | sheet(Sheet)       // A flat piece that widens, and is pinned out at first.
  | band(Band)         // A tube with too little depth to resist twisting, so it's held level.
  | tube(Tube)         // Any other tube, which is inflated.

// In a band or a tube, the knots before `start` are flat rows that came before its first round.
// `rises` says how far each knot from there on is held above the first.
pub data Band { radius: F64, start: Size, rises: List<F64> }
pub data Tube { radius: F64, start: Size, pressure: F64 }

// A band has no more rows than a cast-on, three rounds and a bind-off.
const band_rows = 5.0

const full_pressure = 0.012

// The first `cast_on` knots are the cast-on.
pub fn of(knots: [Knot], first_round: Course?, cast_on: Size) -> Form {
  if first_round is some(round) and round.size() > 2 {
    return band_or_tube(knots, round, max(round.size(), cast_on))
  }

  if first_round is none and sheet.of(knots) is some(widened) { return :sheet(widened) }
  :flat(curl_radius(F64(cast_on)))
}

// The radius of a flat piece's curl, or of the cast-on of a band or a tube.
pub fn Form.radius(self) -> F64 {
  match self {
    :flat(radius) => radius
    :sheet(widened) => widened.radius
    :band(band) => band.radius
    :tube(tube) => tube.radius
  }
}

// Whether the cast-on is itself the first round.
pub fn Form.is_cast_on_in_the_round(self) -> Bool {
  match self {
    :flat(_) | :sheet(_) => false
    :band(band) => band.start == 0
    :tube(tube) => tube.start == 0
  }
}

fn band_or_tube(knots: [Knot], round: Course, around: Int) -> Form {
  (radius, start) = (F64(around) / tau, round.from)

  // However short it is, a tube with a gusset is no cuff, and needs pressure to hold its heel open.
  if knots.any(knot => knot.maneuver == :pick_up) {
    return :tube(Tube { radius, start, pressure: full_pressure })
  }

  rises = rises_of(knots, round)
  if rises.all(rise => rise < band_rows * row_height) {
    return :band(Band { radius, start, rises })
  }

  // Pressure buckles a short tube, so it only comes in fully once the tube is as long as it's wide.
  length = (F64(rises.size) / F64(around) - band_rows) * row_height
  :tube(Tube { radius, start, pressure: full_pressure * (length / (2.0 * radius)).clamp(0.0, 1.0) })
}

// The first round climbs by one row, and each later knot is a row above the one that it came from.
fn rises_of(knots: [Knot], round: Course) -> List<F64> {
  size = round.size()
  var rises = List.filled_by(size, at => row_height * F64(at) / F64(size))
  for knot in knots[round.until..] {
    if knot.below.min() is some(parent) and parent >= round.from {
      rises.push(rises[parent - round.from] + row_height)
    } else {
      rises.push(rises[rises.size - 1])
    }
  }

  rises
}
