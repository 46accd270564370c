// Lays out a flat piece that grows wider than it's begun.
import vectors { vec3 }
import ./mesh { Knot }
import ./squeeze
import ./surface { Point, row_height }

// `layout` has a point for each knot. Springs buckle the fabric where new stitches are wedged in,
// so it's pinned out, as a knitter would block it. That's for the first `pinned` knots, and then
// it's let go.
pub data Sheet { radius: F64, layout: List<Point>, pinned: Size }

// A knot's row, and how far along it is, in the direction that the right side is worked.
data Place { row: Int, along: F64 }

// A flat piece curls away from its right side by this many radians, as real knitting does. That
// decides which way a practice heel will cup.
const flat_curl = 2.0

pub fn curl_radius(width: F64) -> F64 { max(width, 3.0) / flat_curl }

// There's none if the piece never widens. A last row of picked-up stitches is only a practice
// heel's gusset, and doesn't count.
pub fn of(knots: [Knot]) -> Sheet? {
  courses = mesh.courses(knots)
  first = try courses.first()
  is_added_to = knots[first.until..].any(knot => knot.maneuver == :cast_on)
  has_longer_row =
    courses.any(course => course.of(knots).count(knot => knot.maneuver != :pick_up) > first.size())
  if not is_added_to and not has_longer_row { return none }

  widths = squeeze.widths(knots, courses)
  var places = List<Place>(), low = 0.0, high = 0.0
  for row, course in courses {
    way = if knots[course.from].is_right_side { 1.0 } else { -1.0 }
    offsets = squeeze.offsets(widths[course.from..course.until]).map(offset => way * offset)
    start = start_of(course.of(knots), offsets, places)
    for offset in offsets {
      places.push(Place { row, along: start + offset })
      (low, high) = (min(low, start + offset), max(high, start + offset))
    }
  }

  // However narrowly it's begun, it curls by the same angle over its whole width.
  radius = curl_radius(high - low + 1.0)
  layout = places.map(place => place.curled(radius))
  Sheet { radius, layout, pinned: before_heel(knots, places) }
}

fn Place.curled(self, radius: F64) -> Point {
  angle = @along / radius
  vec3(-radius * angle.sin(), row_height * F64(@row), radius * angle.cos())
}

// A stitch can stretch over one pair of short rows, but more than that have to cup the fabric.
const most_rows_spanned = 3

fn before_heel(knots: [Knot], places: [Place]) -> Size {
  for at, knot in knots {
    if knot.maneuver == :pick_up
        or knot.below.any(parent => places[at].row - places[parent].row > most_rows_spanned) {
      return at
    }
  }

  knots.size
}

// A row lies as nearly as it can over the stitches that it was worked into.
fn start_of(row: [Knot], offsets: [F64], places: [Place]) -> F64 {
  var total = 0.0, count = 0
  for at, knot in row {
    if knot.maneuver == :pick_up { continue }
    for parent in knot.below {
      // A decrease that reaches around to the row's own start doesn't say where the row lies.
      if parent >= places.size { continue }
      total += places[parent].along - offsets[at]
      count += 1
    }
  }

  if count > 0 { total / F64(count) } else { places.last()?.along else 0.0 }
}
