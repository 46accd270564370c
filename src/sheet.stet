// Lays out a flat piece that grows wider than it's begun.
import ./squeeze
import ./mesh { Course, Knot }

// A knot's row, and how far along it is, in the direction that the right side is worked.
pub data Place { row: Int, along: F64 }

// Each knot has a place. Springs buckle the fabric where new stitches are wedged in, so it's pinned
// out, as a knitter would block it. That's for the first `pinned` knots, and then it's let go.
pub data Sheet { width: F64, places: List<Place>, pinned: Size }

// There's none if the piece never widens. A last row of picked-up stitches is only a practice
// heel's gusset, and doesn't count.
pub fn of(knots: [Knot]) -> Sheet? {
  courses = mesh.courses(knots)
  first = try courses.first()
  is_added_to = knots[first.until..].any(knot => knot.maneuver == :cast_on)
  has_longer_row =
    courses.any(course => course.of(knots).count(knot => knot.maneuver != :pick_up) > first.size())
  if not is_added_to and not has_longer_row { return none }

  widths = squeeze.widths(knots, courses)
  var places = List<Place>(), low = 0.0, high = 0.0
  for row, course in courses {
    way = if knots[course.from].is_right_side { 1.0 } else { -1.0 }
    offsets = squeeze.offsets(widths[course.from..course.until]).map(offset => way * offset)
    start = start_of(course.of(knots), offsets, places)
    for offset in offsets {
      places.push(Place { row, along: start + offset })
      (low, high) = (min(low, start + offset), max(high, start + offset))
    }
  }

  Sheet { width: high - low + 1.0, places, pinned: before_heel(knots, places) }
}

// A stitch can stretch over one pair of short rows, but more than that have to cup the fabric.
const most_rows_spanned = 3

fn before_heel(knots: [Knot], places: [Place]) -> Size {
  for at, knot in knots {
    if knot.maneuver == :pick_up
        or knot.below.any(parent => places[at].row - places[parent].row > most_rows_spanned) {
      return at
    }
  }

  knots.size
}

// A row lies as nearly as it can over the stitches that it was worked into.
fn start_of(row: [Knot], offsets: [F64], places: [Place]) -> F64 {
  var total = 0.0, count = 0
  for at, knot in row {
    if knot.maneuver == :pick_up { continue }
    for parent in knot.below {
      // A decrease that reaches around to the row's own start doesn't say where the row lies.
      if parent >= places.size { continue }
      total += places[parent].along - offsets[at]
      count += 1
    }
  }

  if count > 0 { total / F64(count) } else { places.last()?.along else 0.0 }
}
