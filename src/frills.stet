// A frill at either end of a tube. It takes no part in how the fabric settles, and is hung from the
// leg afterward, so that the leg and the heel lie just as they would without it.
import math { tau }
import vectors { Vec3 }
import ./squeeze
import ./mesh { Course, Knot }
import ./surface { Patch, Point, Surface, row_height }

// The rounds that the frills hang from. One frill comes before `mouth`, and the other after `hem`.
pub data Frills { mouth: Course?, hem: Course? }

// There are none unless one end or both has a frill.
pub fn find(knots: [Knot]) -> Frills? {
  courses = mesh.courses(knots)
  mouth = find_mouth(knots, courses)
  hem = find_hem(knots, courses[mouth else 0..])
  if mouth is none and hem is none { return none }
  Frills { mouth: mouth.map(at => courses[at]), hem }
}

// The last round that the tube narrows to quickly, before any heel or opening.
fn find_mouth(knots: [Knot], courses: [Course]) -> Size? {
  var found: Size? = none, has_narrowed = false
  for at in 1..courses.size {
    course = courses[at]
    if course.worked() != courses[at - 1].size()
        or not is_plain(course.of(knots), courses[at - 1]) {
      break
    }

    has_narrowed = has_narrowed or is_steep(-course.gained, -courses[at - 1].gained)
    is_closed = comes_around(knots, if at == courses.size - 1 { course.from } else { course.until })
    if has_narrowed and is_closed and is_leg(course, courses[at + 1..].first_items(leg_rounds)) {
      (found, has_narrowed) = (at, false)
    }
  }

  found
}

// The first round that the tube widens from quickly, after any heel or opening. The last course may
// be unfinished, and a closing bind-off is no opening.
fn find_hem(knots: [Knot], courses: [Course]) -> Course? {
  finish = 1 + (knots.find_last_where(knot => knot.maneuver != :bind_off) else 0)
  var found: Course? = none, gained = 0
  for at in reverse 1..courses.size {
    (before, course) = (courses[at - 1], courses[at])
    is_whole = course.worked() == before.size() or (at == courses.size - 1 and course.worked() > 0)
    if not is_whole
        or not is_plain(knots[min(course.from, finish)..min(course.until, finish)], before) {
      break
    }

    gained += course.gained
    if gained > 0
        and is_steep(course.gained, courses.get(at + 1)?.gained else 0)
        and (comes_around(knots, before.from) or comes_around(knots, before.until))
        and is_leg(before, courses[1..at].last_items(leg_rounds)) {
      found = before
    }
  }

  found
}

// A calf is shaped by two stitches at a time, with plain rounds between. A frill changes faster.
fn is_steep(change: Int, change_beside: Int) -> Bool {
  change > 0 and change + max(change_beside, 0) > 2
}

// A toe changes by more than this drift within this many rounds, and ends no wider than this.
const most_drift = 4
const leg_rounds = 6
const widest_toe = 19

// Whether the tube keeps near to a round's size in the courses beside it, as a toe doesn't. If it
// ends too soon to tell, that goes by the round's size.
fn is_leg(round: Course, beside: [Course]) -> Bool {
  beside.sum(course => course.gained).abs() <= most_drift
    and (beside.size == leg_rounds or round.size() > widest_toe)
}

// Whether the yarn has come around to this knot, with no turn.
fn comes_around(knots: [Knot], at: Size) -> Bool { knots.get(at)?.round_from is not none }

const longest_increase = 3

// Whether these knots are just worked into the course before, and leave no opening by binding off
// or by casting on more together than an increase does.
fn is_plain(row: [Knot], before: Course) -> Bool {
  row.all(
    knot => knot.maneuver is not :bind_off | :pick_up and knot.below.all(at => at >= before.from)
  ) and row.split_where(knot => knot.maneuver != :cast_on).all(run => run.size <= longest_increase)
}

// Where the leg's knots begin among all of them.
pub fn Frills.leg_from(self) -> Size { @mouth?.from else 0 }

// The knots that there would be with no frills, if the mouth were the cast-on.
pub fn Frills.leg(self, knots: [Knot]) -> List<Knot> {
  shift = @leg_from()
  List.filled_by((@hem?.until else knots.size) - shift, at => {
    knot = knots[shift + at]
    is_mouth = @mouth is some(mouth) and mouth.has(shift + at)
    Knot {
      ..knot,
      maneuver: if is_mouth { :cast_on } else { knot.maneuver },
      below: if is_mouth { [] } else { knot.below.map(other => other - shift) },
      beside: if at == 0 { none } else { knot.beside.map(other => other - shift) },
      round_from: if is_mouth { none } else { knot.round_from.map(other => other - shift) },
      wrapped: knot.wrapped.map(other => other - shift),
    }
  })
}

// The first round of those knots, which may be all of them.
pub fn Frills.first_round(self, knots: [Knot]) -> Course? {
  if @mouth is some(mouth) {
    Course { from: 0, until: mouth.size(), gained: mouth.size() }
  } else {
    mesh.first_round(knots)
  }
}

// Gives every knot its patch, given how the leg has settled.
pub fn Frills.hang(self, knots: [Knot], leg: [Patch]) -> List<Patch> {
  var whole = Surface {}
  for at, point in @points(knots, leg) { whole.add(knots[at], point) }

  // The hem leans out to meet its frill.
  upright = leg[..(@hem?.from else knots.size) - @leg_from()]
  List.filled_by(knots.size, at => upright.get(at - @leg_from()) else whole.patch(at))
}

// Each course of a frill follows the outline of the round that it hangs from, as much further out
// as its length asks for.
fn Frills.points(self, knots: [Knot], leg: [Patch]) -> List<Point> {
  courses = mesh.courses(knots)
  widths = squeeze.widths(knots, courses)
  var points = List<Point>(), out = 0.0
  for index, course in courses {
    if @holder_of(course) is not some(holder) {
      for at in course.from..course.until { points.push(leg[at - @leg_from()].center) }
      continue
    }

    ring = Ring(leg[holder.from - @leg_from()..holder.until - @leg_from()])
    rise = row_height * F64(index - courses.partition_point(other => other.from < holder.from))
    is_same_way = knots[course.from].is_right_side == knots[holder.from].is_right_side
    own = widths[course.from..course.until]
    length = own.sum()

    // An unfinished course goes only part of the way around, and no further out than the last.
    part = if index == 0 { 1.0 } else { F64(course.worked()) / F64(courses[index - 1].size()) }
    if part == 1.0 { out = (length - F64(holder.size())) / tau }
    for offset in squeeze.offsets(own) {
      share = part * offset / length
      points.push(ring.point(if is_same_way { share } else { 1.0 - share }, out, rise))
    }
  }

  points
}

// The round that a course hangs from, if it's in a frill.
fn Frills.holder_of(self, course: Course) -> Course? {
  if course.from < @leg_from() { return @mouth }
  if @hem is some(hem) and hem.until <= course.from { hem } else { none }
}

data Ring { patches: [Patch], center: Point, up: Point }

fn Ring.new(patches: [Patch]) -> Ring {
  var total = Vec3<F64>.zero(), growth = Vec3<F64>.zero()
  for patch in patches { (total, growth) = (total + patch.center, growth + patch.up) }
  Ring { patches, center: total * (1.0 / F64(patches.size)), up: growth.normalize_or_zero() }
}

// Goes this share of the way around the ring, and then outward and upward.
fn Ring.point(self, share: F64, out: F64, rise: F64) -> Point {
  place = share * F64(@patches.size) - 0.5
  at = place.floor().to_int() else panic("a share is about 0 to 1")
  base = @knot(at).mix(@knot(at + 1), place - F64(at))
  base + @up.cross(base - @center).cross(@up).normalize_or_zero() * out + @up * rise
}

// A round is one turn of a spiral, so past either end it goes on a row higher or lower.
fn Ring.knot(self, at: Int) -> Point {
  @patches[at.floor_mod(@patches.size)].center
    + @up * (row_height * F64(at.floor_div(@patches.size)))
}
