// Settles knots as a cloth. Nothing here knows what a sock is: the knots are joined by springs and
// a tube is gently inflated, so a heel turns only if its short rows make it turn.
import math { tau }
import vectors { Vec3, vec3 }
import ./mesh { Course, Knot }
import ./sheet { Sheet }
import ./surface { Patch, Point, Surface, row_height }

const slipped_height = 0.5

// The fabric grows in at most this many stages and settles after each, so that it can't tangle. The
// work is then in proportion to its size.
const stages = 120
const steps_per_stage = 16
const final_steps = 400

const full_pressure = 0.012

// A tube with no more rows than a cast-on, three rounds and a bind-off is only a band. That has too
// little depth to resist twisting, so it's held level, as its needles would hold it.
const band_rows = 5.0

// A flat piece curls away from its right side by this many radians, as real knitting does. That
// decides which way a practice heel will cup.
const flat_curl = 2.0

const bend_stiffness = 0.015
const momentum = 0.9

data Spring { a: Size, b: Size, length: F64, stiffness: F64 }

data Cloth {
  tube_start: Size?,         // The knots before this one are a flat piece, which isn't inflated.
  radius: F64,               // This is the radius of a tube's cast-on, or of a flat piece's curl.
  layout: List<Point> = [],  // Where each knot is laid out, if it's a flat piece that widens.
  pinned: Size = 0,          // Nothing moves from there until it has more knots than this.
  pressure: F64 = 0.0,
  rises: List<F64> = [],  // How far each of a band's knots is held above its first, if it's a band.
  floor: F64 = 0.0,       // This is the height of the tube's first knot, as it was made.
  surface: Surface = Surface {},
  previous: List<Point> = [],
  springs: List<Spring> = [],
}

pub fn settle(knots: [Knot], first_round: Course?) -> List<Patch> {
  cast_on = knots.find_where(knot => knot.maneuver != :cast_on) else knots.size
  var cloth = Cloth { tube_start: none, radius: F64(max(cast_on, 3)) / flat_curl }
  if first_round is some(round) and round.size() > 2 {
    cloth = Cloth.tube(knots, round, max(round.size(), cast_on))
  } else if first_round is none and sheet.of(knots) is some(widened) {
    cloth = Cloth.sheet(widened)
  }

  stage_size = max(knots.size.ceil_div(stages), 1)
  for at, knot in knots {
    point = if at < cloth.pinned {
      cloth.layout[at]
    } else if at < cast_on {
      cloth.cast_on_point(at, knots[0])
    } else {
      cloth.guess(knot)
    }

    cloth.add(knot, point)
    if at >= cast_on and at % stage_size == 0 { cloth.relax(steps_per_stage) }
  }

  cloth.relax(final_steps)
  List.filled_by(knots.size, at => cloth.surface.patch(at))
}

// However narrowly it's begun, a flat piece curls by the same angle over its whole width.
fn Cloth.sheet(widened: Sheet) -> Cloth {
  radius = max(widened.width, 3.0) / flat_curl
  layout = widened.places.map(place => {
    angle = place.along / radius
    vec3(-radius * angle.sin(), row_height * F64(place.row), radius * angle.cos())
  })

  Cloth { tube_start: none, radius, layout, pinned: widened.pinned }
}

// Pressure buckles a short tube, so it only comes in fully once the tube is as long as it's wide.
fn Cloth.tube(knots: [Knot], round: Course, around: Int) -> Cloth {
  radius = F64(around) / tau

  // However short it is, a tube with a gusset is no cuff, and needs pressure to hold its heel open.
  if knots.any(knot => knot.maneuver == :pick_up) {
    return Cloth { tube_start: round.from, radius, pressure: full_pressure }
  }

  rises = rises_of(knots, round)
  if rises.all(rise => rise < band_rows * row_height) {
    return Cloth { tube_start: round.from, radius, rises }
  }

  length = (F64(rises.size) / F64(around) - band_rows) * row_height
  pressure = full_pressure * (length / (2.0 * radius)).clamp(0.0, 1.0)
  Cloth { tube_start: round.from, radius, pressure }
}

// The first round climbs by one row, and each later knot is a row above the one that it came from.
fn rises_of(knots: [Knot], round: Course) -> List<F64> {
  size = round.size()
  var rises = List.filled_by(size, at => row_height * F64(at) / F64(size))
  for knot in knots[round.until..] {
    if knot.below.min() is some(parent) and parent >= round.from {
      rises.push(rises[parent - round.from] + row_height)
    } else {
      rises.push(rises[rises.size - 1])
    }
  }

  rises
}

// The fabric grows along y, and the right side of its first stitch faces z. A tube is really a
// spiral.
fn Cloth.cast_on_point(self, at: Int, first: Knot) -> Point {
  angle = F64(at) / @radius
  vec3(
    @radius * angle.sin() * if first.is_right_side { -1.0 } else { 1.0 },
    if @tube_start == 0 { row_height * angle / tau } else { 0.0 },
    @radius * angle.cos(),
  )
}

// A first place for a new knot, which carries on the way that the fabric was going.
fn Cloth.guess(self, knot: Knot) -> Point {
  if knot.below.first() is some(parent) {
    patch = @surface.patch(parent)

    if knot.maneuver != :pick_up {
      return patch.center + patch.up.normalize_or_zero() * row_height
    }

    // A picked-up stitch goes on whichever side of the edge has no fabric.
    is_row_start = @surface.neighbors[parent].before == parent
    return patch.center
      + patch.across.normalize_or_zero() * if is_row_start { -row_height } else { row_height }
  }

  // A row may begin by casting on, and only the layout knows how far out that starts.
  at = @surface.points.size
  if not @layout.is_empty() {
    return @surface.points[at - 1] + @layout[at] - @layout[at - 1]
  }

  last = @surface.patch(at - 1)
  last.center + last.across * if knot.is_right_side { 1.0 } else { -1.0 }
}

fn Cloth.add(edit self, knot: Knot, point: Point) {
  at = @surface.points.size
  @surface.add(knot, point)
  @previous.push(point)
  if at == @tube_start { @floor = point.y }

  height = if knot.maneuver == :slip { slipped_height } else { row_height }
  for parent in knot.below {
    @join(at, parent, if knot.below.size > 1 { 0.8 } else { height }, 1.0)
  }

  // A wrapped stitch is one along from the row's end, and one row down.
  diagonal = (1.0 + height * height).sqrt()
  if knot.wrapped is some(wrapped) { @join(at, wrapped, diagonal, 1.0) }

  beside = knot.beside else return
  @join(at, beside, 1.0, 1.0)

  // These keep the stitches from leaning.
  for (one, other) in [(at, beside), (beside, at)] {
    below = @surface.neighbors[other].below
    if below != other { @join(one, below, diagonal, 0.15) }
  }
}

fn Cloth.join(edit self, a: Size, b: Size, length: F64, stiffness: F64) {
  @springs.push(Spring { a, b, length, stiffness })
}

fn Cloth.relax(edit self, steps: Int) {
  if @surface.points.size <= @pinned { return }

  var bottom = 0, top = 0
  for at, near in @surface.neighbors {
    if not @is_in_tube(at) { continue }
    bottom += Int(@is_at_bottom(at))
    top += Int(near.above == at)
  }

  for _ in 0..steps {
    for at in 0..@surface.points.size {
      point = @surface.points[at]
      push = if @is_in_tube(at) { @inflation(at, bottom, top) } else { Vec3.zero() }
      @previous[at] = point + (point - @previous[at]) * momentum + push
    }

    swap(edit @surface.points, edit @previous)
    for at in 0..@surface.points.size {
      near = @surface.neighbors[at]
      curl = @surface.patch(at).normal() * (1.0 / @radius)
      @straighten(near.before, at, near.after, curl)
      @straighten(near.below, at, near.above, Vec3.zero())
    }

    for spring in @springs {
      offset = @surface.points[spring.b] - @surface.points[spring.a]
      length = offset.length()
      if length == 0.0 { continue }
      pull = offset * (0.5 * spring.stiffness * (length - spring.length) / length)
      @surface.points[spring.a] = @surface.points[spring.a] + pull
      @surface.points[spring.b] = @surface.points[spring.b] - pull
    }

    @hold_level()
  }
}

fn Cloth.hold_level(edit self) {
  start = @tube_start else return
  for at in start..min(start + @rises.size, @surface.points.size) {
    @surface.points[at].y = @floor + @rises[at - start]
  }
}

fn Cloth.is_in_tube(self, at: Size) -> Bool { @tube_start is some(start) and at >= start }

fn Cloth.is_at_bottom(self, at: Size) -> Bool {
  @surface.neighbors[at].below == at or not @is_in_tube(@surface.neighbors[at].below)
}

// Resists a fold at the middle one of three knots, apart from the curve that `curl` asks for.
fn Cloth.straighten(edit self, from: Size, at: Size, to: Size, curl: Point) {
  if from == at or to == at { return }
  pull = (@surface.points[from] + @surface.points[to] - @surface.points[at] * 2.0 + curl)
    * bend_stiffness
  @surface.points[at] = @surface.points[at] + pull * 2.0
  @surface.points[from] = @surface.points[from] - pull
  @surface.points[to] = @surface.points[to] - pull
}

// The push on a knot, given how many knots are around each open end. The ends are pulled as if they
// had lids, since a long tube would buckle without that.
fn Cloth.inflation(self, at: Size, bottom: Int, top: Int) -> Point {
  patch = @surface.patch(at)
  near = @surface.neighbors[at]
  rim = Int(near.above == at) * top - Int(@is_at_bottom(at)) * bottom
  lid = F64(rim) / (2.0 * tau * row_height)

  // A knot at the end of a row has nothing to hold it in, so pressure would flare it.
  is_surrounded = near.before != at and near.after != at
  (patch.normal() * F64(Int(is_surrounded)) + patch.up.normalize_or_zero() * lid) * @pressure
}
