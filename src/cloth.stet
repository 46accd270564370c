// Settles knots as a cloth. Nothing here knows what a sock is: the knots are joined by springs and
// a tube is gently inflated, so a heel turns only if its short rows make it turn.
import math { tau }
import vectors { Vec3, vec3 }
import ./forms { Band, Form, Tube }
import ./mesh { Course, Knot }
import ./surface { Patch, Point, Surface, row_height }

const slipped_height = 0.5

// The fabric grows in at most this many stages and settles after each, so that it can't tangle. The
// work is then in proportion to its size.
const stages = 120
const steps_per_stage = 16
const final_steps = 400

const bend_stiffness = 0.015
const momentum = 0.9

data Spring { a: Size, b: Size, length: F64, stiffness: F64 }

// `previous` is where the surface's points were one step ago.
data Cloth {
  radius: F64,
  surface: Surface = Surface {},
  previous: List<Point> = [],
  springs: List<Spring> = [],
}

pub fn settle(knots: [Knot], first_round: Course?) -> List<Patch> {
  cast_on = knots.find_where(knot => knot.maneuver != :cast_on) else knots.size
  form = forms.of(knots, first_round, cast_on)
  var cloth = Cloth { radius: form.radius() }
  stage_size = max(knots.size.ceil_div(stages), 1)
  for at, knot in knots {
    point = if form is :sheet(sheet) and at < sheet.pinned {
      sheet.layout[at]
    } else if at < cast_on {
      cast_on_point(form, at, knots[0])
    } else {
      cloth.guess(form, knot)
    }

    cloth.add(knot, point)
    if at >= cast_on and at % stage_size == 0 { cloth.relax(form, steps_per_stage) }
  }

  cloth.relax(form, final_steps)
  List.filled_by(knots.size, at => cloth.surface.patch(at))
}

// The fabric grows along y, and the right side of its first stitch faces z. A tube is really a
// spiral.
fn cast_on_point(form: Form, at: Int, first: Knot) -> Point {
  radius = form.radius()
  angle = F64(at) / radius
  vec3(
    radius * angle.sin() * if first.is_right_side { -1.0 } else { 1.0 },
    if form.is_cast_on_in_the_round() { row_height * angle / tau } else { 0.0 },
    radius * angle.cos(),
  )
}

// A first place for a new knot, which carries on the way that the fabric was going.
fn Cloth.guess(self, form: Form, knot: Knot) -> Point {
  if knot.below.first() is some(parent) {
    patch = @surface.patch(parent)

    if knot.maneuver != :pick_up {
      return patch.center + patch.up.normalize_or_zero() * row_height
    }

    // A picked-up stitch goes on whichever side of the edge has no fabric.
    is_row_start = @surface.neighbors[parent].before == parent
    return patch.center
      + patch.across.normalize_or_zero() * if is_row_start { -row_height } else { row_height }
  }

  // A row may begin by casting on, and only the layout knows how far out that starts.
  at = @surface.points.size
  if form is :sheet(sheet) {
    return @surface.points[at - 1] + sheet.layout[at] - sheet.layout[at - 1]
  }

  last = @surface.patch(at - 1)
  last.center + last.across * if knot.is_right_side { 1.0 } else { -1.0 }
}

fn Cloth.add(edit self, knot: Knot, point: Point) {
  at = @surface.points.size
  @surface.add(knot, point)
  @previous.push(point)

  height = if knot.maneuver == :slip { slipped_height } else { row_height }
  for parent in knot.below {
    @join(at, parent, if knot.below.size > 1 { 0.8 } else { height }, 1.0)
  }

  // A wrapped stitch is one along from the row's end, and one row down.
  diagonal = (1.0 + height * height).sqrt()
  if knot.wrapped is some(wrapped) { @join(at, wrapped, diagonal, 1.0) }

  beside = knot.beside else return
  @join(at, beside, 1.0, 1.0)

  // These keep the stitches from leaning.
  for (one, other) in [(at, beside), (beside, at)] {
    below = @surface.neighbors[other].below
    if below != other { @join(one, below, diagonal, 0.15) }
  }
}

fn Cloth.join(edit self, a: Size, b: Size, length: F64, stiffness: F64) {
  @springs.push(Spring { a, b, length, stiffness })
}

fn Cloth.relax(edit self, form: Form, steps: Int) {
  match form {
    :flat(_) => @move(steps, air: none)
    :sheet(sheet) => if @surface.points.size > sheet.pinned { @move(steps, air: none) }
    :band(band) => @move_level(steps, band)
    :tube(tube) => @move(steps, Air(tube, @surface))
  }
}

// Holds a band level, as its needles would. Its first knot keeps the height that it was made at.
fn Cloth.move_level(edit self, steps: Int, band: Band) {
  floor = @surface.points.get(band.start)?.y else return @move(steps, air: none)
  for _ in 0..steps {
    @move(1, air: none)
    for at in band.start..@surface.points.size {
      @surface.points[at].y = floor + band.rises[at - band.start]
    }
  }
}

fn Cloth.move(edit self, steps: Int, air: Air?) {
  for _ in 0..steps {
    for at, point in @surface.points {
      push = if air is some(inside) { inside.push(@surface, at) } else { Vec3.zero() }
      @previous[at] = point + (point - @previous[at]) * momentum + push
    }

    swap(edit @surface.points, edit @previous)
    for at in 0..@surface.points.size {
      near = @surface.neighbors[at]
      curl = @surface.patch(at).normal() * (1.0 / @radius)
      straighten(edit @surface.points, near.before, at, near.after, curl)
      straighten(edit @surface.points, near.below, at, near.above, Vec3.zero())
    }

    for spring in @springs { spring.pull(edit @surface.points) }
  }
}

// Resists a fold at the middle one of three knots, apart from the curve that `curl` asks for.
fn straighten(edit points: [Point], from: Size, at: Size, to: Size, curl: Point) {
  if from == at or to == at { return }
  pull = (points[from] + points[to] - points[at] * 2.0 + curl) * bend_stiffness
  points[at] = points[at] + pull * 2.0
  points[from] = points[from] - pull
  points[to] = points[to] - pull
}

fn Spring.pull(self, edit points: [Point]) {
  offset = points[@b] - points[@a]
  length = offset.length()
  if length == 0.0 { return }
  pull = offset * (0.5 * @stiffness * (length - @length) / length)
  points[@a] = points[@a] + pull
  points[@b] = points[@b] - pull
}

// The air in a tube, and how many knots are around each of its open ends.
data Air { tube: Tube, bottom: Int, top: Int }

fn Air.new(tube: Tube, surface: Surface) -> Air {
  var air = Air { tube, bottom: 0, top: 0 }
  for at in tube.start..surface.neighbors.size {
    air.bottom += Int(air.is_at_bottom(surface, at))
    air.top += Int(surface.neighbors[at].above == at)
  }

  air
}

fn Air.is_at_bottom(self, surface: Surface, at: Size) -> Bool {
  below = surface.neighbors[at].below
  below == at or below < @tube.start
}

// The push on a knot. The ends are pulled as if they had lids, since a long tube would buckle
// without that.
fn Air.push(self, surface: Surface, at: Size) -> Point {
  if at < @tube.start { return Vec3.zero() }

  patch = surface.patch(at)
  near = surface.neighbors[at]
  rim = Int(near.above == at) * @top - Int(@is_at_bottom(surface, at)) * @bottom
  lid = F64(rim) / (2.0 * tau * row_height)

  // A knot at the end of a row has nothing to hold it in, so pressure would flare it.
  is_surrounded = near.before != at and near.after != at
  (patch.normal() * F64(Int(is_surrounded)) + patch.up.normalize_or_zero() * lid) * @tube.pressure
}
