// The knots as points in space, and which way the fabric lies at each. Lengths are in stitch
// widths.
import vectors { Vec3, vec3 }
import ./mesh { Knot }

pub type Point = Vec3<F64>

pub const row_height = 0.7

// Where a knot lies. `across` is one stitch along its row, in the direction that the right side is
// worked, and `up` is one row.
pub data Patch { center: Point, across: Point, up: Point }

// This points out of the fabric's right side.
pub fn Patch.normal(self) -> Point { @up.cross(@across).normalize_or_zero() }

// The knots on each side of one. Where there's none, it's the knot itself.
pub data Neighbors { before: Size, after: Size, below: Size, above: Size }

pub data Surface { points: List<Point> = [], neighbors: List<Neighbors> = [] }

// Knots have to be added in the order that they were worked.
pub fn Surface.add(edit self, knot: Knot, point: Point) {
  at = @points.size
  @points.push(point)
  @neighbors.push(Neighbors { before: at, after: at, below: at, above: at })
  for parent in knot.below {
    @neighbors[at].below = parent
    if knot.maneuver != :pick_up { @neighbors[parent].above = at }
  }

  beside = knot.beside else return
  (first, second) = if knot.is_right_side { (beside, at) } else { (at, beside) }
  @neighbors[first].after = second
  @neighbors[second].before = first
}

pub fn Surface.patch(self, at: Size) -> Patch {
  near = @neighbors[at]
  Patch {
    center: @points[at],
    across: @slope(near.before, at, near.after) else vec3(-1.0, 0.0, 0.0),
    up: @slope(near.below, at, near.above) else vec3(0.0, row_height, 0.0),
  }
}

// The average step along a line of up to three knots, or none if it's only the one.
fn Surface.slope(self, from: Size, at: Size, to: Size) -> Point? {
  links = Int(from != at) + Int(to != at)
  if links == 0 { none } else { (@points[to] - @points[from]) * (1.0 / F64(links)) }
}
