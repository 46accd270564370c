// Settles a lesson's fabric and measures it, for the tests of its shape.
import math { tau }
import vectors { Vec3 }
import ./samples { knots_of }
import ./shape
import ./surface { Patch, Point }

pub fn patches_of(source: Str) -> List<Patch> { shape.settle(knots_of(source)).patches }

pub fn middle(patches: [Patch]) -> Point {
  var total = Vec3<F64>.zero()
  for patch in patches { total = total + patch.center }
  total * (1.0 / F64(patches.size))
}

// How far the knots of a round are from its middle, at least and at most, as a share of the radius
// that a circle of them would have. That's measured along their right sides, so it's negative for a
// knot that faces inward.
pub fn roundness(round: [Patch]) -> (F64, F64) {
  center = middle(round)
  radius = F64(round.size) / tau
  shares = round
    .map(patch => (patch.center - center).dot(patch.normal()) / radius)
    .sorted_by(share => share)
  (shares[0], shares[shares.size - 1])
}

pub fn expect_open_rounds(patches: [Patch], size: Int) {
  for round in patches.chunks(size) {
    (least, most) = roundness(round)
    expect 0.7 < least and most < 1.3
  }
}
