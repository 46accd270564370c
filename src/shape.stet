// Finds the shape that the whole fabric takes. Its leg settles as a cloth, and any frills are hung
// from that.
import vectors { Vec3, vec3 }
import ./cloth
import ./frills
import ./mesh { Knot }
import ./surface { Patch, Point }

// There's a patch for each knot. `growth` is the way that the fabric grows from its cast-on, and
// leaves out a frill, since that may lean.
pub data Shape { patches: List<Patch>, growth: Point }

pub fn settle(knots: [Knot]) -> Shape {
  found = frills.find(knots) else {
    patches = cloth.settle(knots, mesh.first_round(knots))
    return Shape { growth: growth_from_cast_on(knots, patches), patches }
  }

  leg = found.leg(knots)
  patches = found.hang(knots, cloth.settle(leg, found.first_round(knots)))
  Shape { growth: growth_from_cast_on(leg, patches[found.leg_from()..]), patches }
}

fn growth_from_cast_on(knots: [Knot], patches: [Patch]) -> Point {
  var total = Vec3<F64>.zero()
  for at, knot in knots {
    if knot.below.is_empty() { total = total + patches[at].up }
  }

  total.normalize() else vec3(0.0, 1.0, 0.0)
}
