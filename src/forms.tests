import ./mesh
import ./samples { knots_of }

fn form_of(source: Str) -> Form {
  knots = knots_of(source)
  of(knots, mesh.first_round(knots), knots.find_where(knot => knot.below.size > 0) else knots.size)
}

expect form_of("co 8, (turn, k8) x9") is :flat(_)
expect form_of("co 8, turn, k8, co 4") is :sheet(_)
expect form_of("co 8, (next, k8) x3, next, bo 8") is :band(Band { start: 0, .. })
expect form_of("co 8, turn, k8, next, k8") is :band(Band { start: 8, .. })
expect form_of("co 8, (next, k8) x9") is :tube(_)
expect form_of("co 8, next, k8, turn, p8, pu 1") is :tube(_)
