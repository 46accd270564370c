import ./mesh
import ./samples { flat_heel, knots_of }

// How long each row or round is, in stitch widths.
fn lengths(source: Str) -> Text {
  knots = knots_of(source)
  courses = mesh.courses(knots)
  all = widths(knots, courses)
  courses.map(course => all[course.from..course.until].sum().to_fixed(1)).join(" ")
}

test "the wider part flares from the narrower, until it has its full width" {
  expect lengths("co 16, next, (k to end, next) x4, k2tog to end, next, k to end")
    == "16.0 16.0 15.5 13.0 10.5 8.0 8.0"
  expect lengths("co 8, next, k1, (co 1, k1) x7, (turn, k to end) x3") == "8.0 10.5 13.0 15.0 15.0"
}

test "stitches that have room aren't squeezed" {
  expect lengths("co 8, turn, k8, co 8, turn, co 8, k16") == "8.0 16.0 24.0"
  expect lengths("co 8, turn, k1, bo 6, k1, turn, k1, co 6, k1") == "8.0 8.0 8.0"
  expect lengths("co 9, turn, (k2tog, co 1) x4, k1, turn, k9") == "9.0 9.0 9.0"
}

test "a heel's turn squeezes nothing" {
  knots = knots_of(flat_heel)
  expect widths(knots, mesh.courses(knots)).all(width => width == 1.0)
}
