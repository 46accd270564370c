// Checks that a frill leaves its tube open. Made-up ones are compared with the same tube with none.
import math { tau }
import server/scenarios
import ./command { expect_picture }
import ./measures { expect_open_rounds, middle, patches_of }
import ./mesh
import ./samples { heel, lesson_of, wrapped_heel }
import ./shape
import ./surface { Patch }
import ./teacher

test "a frilled cuff leaves the tube below it open" {
  set_time_limit(120s)
  (cuff, decrease, leg) = each((64, "k2tog", 32), (96, "(k1, k2tog)", 64))
  source = "co {cuff}, next, (k to end, next) x3, {decrease} to end, next, (k to end, next) x24"
  expect_open_rounds(patches_of(source).last_items(25 * leg), leg)
}

test "the command draws a frilled tube" with scenarios {
  set_time_limit(120s)
  expect_picture("co 64, next\n(k to end, next) x3\nk2tog to end, next\n(k to end, next) x24\n")
}

type Leg = Int where 24 <= it <= 64
type Depth = Int where 0 <= it <= 9

// How the stitches are lost or gained, and whether the wide part is worked in flat rows.
type Style = evenly | on_one_side | by_degrees | flat

// The rounds that change a tube's size, each with a `next` before it.
fn shaping(from: Int, to: Int, style: Style) -> Text {
  var source = "", size = from
  while size != to {
    change = if style == :by_degrees { min((to - size).abs(), 4) } else { (to - size).abs() }
    places = if to < size { size - change } else { size }
    source.add(", next")
    for at in 0..places {
      is_shaped = if style == :on_one_side { at < change } else { at * change % places < change }
      source.add(if not is_shaped { ", k1" } else if to < size { ", k2tog" } else { ", k1, co 1" })
    }

    size += change * (to - size).sign()
  }

  source
}

fn wide_part(depth: Int, style: Style) -> Text {
  (if style == :flat { ", turn, k to end" } else { ", next, k to end" }).repeat(depth)
}

// A frill has from three more stitches than its leg to twice as many.
fn frill_size(leg: Int, more: u8) -> Int { 2 * leg - Int(more) % (leg - 2) }

// They may be placed differently, but no two knots are much nearer or further apart.
fn expect_the_same_shape(patches: [Patch], plain: [Patch]) {
  expect patches.size == plain.size
  for one in 0..plain.size {
    other = (one * 37 + 11) % plain.size
    apart = (patches[one].center - patches[other].center).length()
    expect (apart - (plain[one].center - plain[other].center).length()).abs() < 0.5
  }
}

// The frill stands clear of the tube's end, faces out, and leaves an opening as wide as the tube.
fn expect_an_open_frill(frill: [Patch], end: [Patch], other_end: [Patch]) {
  center = middle(end)
  axis = (center - middle(other_end)).normalize_or_zero()
  for patch in frill {
    beyond = (patch.center - center).dot(axis)
    outward = patch.center - center - axis * beyond
    expect beyond > -1.0 and outward.length() > 0.8 * F64(end.size) / tau
    expect patch.normal().dot(outward) > 0.0
  }
}

test "any frill at the cast-on is open, and leaves its leg as it would be without it" (
  leg: Leg,
  more: u8,
  depth: Depth,
  style: Style,
) {
  set_time_limit(300s)
  (wide, rounds) = (frill_size(leg, more), ", (next, k to end) x10")
  patches = patches_of("co {wide}{wide_part(depth, style)}{shaping(wide, leg, style)}{rounds}")
  (frill, tube) = (patches[..patches.size - 11 * leg], patches.last_items(11 * leg))
  expect_the_same_shape(tube, patches_of("co {leg}{rounds}"))
  expect_an_open_frill(frill, tube[..leg], tube.last_items(leg))
}

test "so does any frill at the other end, whether it's bound off or left unfinished" (
  leg: Leg,
  more: u8,
  depth: Depth,
  style: Style,
) {
  set_time_limit(300s)
  plain = "co {leg}, (next, k to end) x10"
  frilled = plain + shaping(leg, frill_size(leg, more), style) + wide_part(depth + 1, style)
  patches = patches_of(frilled + if more % 2 == 0 { ", next, bo to end" } else { ", next, k9" })
  (tube, frill) = (patches[..11 * leg], patches[11 * leg..])
  expect_the_same_shape(tube, patches_of(plain))
  expect_an_open_frill(frill, tube.last_items(leg), tube[..leg])
}

test "no frill changes the shape of a sock, with either kind of heel" {
  set_time_limit(120s)
  sock = each(heel, wrapped_heel).replace("co 8, spare, co 8, spare, co 16, next", "CUFF")
  (wide, style) = (each(40, 64), each(Style.all))
  needles = ", next, k8, spare, k8, spare, k16, next"
  plain = patches_of(sock.replace("CUFF", "co 32{needles}"))
  frill = "co {wide}{wide_part(4, style)}{shaping(wide, 32, style)}"
  expect_the_same_shape(
    patches_of(sock.replace("CUFF", frill + needles)).last_items(plain.size),
    plain,
  )
}

test "a frill can be drawn whatever is done after it" (seed: u64) {
  set_time_limit(120s)
  frill = each("co 40, next, k2tog to end", "co 20, next, (k1, co 1) x20")
  move = each("next", "turn")
  played = lesson_of("{frill}, {move}\n{teacher.directions(seed, 30)}")
  for patch in shape.settle(mesh.of_lesson(played)).patches {
    expect patch.center.is_finite() and patch.across.is_finite() and patch.up.is_finite()
  }
}
