// The panel that shows the whole fabric as it grows, from two sides.
import vectors { Vec3, vec3 }
import ./lesson { Lesson }
import ./looks { Look, Tint }
import ./mesh { Course, Knot }
import ./pacing { Beat, change_time }
import ./rack { needle_class }
import ./shape { Shape }
import ./surface { Patch, Point }
import ./svg { Track, label, number, shown }

// Thousands of stitches show at once, so each is a single path. With <use>, playback stutters.
const knit_outline = "M0-.9Q-.7-.3-.5 .8Q-.1 .7 0 .3Q.1 .7 .5 .8Q.7-.3 0-.9V.3"
const purl_outline = "M-.55-.6Q0-.3 .55-.6V.5Q0 .9-.55 .5z"

// Three directions at right angles. `toward` points at the viewer.
data Camera { right: Point, down: Point, toward: Point }

fn Camera.new(toward: Point, down: Point) -> Camera {
  right = toward.cross(down).normalize_or_zero()
  Camera {
    right,
    down: right.cross(toward).normalize_or_zero(),
    toward: toward.normalize_or_zero(),
  }
}

// A camera's view of the fabric, placed in the panel.
data View { camera: Camera, scale: F64, x: F64, y: F64 }

// A knot with its place, the times when it's on a needle, and the knot that takes it off.
data Mark {
  knot: read Knot,
  patch: Patch,
  look: Look,
  needle: Size?,
  from: Int,
  until: Int?,
  above: Size? = none,
}

pub fn draw(lesson: Lesson, beats: [Beat], looks: [Look]) -> Text {
  knots = mesh.of_lesson(lesson)
  if knots.is_empty() { return "" }

  Shape { patches, growth } = shape.settle(knots)
  marks = marks_of(lesson, beats, looks, knots, patches)
  (held, worn) = cameras(growth, heel_or_join(lesson, marks, mesh.first_round(knots)))
  (first, second) = (extent(held, patches), extent(worn, patches))

  // Both views have one scale, and share the panel's width.
  width = first.width + second.width
  scale = min(min(570.0 / width, 390.0 / max(first.height, second.height)), 44.0)
  margin = (636.0 - width * scale) / 3.0
  first_middle = margin + first.width * scale / 2.0
  second_middle = 636.0 - margin - second.width * scale / 2.0
  first.view(held, scale, first_middle).draw(marks)
    + second.view(worn, scale, second_middle).draw(marks)
    + "<text class='note middle' x='{number(max(first_middle, 70.0))}' y='26'>As you hold it</text>"
    + "<text class='note middle' x='{number(min(second_middle, 540.0))}' y='26'>From the side, cast-on up</text>"
    + legend(looks)
}

fn marks_of(
  lesson: Lesson,
  beats: [Beat],
  looks: [Look],
  knots: [Knot],
  patches: [Patch],
) -> List<Mark> {
  var marks = List<Mark>(), scene = 0
  for at, knot in knots {
    while lesson.scenes[scene].end_of_stitches <= knot.step { scene += 1 }
    from = change_time(knot.maneuver, beats[knot.step])
    needle: Size? = if knot.maneuver == :bind_off {
      none
    } else {
      lesson.scenes[scene].right.needle
    }

    marks.push(Mark {
      knot,
      patch: patches[at],
      look: looks[knot.loop_id],
      needle,
      from,
      until: none,
    })

    if knot.maneuver != :pick_up {
      for parent in knot.below {
        marks[parent].until = from
        marks[parent].above = at
      }
    }
  }

  marks
}

// The first looks at the heel from behind and above the work, and the second at its profile.
fn cameras(up: Point, back: Point) -> (Camera, Camera) {
  facing =
    at_right_angles(back, up) else at_right_angles(vec3(0.0, 0.0, 1.0), up) else vec3(1.0, 0.0, 0.0)
  side = up.cross(facing)
  (Camera(facing + up * 0.75, up * -1.0), Camera(side + facing * 0.25 - up * 0.12, up))
}

// The way that the heel faces, or in a tube with no heel, the join. The heel is where rows were
// worked from the other side than the rounds.
fn heel_or_join(lesson: Lesson, marks: [Mark], first_round: Course?) -> Point {
  round = first_round else return way_faced(marks, false).0
  other_side = not marks[round.until].knot.is_right_side
  (heel, count) = way_faced(marks[round.from..], other_side)
  if count > 0 { return heel }

  // Rows before the join may be a heel too, but not if they go all around and face every way.
  (rows, row_knots) = way_faced(marks[..round.from], other_side)
  if rows.length() > F64(row_knots) / 3.0 { return rows }

  step = lesson.join?.step
  join = marks.first_where(mark => mark.knot.step == step) else panic("a round has been joined")
  join.patch.normal()
}

// Adds up the normals of the knots that were worked from one side, and counts them.
fn way_faced(marks: [Mark], is_right_side: Bool) -> (Point, Int) {
  var total = Vec3<F64>.zero(), count = 0
  for mark in marks {
    if mark.knot.is_right_side != is_right_side { continue }
    total = total + mark.patch.normal()
    count += 1
  }

  (total, count)
}

fn at_right_angles(direction: Point, axis: Point) -> Point? {
  rest = direction - axis * direction.dot(axis)
  if rest.length() < 0.1 { none } else { rest.normalize() }
}

data Extent { x: F64, y: F64, width: F64, height: F64 }

fn extent(camera: Camera, patches: [Patch]) -> Extent {
  (x, width) = spread(patches, camera.right)
  (y, height) = spread(patches, camera.down)
  Extent { x, y, width, height }
}

// The middle and the size of the fabric in one direction.
fn spread(patches: [Patch], direction: Point) -> (F64, F64) {
  var low = F64.infinity(), high = -F64.infinity()
  for patch in patches {
    low = min(low, patch.center.dot(direction))
    high = max(high, patch.center.dot(direction))
  }

  ((low + high) / 2.0, high - low + 1.5)
}

fn Extent.view(self, camera: Camera, scale: F64, middle: F64) -> View {
  View { camera, scale, x: middle - @x * scale, y: 240.0 - @y * scale }
}

// Draws from back to front, so that near stitches hide far ones.
fn View.draw(self, marks: [Mark]) -> Text {
  var pieces = List<(F64, Text)>()
  for at, mark in marks {
    if slit_beside(marks, at) is some(corners) { pieces.push(@bridge(marks, mark, corners)) }

    depth = mark.patch.center.dot(@camera.toward)
    lift = if mark.knot.maneuver == :slip { 0.3 } else { 0.0 }
    pieces.push((depth + lift, shown(mark.from, none, @stitch(mark))))
    if mark.needle is some(needle) {
      rod = "<path class='rod {needle_class(needle)}' d='M-.55 .3h1.1' transform='{@matrix(mark.patch)}'/>"
      pieces.push((depth + 0.9, shown(mark.from, mark.until, rod)))
    }
  }

  pieces.sort_by(piece => piece.0)

  // Browsers are slow to show or hide an element that has thousands of siblings.
  batches = pieces.chunks(100).map(batch => "<g>{batch.map(piece => piece.1).join("")}</g>")
  batches.join("") + @pointer(marks)
}

// The knots around the slit between a row's end and the stitch that it wrapped, once a later row
// has closed it. They go up the column of the row's end, and back down the wrapped one.
fn slit_beside(marks: [Mark], row_end: Size) -> List<Size>? {
  wrapped = try marks[row_end].knot.wrapped
  closing = try marks[wrapped].above
  var corners = marks[row_end].knot.below + [row_end], top = row_end
  for _ in 0..2 {
    top = marks[top].above else break
    corners.push(top)
  }

  corners + [closing, wrapped]
}

// The wrap's yarn fills that slit, from just behind the stitches around it. Returns its depth too.
fn View.bridge(self, marks: [Mark], row_end: Mark, corners: [Size]) -> (F64, Text) {
  var depth = F64.infinity(), from = 0
  for at in corners {
    depth = min(depth, marks[at].patch.center.dot(@camera.toward))
    from = max(from, marks[at].from)
  }

  outline = corners.map(at => @position(marks[at].patch)).join("L")
  class = "bridge {row_end.look.tint.name} light{@light(row_end.patch)}"
  (depth - 0.1, shown(from, none, "<path class='{class}' d='M{outline}z'/>"))
}

// A ring that follows the newest stitch, even where that's out of sight.
fn View.pointer(self, marks: [Mark]) -> Text {
  var track = Track(0, @position(marks[0].patch)), since = 0
  for mark in marks {
    track.glide(max(since, mark.from - 50), mark.from, @position(mark.patch))
    since = mark.from
  }

  shown(marks[0].from, none, track.around("translate", "<circle class='pointer' r='9'/>"))
}

fn View.stitch(self, mark: Mark) -> Text {
  light = @light(mark.patch)
  is_outside = light > 0
  outline = if mark.look.is_smooth == is_outside { knit_outline } else { purl_outline }

  // A slipped loop is drawn again over the row below, as one long stitch.
  var patch = mark.patch
  if mark.knot.maneuver == :slip {
    patch = Patch { ..patch, center: patch.center - patch.up * 0.5, up: patch.up * 1.8 }
  }

  "<path class='far {mark.look.tint.name} light{light}' d='{outline}' transform='{@matrix(patch)}'/>"
}

// Fabric catches more light as it faces the viewer, and none inside.
fn View.light(self, patch: Patch) -> Int {
  facing = patch.normal().dot(@camera.toward)
  if facing >= 0.0 { 1 + (facing * 4.0).to_int_clamped(0, 3) } else { 0 }
}

// Maps a unit square around the origin onto the patch, with y pointing up the fabric.
fn View.matrix(self, patch: Patch) -> Text {
  (a, b) = @project(patch.across)
  (c, d) = @project(patch.up)
  "matrix({number(a)} {number(b)} {number(c)} {number(d)} {@position(patch)})"
}

fn View.position(self, patch: Patch) -> Text {
  (x, y) = @project(patch.center)
  "{number(@x + x)} {number(@y + y)}"
}

fn View.project(self, point: Point) -> (F64, F64) {
  (point.dot(@camera.right) * @scale, point.dot(@camera.down) * @scale)
}

fn legend(looks: [Look]) -> Text {
  var text = "", x = 22
  for tint in Tint.all {
    if not looks.any(look => look.tint == tint) { continue }
    text.add("<circle class='{tint.name}' cx='{x}' cy='465' r='7' fill='currentColor'/>")
    text.add(label("note", x + 12, 470, tint.meaning))
    x += 44 + 7 * tint.meaning.size
  }

  text
}
