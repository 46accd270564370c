// Checks that the picture acts out the first use of each maneuver, and hurries through the rest.
import ./model { is_move, loops_used }
import ./samples { small_sock, small_wrapped_heel }
import ./screening
import ./teacher
import ./viewer { Panel, Place, Seen, panel, rounded, words_in }

// One step, as the close-up shows it.
data Clip { hands: read Panel, maneuver: Maneuver, beat: Beat }

fn Clip.time(self, percent: Int) -> F64 { F64(@beat.start) + F64(@beat.length * percent) / 100.0 }

fn Clip.frame(self, percent: Int) -> List<Seen> { @hands.at(@time(percent)) }

fn Clip.needle(self, name: Str, percent: Int) -> Place? {
  @frame(percent).first_where(seen => seen.name == name)?.place
}

fn Clip.right_needle(self, percent: Int) -> Place {
  @needle("right-needle", percent) else panic("the right hand always has a needle")
}

fn distance(from: Place, to: Place) -> F64 { (to.x - from.x).hypot(to.y - from.y) }

// Where the needles cross.
const home = Place { x: 290.0, y: 160.0 }

// How many loops of the left needle, or of a flap's edge, the right needle is through.
fn Clip.loops_entered(self, percent: Int) -> Int {
  needle = @right_needle(percent)
  @frame(percent).count(seen => {
    depth = match seen.name {
      "loop" => 24.0
      "sideways" => 44.0
      else => return false
    }

    place = seen.place
    opening = Place { x: place.x + place.c * depth, y: place.y + place.d * depth }
    (along, across) = opening.seen_from(needle)
    is_on_left = place.b < 0.0
    is_on_left and along > -34.0 and across.abs() < 8.0  // The tip is at -34.
  })
}

fn Clip.yarn(self, percent: Int) -> List<Int> {
  yarn =
    @frame(percent).first_where(seen => seen.color.contains("working")) else panic("there's yarn")
  yarn.outline.map(value => rounded(value))
}

// The loops and chains that were there before the step, or that it leaves.
fn Clip.settled(self, percent: Int) -> List<Seen> {
  @frame(percent).filter(seen => seen.name is "loop" | "chain" and seen.class != "fresh")
}

fn Clip.fresh(self, percent: Int) -> List<Seen> {
  @frame(percent).filter(seen => seen.class == "fresh")
}

// The strand of the old loop that lies in front of the right needle, which shows the way in.
table strand_in_front(maneuver: Maneuver) -> Str? {
  :knit or :knit_wrap or :k2tog or :bind_off => "near-leg"
  :purl or :purl_wrap or :slip or :ssk or :p2tog or :ssp => "far-leg"
  else                                       => none
}

fn Clip.expect_a_slow_stitch(self) {
  entered = if @maneuver == :pick_up { 1 } else { loops_used(@maneuver) }
  makes_a_loop = @maneuver != :slip

  // The needle goes in.
  expect @loops_entered(0) == 0 and distance(@right_needle(0), home) < 0.5
  expect [25, 50].map(percent => @loops_entered(percent)) == [entered, entered]
  expect @frame(40).first_where(seen => seen.name.ends_with("-leg"))?.name
    == strand_in_front(@maneuver)

  // The yarn wraps around it.
  expect @yarn(25) == @yarn(0) and @fresh(25).is_empty()
  expect (@yarn(34) != @yarn(25) and @yarn(41) != @yarn(34) and @yarn(48) != @yarn(41))
    == makes_a_loop

  // The needle comes back out with a new loop, while the old ones stay as they were.
  for percent in [50, 60, 74] {
    expect @fresh(percent).size == Int(makes_a_loop)
    expect @fresh(percent).all(made => distance(made.place, @right_needle(percent)) < 7.0)
    expect @settled(percent).map(seen => (seen.class, seen.opacity))
      == @settled(0).map(seen => (seen.class, seen.opacity))
  }

  expect @loops_entered(74) <= Int(not makes_a_loop) and distance(@right_needle(74), home) < 0.5

  // The old loops fade away as the new one settles, or a slipped one is carried across.
  fading = @settled(87).count(seen => seen.opacity < 1.0)
  expect fading == if makes_a_loop { loops_used(@maneuver) + 1 } else { 0 }
  if not makes_a_loop {
    expect @settled(74).any(seen => distance(seen.place, home) < 6.0)
  }

  for percent in 0..96 by 4 {
    expect distance(@right_needle(percent), @right_needle(percent + 4)) < 25.0
  }
}

// How solid each collar on the left needle's next loop is, and how far below the needle.
fn Clip.next_collars(self, percent: Int) -> List<(F64, Int)> {
  needle = @needle("left-needle", percent) else panic("the left hand has a needle")
  @frame(percent)
    .filter(seen => seen.name == "collar" and rounded(seen.place.seen_from(needle).0) == -46)
    .map(seen => (seen.opacity, rounded(seen.place.seen_from(needle).1)))
}

// The collars rise from the loop's neck to the needle, and slide off with the loop.
fn Clip.expect_a_slow_lift(self) {
  (before, lifted) = (@next_collars(0), @next_collars(50))
  expect before.size > 0 and before.all(collar => collar.1 > 14)
  expect lifted.size == before.size and lifted.all(collar => collar.1.abs() < 7)
  expect @frame(87).count(seen => seen.name == "collar" and seen.opacity < 1.0) == before.size
}

// The yarn circles the next loop, which gains a collar but isn't worked. The turn comes after that.
// The loop may have one already, from a step that was skipped.
fn Clip.expect_a_slow_wrap(self, earlier_wraps: Int) {
  expect [0, 25, 40, 58].map(percent => @loops_entered(percent)) == [0, 1, 1, 0]
  expect @yarn(25) == @yarn(0) and @yarn(32) != @yarn(25) and @yarn(38) != @yarn(32)
  collars = [(1.0, 27), (1.0, 16)]
  expect @next_collars(25) == collars[..earlier_wraps]
  expect @next_collars(50) == collars[..=earlier_wraps]
  expect @fresh(50).is_empty()
  expect @settled(58).map(seen => seen.place) == @settled(0).map(seen => seen.place)

  half = @beat.length / 2
  Clip { ..self, beat: Beat { ..@beat, start: @beat.start + half, length: half } }.expect_a_move()
}

// The needles leave in the first half of a move, and the next ones arrive in the second.
fn Clip.expect_a_move(self) {
  is_turn = @maneuver is :turn | :short_turn | :wrap_turn
  for (name, is_changed) in [
    ("left-needle", @maneuver is :next_needle | :gather),
    ("right-needle", @maneuver is :next_needle | :spare),
  ] {
    for (percent, away) in [
      (10, 0.0),
      (35, 0.5),
      (45, 5.0 / 6.0),
      (55, 5.0 / 6.0),
      (65, 0.5),
      (90, 0.0),
    ] {
      // After picking up, the left hand is empty.
      place = @needle(name, percent) else {
        expect name == "left-needle" and percent < 50
        continue
      }

      width = place.a / 10.0.to_radians().cos()
      expect (width - if is_turn { 1.0 - away } else { 1.0 }).abs() < 0.02
      expect (distance(place, home) - if is_changed { 360.0 * away } else { 0.0 }).abs() < 5.0
    }
  }
}

// Returns the maneuvers that were acted out.
fn expect_first_uses_acted_out(source: Str, from_line: Int = 1) -> Set<Maneuver> {
  shown = screening.of(source, from_line)
  (hands, commentary) = (panel(shown.film, "hands"), panel(shown.film, "commentary"))
  var met = Set<Maneuver>()
  for at in shown.first..shown.beats.size {
    moment = shown.model.moments[at]
    clip = Clip { hands, maneuver: moment.maneuver, beat: shown.beats[at] }
    is_new = met.add(moment.maneuver)
    expect words_in(clip.frame(40)).ends_with("|Slowly, the first time") == is_new
    if is_new and moment.maneuver == :wrap_turn {
      wrapped = moment.waiting[moment.waiting.size - 1]
      clip.expect_a_slow_wrap(moment.waiting.count(id => id == wrapped) - 1)
    } else if is_move(moment.maneuver) {
      clip.expect_a_move()
    } else if is_new {
      clip.expect_a_slow_stitch()
      if moment.maneuver is :knit_wrap | :purl_wrap { clip.expect_a_slow_lift() }
    } else {
      expect distance(clip.right_needle(40), home) < 0.5
    }

    if not is_new { continue }
    expect clip.beat.length >= 5000

    // Each line of the explanation is lit in turn.
    for line in 0..4 {
      frame = commentary.at(clip.time(25 * line + 12))
      expect words_in(frame).starts_with("New: {moment.maneuver.title}|")
      [light] = frame.filter(seen => seen.class == "light")[..] else panic("one line is lit")
      lit = frame.filter(seen => seen.name == "words" and 0.0 < seen.place.y - light.place.y < 34.0)
      expect lit.size == 1 and lit[0].words.starts_with("{line + 1}. ")
    }
  }

  met
}

test "each of the eighteen maneuvers is acted out and explained in its slow beat" {
  met = expect_first_uses_acted_out(small_sock)
  expect met.size == 15 and met.union(expect_first_uses_acted_out(small_wrapped_heel)).size == 18
}

test "the first wrap that's shown may be its stitch's second" {
  _ = expect_first_uses_acted_out("co 2, turn, w&t, turn\nw&t", 2)
}

test "a first use is acted out wherever it comes, even in the middle of a repeat" (seed: u64) {
  set_time_limit(120s)
  _ = expect_first_uses_acted_out(teacher.directions(seed, 20))
}

test "from a later line, the first use that's shown is acted out, whatever was skipped" (
  seed: u64,
) {
  set_time_limit(120s)
  source = teacher.directions(seed, 20)
  _ = expect_first_uses_acted_out(source, screening.later_line(source, seed))
}
