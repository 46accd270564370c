// Checks whole lessons against the model.
import ./fabric { Fate, LoopId, needle_name }
import ./lesson
import ./listing
import ./maneuvers { Maneuver }
import ./model { Model, Needle }
import ./notation { Pattern }
import ./samples { flat_heel, heel, wrapped_heel }
import ./start
import ./teacher

fn expect_to_match_the_model(source: Str) {
  pattern = notation.parse(source)
  played = lesson.play(pattern)
  expected = model.of(pattern)

  expect played.stop == expected.stop
  expect played.steps.map(step => (step.maneuver, step.cue, step.loop_id))
    == expected.moments.map(moment => (moment.maneuver, moment.cue, moment.loop_id))

  knitter = played.knitter
  needles = knitter.fabric.needles
  ring = ([knitter.left] + knitter.resting).map(id => Needle { id, loops: needles[id].reversed() })
    + [Needle { id: knitter.right, loops: needles[knitter.right] }]
  expect ring == expected.needles()
  expect knitter.fabric.loops.map(made => (made.through.reversed(), made.fate))
    == List.filled_by(expected.made.size, id => (expected.made[id].through, expected.fate(id)))
  expect listing.describe(pattern, played) == expected.listing(pattern)

  for line in 1..=source.lines().size {
    expect start.steps_before(played, pattern, line) == expected.done_before(pattern, line)
  }
}

// What `--loops` should say.
fn Model.listing(self, pattern: Pattern) -> Text {
  var lines = List<Text>()
  for id, made in @made {
    moment = @moments.first_where(moment => moment.loop_id == id) else panic("a step made it")
    through = if made.through.is_empty() { "" } else { " through {numbers(made.through.sorted())}" }
    fate = match @fate(id) {
      :on_needle(needle) => "on needle {needle_name(needle)}"
      :worked_into(later) => "worked into {later + 1}"
      :bound_off => "bound off"
    }

    line = pattern.rows[moment.cue.row].line
    lines.push("loop {id + 1}: {made.maneuver.name}{through} (line {line}), {fate}")
  }

  for at, wrap in @wraps {
    how = if @is_lifted(wrap) { "lifted into" } else { "left under" }
    fate = wrap.into.map(later => "{how} {later + 1}") else "waiting"
    line = pattern.rows[wrap.cue.row].line
    lines.push("wrap {at + 1}: around {wrap.around + 1} (line {line}), {fate}")
  }

  for needle in @needles().sorted_by(needle => needle.id) {
    to_tip = if needle.id == @right.id { needle.loops } else { needle.loops.reversed() }
    if not to_tip.is_empty() {
      lines.push("needle {needle_name(needle.id)}: {numbers(to_tip)}")
    }
  }

  lines.join("\n") + "\n"
}

fn numbers(ids: [LoopId]) -> Text { ids.map(id => "{id + 1}").join(" ") }

// Each loop has just one fate.
fn Model.fate(self, id: Int) -> Fate {
  var fates = List<Fate>()
  if @made[id].maneuver == :bind_off { fates.push(:bound_off) }
  for needle in @needles() {
    if needle.loops.has(id) { fates.push(:on_needle(needle.id)) }
  }

  for later, made in @made {
    if made.maneuver != :pick_up and made.through.has(id) { fates.push(:worked_into(later)) }
  }

  expect fates.size == 1
  fates[0]
}

test "a lesson matches the model, and stops only where the model does" (seed: u64) {
  set_time_limit(120s)
  expect_to_match_the_model(teacher.directions(seed, each(10, 80)))
}

test "the examples match the model" {
  expect_to_match_the_model(each(heel, flat_heel, wrapped_heel))
}

test "a turned heel's gussets match the model, however many stitches are picked up" {
  turned = heel.cut_text("First gusset edge").0
  count = each(1..11)
  expect_to_match_the_model(
    "{turned}sl1, k to end, pu {count}, next, k to end, gather, k to end, spare, pu {10 - count % 10}"
  )
}

// A change to the teacher could otherwise leave the tests above with little to try.
test "the made-up lessons have every maneuver and every kind of stop" {
  set_time_limit(120s)
  var used = Set<Maneuver>(), troubles = Set<Text>()
  for seed in 0..120 {
    expected = model.of(notation.parse(teacher.directions(u64(seed), 20)))
    for moment in expected.moments { used.add(moment.maneuver) }
    if expected.stop is some(stop) { troubles.add("{stop.trouble}".cut('(').0) }
  }

  expect Maneuver.all.filter(maneuver => not used.has(maneuver)) == []
  expect troubles.keys().sorted() == [
    "edge_too_short", "left_needle_in_use", "no_gap", "no_other_needle", "no_wrap",
    "nothing_to_lift", "third_wrap", "too_few",
  ]
}
