// The panel that shows the two needles in the knitter's hands.
//
// The origin is where the needles cross. Each needle carries a strip of columns, which are a live
// loop and the stitches below it, and both strips slide to the right as stitches are worked.
import ./columns { Columns, collar, collars, pitch }
import ./fabric { NeedleId, needle_name }
import ./lesson { Lesson }
import ./looks { Look }
import ./maneuvers { Maneuver }
import ./motions { RightHand }
import ./pacing { Beat, change_time, moving_part, scene_start }
import ./rack { needle_class }
import ./scenes { HeldLoop, Scene }
import ./svg { Slides, Track, label, shown }

// One scene, with all that's needed to draw it.
data Shot { lesson: read Lesson, beats: [Beat], scene: read Scene, columns: Columns, start: Int }

pub fn draw(lesson: Lesson, beats: [Beat], looks: [Look]) -> Text {
  var scenes = Slides(), sides = Slides()
  for scene in lesson.scenes {
    start = scene_start(scene, beats)
    is_right_side = scene.is_right_side(lesson.join)
    columns = Columns { loops: lesson.knitter.fabric.loops, looks, is_right_side }
    scenes.show(start, Shot { lesson, beats, scene, columns, start }.draw())
    side = if is_right_side { "Right side facing you" } else { "Wrong side facing you" }
    sides.show(start, label("note", 16, 26, side))
  }

  "<g transform='translate(290 160)'>{scenes.finish()}</g>"
    + "<rect x='1' y='304' width='578' height='80' fill='url(#fade)'/>{sides.finish()}{pace_badge(beats)}"
}

fn pace_badge(beats: [Beat]) -> Text {
  var slides = Slides()
  for beat in beats {
    slides.show(beat.start, match beat.pace {
      :slow => label("note end", 564, 26, "Slowly, the first time")
      :steady | :skipped => ""
      :quick => label("note end", 564, 26, "Repeating »")
    })
  }

  if beats.last() is some(last) { slides.show(last.end(), "") }
  slides.finish()
}

fn Shot.draw(self) -> Text {
  left = @transition([:next_needle, :gather], "0", "-360").around("translate", @left_hand())
  right = @transition([:next_needle, :spare], "0", "360").around("translate", @right_hand())
  both =
    "<g transform='rotate(-10)'>{left}</g><g transform='rotate(10)'>{right}</g>" + @front_strands()
  @transition([:turn, :short_turn, :wrap_turn], "1 1", "0 1").around("scale", both)
}

// A slow step has a strand if it goes into a loop on the left needle, which a pick-up doesn't.
fn Shot.front_strands(self) -> Text {
  var text = ""
  for at in @scene.first_step..@scene.end() {
    step = @lesson.steps[at]
    if @beats[at].pace != :slow or step.maneuver == :pick_up { continue }
    nearest = step.entered(@lesson.knitter.fabric).last() else continue
    strand = motions.front_strand(step.maneuver, @beats[at], @columns.looks[nearest].tint)
    text.add("<g transform='rotate(-10)'>{strand}</g>")
  }

  text
}

// The beat of the `w&t` that closes the scene, if one does.
fn Shot.wrap_beat(self) -> Beat? {
  if @scene.move_after == :wrap_turn { @beats[@scene.end_of_stitches] } else { none }
}

// Goes from `away` to `present` as the scene opens with one of these moves, and back as it closes.
fn Shot.transition(self, moves: [Maneuver], present: Str, away: Str) -> Track {
  var track = Track(@start, present)
  if @scene.move_before is some(move) and moves.has(move) {
    track = Track(@start, away)
    track.glide(@start, moving_part(move, @beats[@scene.first_step - 1]).at(80), present)
  }

  if @scene.move_after is some(move) and moves.has(move) {
    beat = moving_part(move, @beats[@scene.end_of_stitches])
    track.glide(beat.at(20), beat.at(50), away)
  }

  track
}

fn Shot.left_hand(self) -> Text {
  loops = @scene.left.loops
  var strip = "", slide = Track(@start, "0"), passed = 0, edge_time: Int? = none
  for at in @scene.first_step..@scene.end_of_stitches {
    step = @lesson.steps[at]
    time = change_time(step.maneuver, @beats[at])

    // Once the left needle is empty, a flap's edge can take its place.
    if step.maneuver == :pick_up {
      edge_time = edge_time else @beats[at].start
      edge = @columns.edge_under(step.made(), -pitch * (passed + 1))
      strip.add(@until_worked(edge_time else @start, at, 0, edge))
      passed += 1
    }

    for order in 0..step.maneuver.takes {
      column = if step.maneuver.lifts_wraps() and @beats[at].pace == :slow {
        @lifting(loops[passed], -(passed + 1), @beats[at])
      } else {
        @waiting(loops[passed], -(passed + 1))
      }

      strip.add(@until_worked(@start, at, order, column))
      passed += 1
    }

    slide.glide(time, @beats[at].end(), "{pitch * passed}")
  }

  for slot in passed..loops.size { strip.add(@waiting(loops[slot], -(slot + 1))) }

  if @wrap_beat() is some(beat) {
    strip.add(motions.new_collar(beat, collar(loops[passed].wraps, -pitch * (passed + 1))))
  }

  stick = needle(@scene.left.needle, "left", -250)
  shown(0, edge_time, stick) + slide.around("translate", strip)
}

// Shows a column on the left until the step at `at` has used it.
fn Shot.until_worked(self, from: Int, at: Int, order: Int, column: Str) -> Text {
  beat = @beats[at]
  if beat.pace != :slow { return shown(from, beat.start, column) }

  shown(from, beat.start, column) + shown(
    beat.start,
    beat.end(),
    motions.old_column(@lesson.steps[at].maneuver, beat, order, column),
  )
}

fn Shot.right_hand(self) -> Text {
  var strip = "", slide = Track(@start, "0"), hand = RightHand(@start), taken = 0
  for slot, held in @scene.right.loops { strip.add(@waiting(held, slot + 1)) }

  for at in @scene.first_step..@scene.end_of_stitches {
    step = @lesson.steps[at]
    done = at - @scene.first_step
    time = change_time(step.maneuver, @beats[at])
    var column = @columns.draw(step.made(), -pitch * done)
    if step.maneuver == :slip {
      column.add(collars(@scene.left.loops[taken].wraps, -pitch * done))
    }

    taken += step.maneuver.takes
    if @beats[at].pace == :slow {
      hand.act_out(step.maneuver, @beats[at])
      column = motions.new_column(step.maneuver, @beats[at], column)
    }

    strip.add(shown(time, none, column))
    slide.glide(time, @beats[at].end(), "{pitch * (done + 1)}")
  }

  if @wrap_beat() is some(beat) and beat.pace == :slow { hand.act_out_wrap(beat) }

  stick = needle(@scene.right.needle, "right", 250)
  hand.draw(stick, slide.around("translate", strip))
}

// A column that was there when the scene began. Slots count outward from the tips, and are negative
// on the left.
fn Shot.waiting(self, held: HeldLoop, slot: Int) -> Text {
  x = pitch * slot
  var column = @columns.draw(held.id, x) + collars(held.wraps, x)
  if held.has_gap_on_left { column.add("<use href='#gap' x='{x - pitch / 2}'/>") }
  if held.has_gap_on_right { column.add("<use href='#gap' x='{x + pitch / 2}'/>") }
  column
}

// The same, for a column whose wraps are lifted slowly.
fn Shot.lifting(self, held: HeldLoop, slot: Int, beat: Beat) -> Text {
  @waiting(HeldLoop { ..held, wraps: 0 }, slot)
    + motions.lifted_collars(@start, beat, collars(held.wraps, pitch * slot))
}

fn needle(id: NeedleId, hand: Str, label_x: Int) -> Text {
  "<g class='{needle_class(id)}'><use href='#{hand}-needle'/>{label("letter middle", label_x, -26, needle_name(id))}</g>"
}
