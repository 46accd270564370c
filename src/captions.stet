// The words on the screen: the row that's being read, and how to work each new maneuver.
import ./lesson { Lesson }
import ./maneuvers { Maneuver }
import ./messages
import ./notation { Pattern }
import ./pacing { Beat }
import ./steps { Cue }
import ./svg { Slides, escape, label, shown }

// Each line is lit for a quarter of the maneuver's slow beat.
table how_to(maneuver: Maneuver) -> [Str; 4] {
  :cast_on     => ["Hold the yarn out from the right needle.", "Twist it into a loop.", "Put the loop on the needle.", "Snug it up: that's one live stitch."]
  :knit        => ["Go into the next loop, from front to back.", "Wrap the yarn around the tip, behind the work.", "Pull a new loop through, toward you.", "Let the old loop slide off. It makes a V."]
  :purl        => ["Go into the next loop, from back to front.", "Wrap the yarn around the tip, in front of the work.", "Push a new loop through, away from you.", "Let the old loop slide off. It makes a bump."]
  :knit_wrap   => ["Lift each wrap from the front, and go into its stitch.", "Wrap the yarn around the tip, behind the work.", "Pull a new loop through the stitch and its wraps.", "Slide them off together. The collar is gone."]
  :purl_wrap   => ["Lift each wrap from behind, and go into its stitch.", "Wrap the yarn around the tip, in front of the work.", "Push a new loop through the stitch and its wraps.", "Slide them off together. The collar is gone."]
  :slip        => ["Go into the next loop, as if to purl.", "Leave the yarn alone.", "No new loop is made.", "Move the same loop to the right needle."]
  :k2tog       => ["Go into the next two loops at once, as if to knit.", "Wrap the yarn around the tip.", "Pull one new loop through both.", "Slide both off: one stitch fewer, leaning right."]
  :ssk         => ["Slip two as if to knit, return them, and go into their backs.", "Wrap the yarn around the tip.", "Pull one new loop through both.", "Slide both off: one stitch fewer, leaning left."]
  :p2tog       => ["Go into the next two loops at once, as if to purl.", "Wrap the yarn around the tip, in front of the work.", "Push one new loop through both.", "Slide both off: one stitch fewer."]
  :ssp         => ["Slip two as if to knit, return them, and go in from behind.", "Wrap the yarn around the tip, in front of the work.", "Push one new loop through both.", "Slide both off: one stitch fewer."]
  :pick_up     => ["Go into a loop at the edge of the flap.", "Wrap the yarn around the tip.", "Pull a new loop through the edge.", "It's live now, though it came from no needle."]
  :bind_off    => ["Go into the next loop.", "Wrap the yarn around the tip.", "Pull a new loop through.", "Chain it to its neighbor, off the needle for good."]
  :turn        => ["You've reached the end of the row.", "Turn the work around, so the needles change hands.", "The other side of the fabric faces you.", "The stitch that you made last comes first."]
  :short_turn  => ["Stop here, with stitches still on the left needle.", "Turn anyway. It feels wrong, but it's right.", "The unworked stitches wait on the right needle.", "The turn leaves a small gap, for a later row to close."]
  :wrap_turn   => ["Lift the next stitch on the right tip, but don't work it.", "Pass the yarn around its neck, and put it back.", "Turn the work, so the needles change hands.", "The wrap waits like a collar, and there's no gap."]
  :next_needle => ["The left needle is empty.", "Let the right needle rest, and take the empty one instead.", "Take the next needle around in your left hand.", "Carry on with the same yarn."]
  :gather      => ["The left needle is empty, so put it aside.", "Keep hold of the right needle.", "Take the next needle around in your left hand.", "Its stitches will join those that you've just worked."]
  :spare       => ["The right needle has all that it needs.", "Let it rest in the work.", "Take an empty needle in your right hand.", "Carry on with the same yarn."]
}

// The current row, with the current instruction lit.
pub fn directions(pattern: Pattern, lesson: Lesson, beats: [Beat], end: Int) -> Text {
  var slides = Slides()
  for at, step in lesson.steps {
    if at == 0 or step.cue != lesson.steps[at - 1].cue {
      slides.show(beats[at].start, row_text(pattern, step.cue, "current"))
    }
  }

  if lesson.stop is some(stop) { slides.show(end, row_text(pattern, stop.cue, "failed")) }
  slides.finish()
}

// About this many characters fit across the picture.
const row_width = 84

fn row_text(pattern: Pattern, cue: Cue, class: Str) -> Text {
  row = pattern.rows[cue.row]
  current = shortened(row.text[cue.span.from..cue.span.to], row_width)
  all_before = row.text[..cue.span.from].trim_start()
  all_after = row.text[cue.span.to..]

  // A long row is cut down to the part around the instruction.
  room = max(row_width - current.size, 0)
  before = all_before.last_bytes(max(room / 2, room - all_after.size))
  after = shortened(all_after, room - before.size)
  cut = if before.size < all_before.size { "…" } else { "" }
  pass = if cue.pass is some(pass) { ", repeat {pass.number} of {pass.of}" } else { "" }
  "<text class='row' x='20' y='35'>{cut}{escape(before)}<tspan class='{class}'>{escape(current)}</tspan>{escape(after)}</text>"
    + label("note end", 1212, 34, "line {row.line}{pass}")
}

fn shortened(text: Str, width: Int) -> Text {
  if text.size <= width { text } else { "{text.first_bytes(width)}…" }
}

// Explains each new maneuver, recaps in between, and says how the lesson ended.
pub fn commentary(pattern: Pattern, lesson: Lesson, beats: [Beat], end: Int) -> Text {
  var slides = Slides(), learned = List<Maneuver>()
  for at, beat in beats {
    if beat.pace != :slow { continue }
    maneuver = lesson.steps[at].maneuver
    learned.push(maneuver)
    slides.show(beat.start, explanation(maneuver, beat))
    slides.show(beat.end(), recap(learned))
  }

  slides.show(end, ending(pattern, lesson))
  slides.finish()
}

fn explanation(maneuver: Maneuver, beat: Beat) -> Text {
  var text = label("heading", 20, 38, "New: {maneuver.title}")
  for at, line in how_to(maneuver) {
    y = 80 + 38 * at
    light = "<rect class='light' x='12' y='{y - 23}' width='556' height='34' rx='8'/>"
    text.add(shown(beat.at(25 * at), beat.at(25 * at + 25), light))
    text.add(label("body", 22, y, "{at + 1}. {line}"))
  }

  text
}

fn recap(learned: [Maneuver]) -> Text {
  var text = label("heading", 20, 38, "You know these now")
  for at, maneuver in learned {
    text.add(label("small", 22 + 280 * (at / 9), 63 + 19 * (at % 9), "✓ {maneuver.title}"))
  }

  text
}

fn ending(pattern: Pattern, lesson: Lesson) -> Text {
  if lesson.stop is some(stop) {
    heading =
      label("heading failed", 20, 38, "The lesson stops at line {pattern.rows[stop.cue.row].line}")
    return heading + paragraph(broken_into_lines(messages.of_stop(stop, pattern).replace("`", "")))
  }

  fabric = lesson.knitter.fabric
  loops = fabric.loops
  var lines: List<Text> = [
    "Loops made: {loops.size}",
    "Worked into later stitches: {loops.count(made => made.fate is :worked_into(_))}",
    "Still on the needles: {loops.count(made => made.fate is :on_needle(_))}",
    "Bound off: {loops.count(made => made.fate is :bound_off)}",
  ]

  if not fabric.wraps.is_empty() {
    fates = fabric.wraps.map(around => fabric.fate_of_wraps(around))
    (lifted, left) =
      (fates.count(fate => fate is :lifted(_)), fates.count(fate => fate is :left(_)))
    lines.push(
      "Wraps: {lifted} lifted, {left} left, {fates.count(fate => fate is :waiting)} waiting"
    )
  }

  label("heading", 20, 38, "That's the end of the lesson") + paragraph(lines)
}

fn paragraph(lines: [Text]) -> Text {
  List.filled_by(lines.size, at => label("body", 22, 80 + 32 * at, lines[at])).join("")
}

fn broken_into_lines(text: Str) -> List<Text> {
  var lines = List<Text>()
  for word in text.words() {
    if edit lines.last() is some(line) and line.size + word.size < 56 {
      line.add(" {word}")
    } else {
      lines.push(word)
    }
  }

  lines
}
