// Acts out a slow stitch in the four quarters of its beat: the needle goes in, the yarn wraps
// around it, a new loop comes through, and the old one slides off. A slow `w&t` begins the same
// way, but takes the yarn around the old loop instead, and then turns.
import ./columns { pitch }
import ./looks { Tint }
import ./maneuvers { Maneuver }
import ./pacing { Beat, wrap_percent }
import ./svg { Track, shown }

// How far the right needle slides and dips to put its tip through the next loop.
const reach = 44
const dip = 42

// The moving parts of the right hand during one scene, in that needle's own coordinates.
pub type RightHand { hand: Track, needle: Track, yarn: Track, new_loops: Text = "" }

pub fn RightHand.new(start: Int) -> RightHand {
  RightHand {
    hand: Track(start, "0 0"),
    needle: Track(start, "0"),
    yarn: Track(start, slack_yarn()),
  }
}

// The working yarn runs from the last stitch, through a bend, and out toward the ball.
fn yarn_through(x: Int, y: Int) -> Text {
  "M{pitch} 26Q{x + 14} {y + 22} {x} {y}Q{x - 14} {y - 26} {x + 50} {y - 62}T330-200l300-140"
}

fn slack_yarn() -> Text { yarn_through(36, -6) }

pub fn RightHand.act_out(edit self, maneuver: Maneuver, beat: Beat) {
  // Casting on has no loop to go into.
  (x, y) = if maneuver == :cast_on { (0, 0) } else { (-reach, dip) }
  @hand.glide(beat.at(2), beat.at(12), "0 {y}")
  @needle.glide(beat.at(10), beat.at(23), "{x}")
  @needle.glide(beat.at(52), beat.at(66), "0")
  @hand.glide(beat.at(62), beat.at(74), "0 0")
  if maneuver == :slip { return }

  @yarn.glide(beat.at(26), beat.at(34), yarn_through(x - 20, -50))
  @yarn.glide(beat.at(34), beat.at(41), yarn_through(x - 48, 12))
  @yarn.glide(beat.at(41), beat.at(48), yarn_through(x - 14, 6))
  @yarn.glide(beat.at(52), beat.at(66), yarn_through(-8, 6))
  @yarn.glide(beat.at(75), beat.end(), slack_yarn())

  var place = Track(beat.start, "{x - 6}")
  place.glide(beat.at(52), beat.at(66), "0")
  place.glide(beat.at(75), beat.end(), "{pitch}")
  made =
    place.around("translate", fade(beat, 42, 49, "0", "1", "<use href='#loop' class='fresh'/>"))
  @new_loops.add(shown(beat.at(42), beat.end(), fade(beat, 90, 100, "1", "0", made)))
}

// The needle holds the next loop while the yarn circles its neck, and is back before the turn.
pub fn RightHand.act_out_wrap(edit self, beat: Beat) {
  @hand.glide(beat.at(2), beat.at(12), "0 {dip}")
  @needle.glide(beat.at(10), beat.at(23), "{-reach}")
  @yarn.glide(beat.at(26), beat.at(31), yarn_through(-reach + 20, 14))
  @yarn.glide(beat.at(31), beat.at(36), yarn_through(-reach - 22, 8))
  @yarn.glide(beat.at(36), beat.at(wrap_percent), yarn_through(-reach + 8, -12))
  @needle.glide(beat.at(wrap_percent), beat.at(48), "0")
  @hand.glide(beat.at(47), beat.at(54), "0 0")
  @yarn.glide(beat.at(47), beat.at(54), slack_yarn())
}

pub fn RightHand.draw(self, needle: Str, strip: Str) -> Text {
  yarn = "<g class='yarn working fresh'>{@yarn.path()}</g>"
  @hand.around("translate", yarn + @needle.around("translate", needle) + strip + @new_loops)
}

// A column on the left needle while it's worked. `order` is 1 for a decrease's second loop, which
// moves up beside the first.
pub fn old_column(maneuver: Maneuver, beat: Beat, order: Int, column: Str) -> Text {
  var place = Track(beat.start, "0 0")
  place.glide(beat.at(2), beat.at(12), "{order * 32} 0")
  if maneuver == :slip {
    place.glide(beat.at(62), beat.at(75), "{pitch} 0")
  } else {
    place.glide(
      beat.at(75),
      beat.end(),
      "{pitch - (max(maneuver.takes, 1) - 1 - order) * pitch} 24",
    )
  }

  place.around(
    "translate",
    fade(beat, 75, if maneuver == :slip { 80 } else { 96 }, "1", "0", column),
  )
}

// The column that takes its place on the right needle.
pub fn new_column(maneuver: Maneuver, beat: Beat, column: Str) -> Text {
  if maneuver == :slip { column } else { fade(beat, 78, 98, "0", "1", column) }
}

// The collar that `w&t` makes.
pub fn new_collar(beat: Beat, collar: Str) -> Text {
  shown(
    beat.start,
    none,
    if beat.pace == :slow { fade(beat, 33, wrap_percent, "0", "1", collar) } else { collar },
  )
}

// Collars that have waited since `start`, and ride up onto the needle as a slow stitch lifts them.
pub fn lifted_collars(start: Int, beat: Beat, collars: Str) -> Text {
  var place = Track(start, "0 0")
  place.glide(beat.at(12), beat.at(24), "0 -22")
  place.around("translate", collars)
}

// The strand that lies in front of the right needle while that's through the old loop. It's drawn
// over both hands, in the left needle's coordinates.
pub fn front_strand(maneuver: Maneuver, beat: Beat, tint: Tint) -> Text {
  strand = if maneuver.is_purled() or maneuver is :slip | :ssk | :wrap_turn {
    "far-leg"
  } else {
    "near-leg"
  }

  until = beat.at(if maneuver == :wrap_turn { 46 } else { 62 })
  shown(beat.at(12), until, "<use href='#{strand}' x='{-pitch}' class='{tint.name}'/>")
}

fn fade(beat: Beat, from: Int, until: Int, before: Str, after: Str, content: Str) -> Text {
  var opacity = Track(beat.start, before)
  opacity.glide(beat.at(from), beat.at(until), after)
  opacity.fading(content)
}
