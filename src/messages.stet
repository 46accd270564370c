// The words for why a lesson stops, or is refused as too large.
import ./lesson { Stop, TooLarge }
import ./notation { Pattern }
import ./steps { Cue }

pub fn of_refusal(refusal: TooLarge, pattern: Pattern) -> Text {
  limit = "{refusal.limit.most.with_commas()} {refusal.limit.noun}"
  "`{written(refusal.cue, pattern)}` would take the lesson past its limit of {limit}"
}

// Says what went wrong, as in "`k12` needs 12 stitches, but only 10 remain".
pub fn of_stop(stop: Stop, pattern: Pattern) -> Text {
  reason = match stop.trouble {
    :too_few(needed, remaining, reserved) => {
      noun = if needed == 1 { "stitch" } else { "stitches" }
      limit = if reserved > 0 { " before the last {reserved}" } else { "" }
      "needs {needed} {noun}, but {what_remains(remaining)}{limit}"
    }
    :edge_too_short(needed, remaining) =>
      "needs {needed.with_noun("loop", "loops")} along a flap's edge, but {what_remains(remaining)}"
    :left_needle_in_use(remaining) =>
      "needs an empty left needle, but it still has {remaining.with_noun("stitch", "stitches")}"
    :no_gap => "needs the gap from a short row, but the left needle has none"
    :no_wrap => "needs a wrapped stitch, but there's no wrap on the left needle"
    :third_wrap => "can't wrap the next stitch, which already has two wraps"
    :nothing_to_lift(0) => "needs a wrapped stitch, but the next one has no wrap"
    :nothing_to_lift(ahead) => "needs wrapped stitches, but there's no wrap after the first {ahead}"
    :no_other_needle => "needs another needle with stitches on it, but there isn't one"
  }

  pass = if stop.cue.pass is some(pass) { " (repeat {pass.number} of {pass.of})" } else { "" }
  "`{written(stop.cue, pattern)}` {reason}{pass}"
}

fn what_remains(count: Int) -> Text {
  match count {
    0 => "none remain"
    1 => "only 1 remains"
    else => "only {count} remain"
  }
}

fn written(cue: Cue, pattern: Pattern) -> Str {
  pattern.rows[cue.row].text[cue.span.from..cue.span.to]
}
