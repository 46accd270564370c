import ./lesson
import ./listing
import ./notation
import ./viewer { film_of }

test "the timeline is as long as the lesson, and marks each new maneuver" {
  film = film_of("co 1, turn, k1, turn")
  expect film.contains("data-seconds='18.9'") and film.contains("dur='18900ms'")
  expect film.split_text("<circle class='new-mark' cx='")
      .list()[1..]
      .map(rest => "{rest.cut('\'').0}")
    == ["24", "415", "806"]
}

table Phrase  | text: Str {
  cast_on     | "co 2"
  knit        | "k1"
  slip        | "sl1"
  purl_across | "p to end"
  decrease    | "ssk"
  close_gap   | "k to 1 before gap, k2tog"
  pick_up     | "k to end, pu 1"
  bind_off    | "bo"
  turn        | "turn"
  wrap        | "w&t"
  wrap_next   | "k to end, next, w&t"
  lift        | "k to wrap, kw"
  full_turn   | "k to end, turn"
  next        | "k to end, next"
  gather      | "sl to end, gather"
  spare       | "spare"
}

type Phrases = List<Phrase> where it.size <= 12

test "any lesson can be drawn, however odd its fabric" (phrases: Phrases) {
  set_time_limit(120s)
  var source = "co 3"
  for phrase in phrases {
    longer = "{source}\n{phrase.text}"
    if lesson.play(notation.parse(longer)).stop is none { source = longer }
  }

  drawn = film_of(source)
  expect not drawn.contains("NaN") and not drawn.contains("inf")
}

const practice_heel: [u8] = embed "../examples/flat-heel.knit"

test "damaged directions are refused or played, with no panic" (position: u16, new_byte: u8?) {
  var input = copy practice_heel
  index = Int(position) % input.size
  if new_byte is some(byte) { input[index] = byte } else { input.truncate(index) }
  pattern = notation.parse(input.utf8_lossy()) catch _ { return }
  played = lesson.play(pattern)
  _ = listing.describe(pattern, played)
  _ = captions.directions(pattern, played, pacing.schedule(played.steps), 0)
  _ = played.stop.map(stop => stop.message(pattern))
}

expect heading("Heel").contains("font-size='30'")
expect heading("Heel ".repeat(20)).contains("font-size='14'")
