import ./lesson
import ./listing
import ./messages
import ./notation
import ./samples { flat_heel }
import ./viewer { film_of, long_after, words }

test "the timeline is as long as the lesson, and marks each new maneuver" {
  film = film_of("co 1, turn, k1, turn")
  expect film.contains("data-seconds='18.9'") and film.contains("dur='18900ms'")
  expect new_marks(film) == ["24", "415", "806"]
}

fn new_marks(film: Str) -> List<Text> {
  film.split_text("<circle class='new-mark' cx='").list()[1..].map(rest => "{rest.cut('\'').0}")
}

test "the timeline counts from the line that the picture starts at" {
  film = film_of("co 1, turn, p1\nturn, k1, turn", 2)
  expect film.contains("data-seconds='12.9'") and film.contains("dur='12900ms'")
  expect new_marks(film) == ["24", "597"]
}

test "with no step left to play, the picture is just its last frame" {
  source = "co 3, turn, k2, w&t, sl1\n{each("k5\np3", "k to last 1\nk to last 1")}"
  (whole, still) = (film_of(source), film_of(source, each(2, 3)))
  expect not still.contains("<set") and not still.contains("<animate")
  expect still.contains("data-seconds='0'")
  for id in ["directions", "hands", "commentary", "fabric", "rack"] {
    expect viewer.panel(still, id).looks_at(0.0)
      == viewer.panel(whole, id).looks_at(F64(long_after))
  }
}

test "a later start says what it has shown, but counts the whole lesson" {
  source = "co 3, turn\nrepeat 2\nk1, w&t\np1, turn\nend"
  film = film_of(source, 4)
  expect words(film, "directions", 0) == "p1|, turn|line 4, repeat 1 of 2"
  expect words(film, "commentary", 0).starts_with("New: Purl|")
  expect words(film, "directions", 12_000) == "k1|, w&t|line 3, repeat 2 of 2"
  expect words(film, "commentary", 24_000)
    == "You know these now|✓ Purl|✓ Turn|✓ Knit|✓ Wrap and turn"
  expect words(film, "commentary", long_after) == words(film_of(source), "commentary", long_after)
}

table Phrase  | text: Str {
  cast_on     | "co 2"
  knit        | "k1"
  slip        | "sl1"
  purl_across | "p to end"
  decrease    | "ssk"
  close_gap   | "k to 1 before gap, k2tog"
  pick_up     | "k to end, pu 1"
  bind_off    | "bo"
  turn        | "turn"
  wrap        | "w&t"
  wrap_next   | "k to end, next, w&t"
  lift        | "k to wrap, kw"
  full_turn   | "k to end, turn"
  next        | "k to end, next"
  gather      | "sl to end, gather"
  spare       | "spare"
}

type Phrases = List<Phrase> where it.size <= 12

test "any lesson can be drawn, however odd its fabric" (phrases: Phrases) {
  set_time_limit(120s)
  var source = "co 3"
  for phrase in phrases {
    longer = "{source}\n{phrase.text}"
    if lesson.play(notation.parse(longer)).stop is none { source = longer }
  }

  drawn = film_of(source)
  expect not drawn.contains("NaN") and not drawn.contains("inf")
}

test "damaged directions are refused or played, with no panic" (position: u16, new_byte: u8?) {
  var input = copy flat_heel.bytes
  index = Int(position) % input.size
  if new_byte is some(byte) { input[index] = byte } else { input.truncate(index) }
  pattern = notation.parse(input.utf8_lossy()) catch _ { return }
  played = lesson.play(pattern)
  _ = listing.describe(pattern, played)
  _ = captions.directions(pattern, played, pacing.schedule(played.steps, 0), 0)
  _ = played.stop.map(stop => messages.of_stop(stop, pattern))
}

expect heading("Heel").contains("font-size='30'")
expect heading("Heel ".repeat(20)).contains("font-size='14'")
