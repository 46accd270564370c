import ./lesson
import ./notation

fn beats_of(source: Str, first: Size = 0) -> List<Beat> {
  schedule(lesson.play(notation.parse(source)).steps, first)
}

fn paces(source: Str, first: Size = 0) -> Text {
  beats_of(source, first).map(beat => beat.pace.name).join(" ")
}

expect paces("co 3, turn, k2, k1") == "slow quick quick slow slow quick steady"

test "a new maneuver is slow even inside a repeat" {
  expect paces("co 4, turn\n(k1, p1) x2").ends_with(" slow slow quick quick")
}

test "the first turn partway is new, even if the same instruction has already turned at an end" {
  expect paces("co 2, turn\nrepeat 2\nk2, co 1, turn\nend").ends_with(" quick slow")
}

test "wrapping and lifting don't count as having shown a turn, a knit or a purl" {
  expect paces("co 2, next, w&t, turn, kw, w&t, turn, pw, turn, k1, p1")
    == "slow quick slow slow slow slow steady slow slow steady slow slow"
}

test "a repeat gathers speed" {
  expect beats_of("co 10").map(beat => beat.length) == [6000, 240, 160, 120, 96, 80, 68, 60, 60, 60]
}

expect beats_of("k1") == []

test "skipped steps take no time, and don't count as having shown a maneuver or an instruction" {
  source = "co 1\nrepeat 2\nturn, k1\nturn, k1\nend"
  expect paces(source, 3) == "skipped skipped skipped slow slow steady steady quick quick"
  expect beats_of(source, 3)[..5].map(beat => beat.end()) == [0, 0, 0, 6000, 12_000]
}
