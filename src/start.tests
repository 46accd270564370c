import ./lesson
import ./notation

// How many steps are before each line of the directions.
fn starts(source: Str) -> List<Int> {
  pattern = notation.parse(source)
  played = lesson.play(pattern)
  List.filled_by(source.lines().size, at => steps_before(played, pattern, at + 1))
}

test "a line with no instruction starts where the next one does" {
  expect starts("title: A flap\nco 2, turn\n# A row\n\nrepeat 2\nk2, turn\nend\nbo")
    == [0, 0, 3, 3, 3, 3, 9, 9]
}

test "a line inside repeats starts on the first pass of each" {
  expect starts("co 1\nrepeat 2\nturn\nrepeat 3\nco 1\nco 2\nend\nturn\nend\nturn")
    == [0, 1, 1, 2, 2, 3, 11, 11, 23, 23]
}

test "a line starts on its first pass even if it works nothing until a later one, or ever" {
  expect starts("co 2, turn\nrepeat 2\nco 1, k to end, turn\nk to last 3\nend") == [0, 3, 3, 7, 13]
  expect starts("co 2\nrepeat 3\nco 1\nk to end\nend\nturn") == [0, 2, 2, 3, 5, 5]
}

test "every step is before a line that the lesson stops at or doesn't reach" {
  expect starts("co 3, turn\nk5\np3") == [0, 4, 4]
  expect starts("co 3, turn\nk1, k5\np3") == [0, 4, 5]
  expect starts("k1\nco 1") == [0, 0]
}
