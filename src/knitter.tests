fn Knitter.work(edit self, maneuver: Maneuver, count: Int) {
  for _ in 0..count { _ = @stitch(maneuver) }
}

// The loops on the left needle, in the order that they'll be worked.
fn Knitter.coming(self) -> List<LoopId> { @fabric.needles[@left].reversed() }

// Loops 0 to 5, two on each of three needles, with the first needle in the left hand.
fn joined_round() -> Knitter {
  var knitter = Knitter()
  for _ in 0..3 {
    knitter.work(:cast_on, 2)
    knitter.take_spare()
  }

  knitter.next_needle()
  knitter
}

test "a turn partway leaves the unworked loops waiting on the right needle" {
  var knitter = Knitter()
  knitter.work(:cast_on, 4)
  expect knitter.turn() == :turn
  expect knitter.coming() == [3, 2, 1, 0]
  knitter.work(:purl, 3)
  expect knitter.turn() == :short_turn
  expect knitter.coming() == [6, 5, 4]
  expect knitter.fabric.needles[knitter.right] == [0]
  expect knitter.is_front
}

test "a round comes back to its first loop" {
  var knitter = joined_round()
  for first in [0, 2, 4, 6] {
    expect knitter.coming() == [first, first + 1]
    knitter.work(:knit, 2)
    knitter.next_needle()
  }
}

test "after a turn, the round is met in the opposite order" {
  var knitter = joined_round()
  _ = knitter.turn()
  knitter.next_needle()
  expect knitter.coming() == [5, 4]
}

test "gathering puts two needles' stitches on one, and frees a needle to be a spare" {
  var knitter = joined_round()
  knitter.work(:slip, 2)
  freed = knitter.left
  knitter.gather()
  knitter.work(:slip, 2)
  expect knitter.fabric.needles[knitter.right] == [0, 1, 2, 3]
  count = knitter.fabric.needles.size
  knitter.take_spare()
  expect knitter.fabric.needles.size == count
  expect knitter.fabric.needles[freed].is_empty()
}

test "the left needle can't be changed while it has stitches, or if there's no other" {
  var knitter = joined_round()
  expect knitter.next_needle() fails :left_needle_in_use(2)
  expect knitter.gather() fails :left_needle_in_use(2)
  knitter = Knitter()
  expect knitter.next_needle() fails :no_other_needle
  expect knitter.gather() fails :no_other_needle
}
