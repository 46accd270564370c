// Three loops on needle 0, and an empty needle 1.
fn three_loops() -> Fabric {
  var fabric = Fabric()
  for _ in 0..2 { _ = fabric.add_needle() }
  for _ in 0..3 { _ = fabric.add_loop(0, []) }
  fabric
}

test "a decrease is pulled through both of the loops at the tip" {
  var fabric = three_loops()
  expect fabric.work(0, 1, 2) == 3
  expect fabric.needles == [[0], [3]]
  expect fabric.loops[3].through == [1, 2]
  expect fabric.loops.map(each_loop => each_loop.fate)
    == [:on_needle(0), :worked_into(3), :worked_into(3), :on_needle(1)]
}

test "a slipped loop changes needles and stays live" {
  var fabric = three_loops()
  expect fabric.slip(0, 1) == 2
  expect fabric.needles == [[0, 1], [2]]
  expect fabric.loops[2].fate == :on_needle(1)
}

test "a loop can be bound off from either end of its needle" {
  var fabric = three_loops()
  fabric.bind_off(0)
  fabric.change_ends(0)
  fabric.bind_off(0)
  expect fabric.needles == [[1], []]
  expect fabric.loops.map(each_loop => each_loop.fate) == [:bound_off, :on_needle(0), :bound_off]
}

expect [0, 25].map(needle => needle_name(needle)) == ["A", "Z"]

test "a wrap waits through a slip, and is left when its loop is worked" {
  var fabric = three_loops()
  fabric.wrap(0)
  _ = fabric.slip(0, 1)
  expect fabric.wraps == [2] and fabric.fate_of_wraps(2) == :waiting
  _ = fabric.work(1, 0, 1)
  expect fabric.wraps == [2] and fabric.fate_of_wraps(2) == :left(3)
}

test "both of a loop's wraps are lifted at once" {
  var fabric = three_loops()
  for _ in 0..2 { fabric.wrap(0) }
  _ = fabric.work(0, 1, 1, lifts_wraps: true)
  expect fabric.wraps.map(around => fabric.fate_of_wraps(around)) == [:lifted(3), :lifted(3)]
}
