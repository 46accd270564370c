// Checks how wraps are made, found, lifted and left: in the lesson, and then through the command.
import server/scenarios { run_command }
import ./command { expect_listing, refusal, with_tool }
import ./lesson { ending }
import ./samples { lesson_of, wrapped_heel }

expect ending(2, "k2, w&t") == "2: `w&t` needs 1 stitch, but none remain"

expect ending(2, "k1, w&t x5")
  == "5: `w&t x5` can't wrap the next stitch, which already has two wraps"

test "`w&t` makes no gap, and closes none" {
  expect lesson_of("co 4, turn, k2, w&t").knitter.gaps.is_empty()
  expect ending(4, "k2, turn, p2, turn, k2, w&t, p2, turn, k to gap") == "14: finished"
}

// Of three stitches, the first two are wrapped.
const two_wrapped = "w&t, turn, sl1, w&t, sl1, turn, "

expect ending(3, two_wrapped + "pw2, k1") == "9: finished"
expect ending(3, two_wrapped + "kw4") == "6: `kw4` needs 4 stitches, but only 3 remain"

expect ending(3, two_wrapped + "kw to end")
  == "6: `kw to end` needs wrapped stitches, but there's no wrap after the first 2"

expect ending(3, two_wrapped + "(kw) x3")
  == "8: `kw` needs a wrapped stitch, but the next one has no wrap"

// Of eight stitches, the third has a gap before it, and the fourth and sixth are wrapped.
const marked = "k5, w&t, p5, turn, k3, w&t, p3, turn, k2, turn, p2, turn, "

expect ending(8, marked + "k to wrap") == "29: finished"
expect ending(8, marked + "k to wrap, k to wrap, kw, k to wrap, kw") == "32: finished"
expect ending(8, marked + "k2, k1, k to gap").ends_with("but the left needle has none")

expect ending(8, marked + "k2tog to wrap")
  == "26: `k2tog to wrap` needs 4 stitches, but only 3 remain before the last 5"

expect ending(8, marked + "k to 4 before wrap")
  == "26: `k to 4 before wrap` needs 4 stitches, but only 3 remain before the last 5"

expect ending(2, "k1, w&t, p to wrap")
  == "2: `p to wrap` needs a wrapped stitch, but there's no wrap on the left needle"

test "the wrapped example wraps eight of its ten side stitches twice, and lifts every wrap" {
  lesson = lesson_of(wrapped_heel)
  fabric = lesson.knitter.fabric
  expect lesson.stop is none and fabric.needles.all(held => held.is_empty())
  expect [1, 2].map(wraps => fabric.loops.count(made => made.wraps == wraps)) == [2, 8]
  expect fabric.wraps.all(around => fabric.fate_of_wraps(around) is :lifted(_))
}

test "`w&t` runs short at the end of a row" with scenarios {
  input = """
    co 2, turn
    k to end, w&t
    """
  listed = """
    loop 1: cast_on (line 1), worked into 4
    loop 2: cast_on (line 1), worked into 3
    loop 3: knit through 2 (line 2), on needle A
    loop 4: knit through 1 (line 2), on needle A
    needle A: 3 4

    """
  expect_listing(input, listed, "line 2: `w&t` needs 1 stitch, but none remain")
}

test "a third wrap stops the lesson" with scenarios {
  input = """
    co 2, turn
    k1, w&t
    w&t x3
    w&t
    """
  listed = """
    loop 1: cast_on (line 1), on needle B
    loop 2: cast_on (line 1), worked into 3
    loop 3: knit through 2 (line 2), on needle A
    wrap 1: around 1 (line 2), waiting
    wrap 2: around 3 (line 3), waiting
    wrap 3: around 1 (line 3), waiting
    wrap 4: around 3 (line 3), waiting
    needle A: 3
    needle B: 1

    """
  expect_listing(
    input,
    listed,
    "line 4: `w&t` can't wrap the next stitch, which already has two wraps",
  )
}

test "`to` can't repeat `w&t`" with scenarios {
  with_tool(() => {
    expect run_command("--loops", input: "co 4, turn\n(k1, w&t) to end\n") == refusal(
      2,
      "line 2, column 1: only stitches from the left needle can be repeated with `to`",
    )
  })
}

test "a heel's wraps are found and lifted, one or two at a time" with scenarios {
  input = """
    co 6, turn
    k to last 1, w&t
    p to last 1, w&t
    k to 1 before wrap, w&t
    p to 1 before wrap, w&t
    k to wrap, kw, w&t
    p to wrap, pw, W&T
    k to wrap, kw, turn
    p to wrap, pw
    """
  listed = """
    loop 1: cast_on (line 1), worked into 32
    loop 2: cast_on (line 1), worked into 11
    loop 3: cast_on (line 1), worked into 10
    loop 4: cast_on (line 1), worked into 9
    loop 5: cast_on (line 1), worked into 8
    loop 6: cast_on (line 1), worked into 7
    loop 7: knit through 6 (line 2), worked into 38
    loop 8: knit through 5 (line 2), worked into 15
    loop 9: knit through 4 (line 2), worked into 14
    loop 10: knit through 3 (line 2), worked into 13
    loop 11: knit through 2 (line 2), worked into 12
    loop 12: purl through 11 (line 3), worked into 23
    loop 13: purl through 10 (line 3), worked into 18
    loop 14: purl through 9 (line 3), worked into 17
    loop 15: purl through 8 (line 3), worked into 16
    loop 16: knit through 15 (line 4), worked into 27
    loop 17: knit through 14 (line 4), worked into 20
    loop 18: knit through 13 (line 4), worked into 19
    loop 19: purl through 18 (line 5), worked into 22
    loop 20: purl through 17 (line 5), worked into 21
    loop 21: knit through 20 (line 6), worked into 26
    loop 22: knit through 19 (line 6), worked into 25
    loop 23: knit_wrap through 12 (line 6), worked into 24
    loop 24: purl through 23 (line 7), worked into 31
    loop 25: purl through 22 (line 7), worked into 30
    loop 26: purl through 21 (line 7), worked into 29
    loop 27: purl_wrap through 16 (line 7), worked into 28
    loop 28: knit through 27 (line 8), worked into 37
    loop 29: knit through 26 (line 8), worked into 36
    loop 30: knit through 25 (line 8), worked into 35
    loop 31: knit through 24 (line 8), worked into 34
    loop 32: knit_wrap through 1 (line 8), worked into 33
    loop 33: purl through 32 (line 9), on needle B
    loop 34: purl through 31 (line 9), on needle B
    loop 35: purl through 30 (line 9), on needle B
    loop 36: purl through 29 (line 9), on needle B
    loop 37: purl through 28 (line 9), on needle B
    loop 38: purl_wrap through 7 (line 9), on needle B
    wrap 1: around 1 (line 2), lifted into 32
    wrap 2: around 7 (line 3), lifted into 38
    wrap 3: around 12 (line 4), lifted into 23
    wrap 4: around 16 (line 5), lifted into 27
    wrap 5: around 1 (line 6), lifted into 32
    wrap 6: around 7 (line 7), lifted into 38
    needle B: 33 34 35 36 37 38

    """
  expect_listing(input, listed, none)
}

test "a wrap can be made on the next needle, and waits through needle changes" with scenarios {
  input = """
    co 3, spare, co 3, next
    k3, next, w&t
    next, p3, next, w&t
    next, k to end, next
    kw, k to wrap, kw
    """
  listed = """
    loop 1: cast_on (line 1), worked into 7
    loop 2: cast_on (line 1), worked into 8
    loop 3: cast_on (line 1), worked into 9
    loop 4: cast_on (line 1), worked into 16
    loop 5: cast_on (line 1), worked into 17
    loop 6: cast_on (line 1), worked into 18
    loop 7: knit through 1 (line 2), worked into 12
    loop 8: knit through 2 (line 2), worked into 11
    loop 9: knit through 3 (line 2), worked into 10
    loop 10: purl through 9 (line 3), worked into 15
    loop 11: purl through 8 (line 3), worked into 14
    loop 12: purl through 7 (line 3), worked into 13
    loop 13: knit through 12 (line 4), on needle A
    loop 14: knit through 11 (line 4), on needle A
    loop 15: knit through 10 (line 4), on needle A
    loop 16: knit_wrap through 4 (line 5), on needle B
    loop 17: knit through 5 (line 5), on needle B
    loop 18: knit_wrap through 6 (line 5), on needle B
    wrap 1: around 4 (line 2), lifted into 16
    wrap 2: around 6 (line 3), lifted into 18
    needle A: 15 14 13
    needle B: 16 17 18

    """
  expect_listing(input, listed, none)
}

test "a wrap waits through a slip, and a decrease leaves it" with scenarios {
  input = """
    co 5, turn
    k4, w&t
    p3, w&t
    k2, w&t
    sl to wrap, sl1, turn
    k2tog, bo1
    """
  listed = """
    loop 1: cast_on (line 1), on needle B
    loop 2: cast_on (line 1), worked into 9
    loop 3: cast_on (line 1), worked into 8
    loop 4: cast_on (line 1), worked into 7
    loop 5: cast_on (line 1), worked into 6
    loop 6: knit through 5 (line 2), worked into 15
    loop 7: knit through 4 (line 2), worked into 12
    loop 8: knit through 3 (line 2), worked into 11
    loop 9: knit through 2 (line 2), worked into 10
    loop 10: purl through 9 (line 3), on needle B
    loop 11: purl through 8 (line 3), worked into 14
    loop 12: purl through 7 (line 3), worked into 13
    loop 13: knit through 12 (line 4), worked into 15
    loop 14: knit through 11 (line 4), worked into 16
    loop 15: k2tog through 6 13 (line 6), on needle A
    loop 16: bind_off through 14 (line 6), bound off
    wrap 1: around 1 (line 2), waiting
    wrap 2: around 6 (line 3), left under 15
    wrap 3: around 10 (line 4), waiting
    needle A: 15
    needle B: 1 10

    """
  expect_listing(input, listed, none)
}

test "`kw2` works neither stitch if one has no wrap" with scenarios {
  input = """
    co 4, turn
    k2, w&t
    p2, turn
    k to wrap, kw2
    """
  listed = """
    loop 1: cast_on (line 1), on needle B
    loop 2: cast_on (line 1), on needle B
    loop 3: cast_on (line 1), worked into 6
    loop 4: cast_on (line 1), worked into 5
    loop 5: knit through 4 (line 2), worked into 8
    loop 6: knit through 3 (line 2), worked into 7
    loop 7: purl through 6 (line 3), worked into 10
    loop 8: purl through 5 (line 3), worked into 9
    loop 9: knit through 8 (line 4), on needle A
    loop 10: knit through 7 (line 4), on needle A
    wrap 1: around 2 (line 2), waiting
    needle A: 9 10
    needle B: 1 2

    """
  expect_listing(
    input,
    listed,
    "line 4: `kw2` needs wrapped stitches, but there's no wrap after the first 1",
  )
}

test "`to gap` ignores a wrap, and leaves none for `to wrap` to find" with scenarios {
  input = """
    co 4, turn
    k3, turn
    p3, turn
    k1, w&t
    p1, turn
    k to gap
    k to wrap
    """
  listed = """
    loop 1: cast_on (line 1), on needle B
    loop 2: cast_on (line 1), worked into 7
    loop 3: cast_on (line 1), worked into 6
    loop 4: cast_on (line 1), worked into 5
    loop 5: knit through 4 (line 2), worked into 10
    loop 6: knit through 3 (line 2), worked into 9
    loop 7: knit through 2 (line 2), worked into 8
    loop 8: purl through 7 (line 3), worked into 15
    loop 9: purl through 6 (line 3), worked into 14
    loop 10: purl through 5 (line 3), worked into 11
    loop 11: knit through 10 (line 4), worked into 12
    loop 12: purl through 11 (line 5), worked into 13
    loop 13: knit through 12 (line 6), on needle A
    loop 14: knit through 9 (line 6), on needle A
    loop 15: knit through 8 (line 6), on needle A
    wrap 1: around 9 (line 4), left under 14
    needle A: 13 14 15
    needle B: 1

    """
  expect_listing(
    input,
    listed,
    "line 7: `k to wrap` needs a wrapped stitch, but there's no wrap on the left needle",
  )
}
