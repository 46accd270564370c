# Turning the Sock Heel

`sock-heel` plays knitting directions stitch by stitch, and writes the lesson as an animated SVG. It
shows the two needles in your hands from close by, the loops on every needle, and the whole sock
growing in three dimensions. Each new maneuver is acted out slowly and explained, and repeats hurry
by.

    stet release -o out/sock-heel
    out/sock-heel examples/heel.knit -o out/heel.svg        # a whole small sock
    out/sock-heel examples/flat-heel.knit > out/flat.svg    # just the flap and the turn
    echo 'co 2, turn, k2tog' | out/sock-heel --loops        # what became of each loop, as text

Open the picture in a browser. Click or press space to pause, and use the arrow keys or the bar to
skip. Adding `#at=107` to its address opens it paused at that second. In an `<img>` it plays once,
with no controls. A lesson-sized sock plays best. An adult's, of 9,000 stitches, is a 16 MB file
that's slow to open and plays jerkily.

It exits with 0 if the lesson finishes. If an instruction can't be followed, it still writes the
lesson as far as that, says why, and exits with 1. It exits with 2 if the directions can't be read,
and 3 if the output can't be written.

## The notation

    title: A little flap
    Cast on: co 8, turn            # A label before a colon is optional, and so is a comment.
    repeat 3
      Row 1: sl1, p to end, turn
      Row 2: (sl1, k1) to end, turn
    end
    Short row: sl1, p4, p2tog, turn

| Write | To |
|-|-|
| `co 8` | cast on, onto the right needle |
| `k3` `p3` `sl1` `bo 3` | knit, purl, slip or bind off. With no number, it's one stitch |
| `k2tog` `ssk` `p2tog` `ssp` | decrease |
| `pu 9` | pick up and knit, evenly along the flap's edge that the yarn has reached |
| `turn` | turn the work, at the end of a row or partway through it |
| `next` | rest the right needle, and go on to the next one around. After casting on, this joins the round |
| `gather` | go on to the next needle, but keep working onto the same right needle |
| `spare` | rest the right needle, and carry on with an empty one |
| `ssk x2` `(k1, p1) x4` `[…] x3` | repeat |
| `k to end` `(k1, p1) to last 2` | repeat to the end of the left needle, or short of it |
| `k to gap` `p to 1 before gap` | repeat to the gap that a short row left, or short of it |
| `repeat 3` … `end` | repeat the lines between |

## What's proved, and what's only tested

Proved, for any directions:
- Every loop is on exactly one needle, just once, or else is on none and was either worked into a
  later loop or bound off. Every needle with loops on it is in a hand or resting in the work.
- A knit, a purl, a decrease or a bind-off is pulled through the loops that were next on the left
  needle, and no others.
- In the schedule of steps, the first use of each maneuver lasts at least five seconds, every other
  step lasts from a twentieth of a second to one second, and each starts as the last one ends.
- A run of stitches, such as `k12`, is refused exactly when it needs more than are available, and
  then none of it is worked and the refusal names that instruction.

Only tested:
- Reading the notation, working out how far `to` goes, and that nothing is played after a stop.
- Turns, needle changes and stops, against a plain model of a ring of needles, on generated lessons.
- Which loops a gusset is picked up through, and where the gaps are.
- That the picture follows the schedule and has the right number of loops on each needle, and that
  the fabric settles into a tube or a heel. How it looks and the controls were checked by hand, in
  Chromium only.
