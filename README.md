# Turning the Sock Heel

Written directions for a sock heel baffle many beginners, because the knitter keeps turning back
partway through a row. `sock-heel` is for their teachers. You write the directions in a small
notation, and it plays them stitch by stitch and saves the lesson as an animated SVG picture.

The picture shows the two needles in your hands from close by, the loops on every needle, and the
whole sock growing in three dimensions. Each new maneuver is acted out slowly and explained, and
repeats hurry by.

## Making a picture

Run these commands in the project's folder. They build the program, save some directions, and turn
those into a picture.

```sh
stet release -o out/sock-heel

cat > out/flap.knit <<'END'
title: A little flap
Cast on: co 8, turn            # A label before a colon is optional, and so is a comment.
repeat 3
  Row 1: sl1, p to end, turn
  Row 2: (sl1, k1) to end, turn
end
Short row: sl1, p4, p2tog, turn
END

out/sock-heel out/flap.knit -o out/flap.svg
```

Open out/flap.svg in a browser. Click or press space to pause, and use the arrow keys or the bar to
skip. Adding `#at=20` to its address, or changing that, pauses it at that second.

With no file, the program reads the directions from standard input, and with no `-o` or `--out`, it
prints the picture. There are three longer lessons to try:
- examples/heel.knit is a whole small sock, with a heel flap and gussets.
- examples/flat-heel.knit is just the flap and the turn, worked flat.
- examples/wrapped-heel.knit is a sock with a wrap-and-turn heel.

The program exits with 0 if the lesson finishes. If an instruction can't be followed, it still
writes the lesson as far as that, says why, and exits with 1. It exits with 2 if the directions
can't be read or an option is wrong, and 3 if the output can't be written.

## The notation

Each line has instructions with commas between them. A line that begins with `title:` gives the
picture its title.

| Write | To |
|-|-|
| `co 8` | cast on, onto the right needle |
| `k3` `p3` `sl1` `bo 3` | knit, purl, slip or bind off. With no number, it's one stitch |
| `k2tog` `ssk` `p2tog` `ssp` | decrease |
| `pu 9` | pick up and knit, evenly along the flap's edge that the yarn has reached |
| `turn` | turn the work, at the end of a row or partway through it |
| `w&t` | wrap the next stitch, without working it, and turn |
| `kw` `pw2` | knit or purl a wrapped stitch together with its wraps, which lifts them |
| `next` | rest the right needle, and go on to the next one around. After casting on, this joins the round |
| `gather` | go on to the next needle, but keep working onto the same right needle |
| `spare` | rest the right needle, and carry on with an empty one |
| `ssk x2` `(k1, p1) x4` `[…] x3` | repeat |
| `k to end` `(k1, p1) to last 2` | repeat to the end of the left needle, or short of it |
| `k to gap` `p to 1 before gap` | repeat to the gap that a short row left, or short of it |
| `k to wrap` `p to 1 before wrap` | repeat to just before the nearest wrapped stitch, or short of that |
| `repeat 3` … `end` | repeat the lines between |

### Labels and comments

All that comes before a line's first colon is its label, and isn't played. So that directions can't
vanish that way, a label is refused if it begins with the word `repeat` and a number, as in
`Repeat 3 times:`, or with a whole instruction and then a comma, as in `k4, turn, Row 2:`. Any other
label is just a label, such as `Turn:`, `Repeat row:` or `Heel turn, row 1:`.

A `#` starts a comment. The exception is one in a label such as `Row #2:`, which has words before
it, a digit straight after it, and the line's first colon later on.

### Wraps

`w&t` needs a stitch on the left needle, and leaves no gap. The wrap isn't a loop. It waits on its
stitch through slips, turns and needle changes, and a stitch may carry two. A third stops the
lesson, and `to` can't repeat `w&t`.

`kw` and `pw` take counts and repeats as `k` does, and lift all of a stitch's wraps. If any stitch
that one would work has no wrap, it works none, and the lesson stops. So does `to wrap`, if the left
needle has no wrapped stitch. Any other way of working a wrapped stitch leaves its wraps in the
fabric for good, as a garter-stitch heel does.

In the close-up, each waiting wrap is a green collar, and one that's left is a bar. The needles'
panel has a green tick over a stitch for each waiting wrap.

## Listing the loops

`--loops` says what became of each loop, as text, in place of the picture.

    $ echo 'co 2, turn, k2tog' | out/sock-heel --loops
    loop 1: cast_on (line 1), worked into 3
    loop 2: cast_on (line 1), worked into 3
    loop 3: k2tog through 1 2 (line 1), on needle A
    needle A: 3

Any wraps come after the loops. Each names the loop that it's around, and the one that this was
worked into:

    wrap 1: around 1 (line 2), lifted into 12
    wrap 2: around 6 (line 3), left under 14
    wrap 3: around 9 (line 4), waiting

## Starting at a given line

To skip the leg of the example sock and begin at its heel flap, run this:

    out/sock-heel examples/heel.knit --from 13 -o out/heel-flap.svg

`--from LINE` opens the picture at the first step that comes from that line or a later one. Lines
are numbered from 1, as in a stop's message, so LINE may be a comment, a blank line or a `repeat`. A
line inside a repeat starts on its first pass, and later passes play in full.

The earlier steps are already done and take no time, so the bar and `#at=` count from the new start.
Each maneuver is acted out slowly the first time that it's shown, even if a skipped step used it. If
no step is left to play, as when the lesson stops sooner, the picture is just its last frame.

The closing counts, the limits, a stop's message and exit code, and `--loops` all still cover the
whole lesson. LINE must be a whole number, from 1 to the last line that holds an instruction, which
a closing `end` doesn't. Anything else is refused with exit code 2, and nothing is written.

## Known limits

These are the limits on the directions:
- A lesson may have **50,000 steps and 26 needles.** Each stitch, turn and needle change is a step,
  and a `to` that works nothing counts as one. Directions that would go past either limit are
  refused with exit code 2, and nothing is written. Only what would be played counts, so `k99999`
  with ten stitches left just stops the lesson.
- **A row that's labeled `Rows 1-4:`, `Repeat x2:` or `Repeat rows 1-2:` still plays once.** To play
  it four times, put it between `repeat 4` and `end`.
- One `pu` uses up its edge, however few stitches it takes. So `pu 4, spare, pu 4` stops the lesson,
  and on a flat piece `pu 2, pu 2` goes on to the far edge.
- A line ends with a line feed, with or without a carriage return before it. A bare carriage return
  doesn't end one.

These are the limits on the picture:
- A lesson-sized sock plays best. An adult's, of 9,000 stitches, is a 16 MB file that's slow to open
  and plays jerkily. Its clock runs while it opens, so use the left arrow key to go back.
- In an `<img>`, the picture plays once, with no controls.
- A flat practice heel of 24 stitches or more may be drawn lopsided, and pucker after `pu`.
- A frill with short rows, pick-ups or holes in it, or with a decrease across the start of its
  round, may still crumple.
- So may a flat piece that narrows sharply and never widens.

## What's proved, and what's only tested

The proofs hold for any directions once they've been read, and are about the lesson that's worked
out from them, unless it's refused as too large. None is about the picture or the `--loops` listing.

What each kind of stitch does to the fabric is proved, and so is the list of steps that a lesson
plays. That each step does its own kind of stitch to the fabric, so that a `bo` really binds off and
a `kw` really lifts, is only tested. So is which loop is drawn for each step.

### Proved

- **Loops.** Every loop is on exactly one needle, just once, or else is on none and was either
  worked into a later loop or bound off. No change to the fabric brings back one that has left the
  needles, or works it again. Every needle with loops on it is in a hand or resting in the work.
- **Stitches.** A knit, a purl, a decrease or a bind-off is pulled through the loops that were next
  on the left needle, and no others. Its loop, or a slipped one, goes to the tip of the right needle
  unless it's bound off, and the rest stay in order. That a decrease takes two loops and the others
  one is only tested.
- **Following the directions.** With their brackets and repeats written out, the instructions are
  played in order, and each has just the steps that it asks for. The lesson plays them all, or else
  stops at the first that can't be followed, names that one, and plays nothing after it.
- **Size.** No lesson has more than 50,000 steps or 26 needles. Directions are refused as too large
  only at an instruction that's really reached and could be followed, and that would go past the
  limit that's named. That the command then writes nothing, and answers quickly, is only tested.
- **Running short.** A run of stitches, such as `k12`, stops the lesson exactly when it needs more
  than the left needle has, leaving out any that a `to` keeps back. The one other cause is a `kw` or
  `pw` that fits, but would work a stitch with no wrap. Either way, none of it is worked. The
  numbers of stitches that it's said to need and to have are the true ones. The message's words are
  only tested. So is the reason that's given when `pu`, a needle change, or a missing gap or wrap
  stops the lesson.
- **`to`.** If whole repeats fit before its goal, it ends exactly at the goal, unless a `kw` or `pw`
  in it finds no wrap. Otherwise it stops the lesson. It never goes past the goal. `to wrap` aims
  for the nearest wrapped stitch, and never works or passes one. `to gap` aims for the nearest open
  gap. Which gaps are open is only tested.
- **Wraps.** Every wrap is around just one loop, and no loop has more than two. A wrap waits exactly
  as long as its loop is on a needle, and its fate then never changes. `kw` and `pw` lift the wraps
  of the loop that they work, and any other stitch that works it leaves them. `w&t` wraps the next
  loop on the left needle, and makes and closes no gap. It's refused exactly when there's no such
  loop, or that has two wraps. The line that's listed for each wrap is only tested.
- **`pu`.** It's refused exactly when the left needle has stitches, or the edge is too short. Each
  stitch goes through a different loop of the edge, evenly spaced and in order, and never through
  one that's on a needle. Which loops make up the edge, and so how long it is, is only tested.
- **Turns and needle changes.** None makes or works a loop, or moves one to another needle. Which
  needles are in the hands afterward, and the order of the needles and of the loops on them, is only
  tested.
- **Where `--from` starts.** The start that's worked out for a line skips no step from that line or
  a later one, and is at the first such step. The exception is a `to` that works nothing, which can
  bring the start earlier, and that case is only tested. So is that the picture opens at this start.
- **Pace.** Steps before the start are given no time. From there on, each maneuver is given at least
  five seconds the first time that it's shown. Every other step gets from a twentieth of a second to
  one second, and each begins as the last one ends. That the picture keeps to these times is only
  tested.

These hold whenever the program gets to the end. That it never crashes, or runs out of time or
memory, isn't proved. Some of what the proofs assume, such as that a stitch has loops to take, is
checked as it runs.

### Only tested

- **Whole lessons** are compared with a plain model of a ring of needles, on the examples and on
  made-up directions that use every maneuver and meet every kind of stop. This compares each step,
  each loop, the needles, the stop and the `--loops` listing, so it covers gaps, edges, turns and
  needle changes.
- **A flap's edges** are also tested on made-up flaps whose sides are known from how they were
  written, over one to three needles. Their rows may be short, start or end by slipping, casting on
  or binding off, or end with `spare, turn`.
- **Reading the notation** is tested, including damaged directions, where a comment starts, which
  labels are refused, and the words of each message.
- **The picture** is compared with the same model. After every step of a small sock and of made-up
  lessons, the close-up has the right loops, gaps, collars and bars in order, the needles' panel has
  each needle's count and its wraps on the right stitches, and the overview has each live loop on
  its own needle. In made-up lessons, each step lights its own instruction. The first use of each of
  the eighteen maneuvers is acted out and explained. These tests play the SVG in a small viewer of
  their own, and not in a browser.
- **`--from`** is tested on every line of two small heels and on made-up lessons. At the opening and
  after each later step, the close-up and the needles' panel match the model, and the overview
  matches the whole lesson's. On made-up lessons, the first use that's shown of each maneuver is
  acted out, and the listing, the ending, the message and the exit code are as without the option.
- **Which side is the right side** is checked in the close-up's words at every step of made-up
  lessons, and on the outside of tubes that are joined after flat or short rows. Other tests check
  that a row has one color.
- **The fabric's shape** is measured, to check these things:
  - It settles into a tube or a heel, even if it's begun flat.
  - The example's wrapped heel is a cup, with each row's end held to the stitch that it wrapped, and
    the slit beside a wrap is filled in.
  - A frill of up to twice as many stitches, at either end of a leg of 24 to 64, is open and leaves
    the leg as it would be without it. So does one at the cuff of either example sock.
  - A flat piece stays an open sheet, whether it widens at once or by degrees.
  - A cuff of one to three rounds, and of four to 80 stitches, is an open, level ring. One that
    gains or loses stitches may be ruffled, and only its last round is measured.
- **The command's** files and exit codes are tested, with faults in reading and writing. An adult's
  sock is drawn, and checked to be well-formed XML.
- **`#at=`** is tested in Chromium, both when the picture opens with it and when it's added later.

How the picture looks, and its other controls, were checked by hand, in Chromium only.

`stet prove --thorough` checks the proofs, and `stet test --thorough --scripts` runs the tests.
