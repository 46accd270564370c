# Reviews

## 2027-01-07, at 61438b5

Two small bugs, and none in `--from`.

Tried:
- `--from` with odd values, and from about 250 lines of the examples and of random lessons. In
  Chromium, the opening and last frames matched the whole picture's, apart from the edge that
  NOTES.md allows at a `pu`. The keys and the bar work.
- 3,000 random lessons from up to four starts each, and 1,500 with odd text in titles and labels.
  None gave a panic or bad XML, and `--from` changed no message or exit code.
- Flap and wrapped heels of up to 64 stitches, on one to three needles, begun flat or in the round.
  In 336 tubes of 24 to 80 stitches, no stitch of a round faced inward.
- Flap edges across needle changes, lessons at both limits (7 s at most), `--out` through a hard
  link or to a full disk, and the program's output as its input.

### Bugs

**1. A flap's edge lacks the loop of a row that ends with `spare, turn`, or that's bound off.**

    co 4, turn
    p4, turn
    k4, spare, turn
    next, p4, turn
    k4, pu 4

This should pick up through loops 13, 12, 5 and 4, as it does without the `spare` and the `next`.
NOTES.md gives an edge a loop for each row that starts or ends at it, and says that a turn straight
after `spare` is the end of a row. Instead the lesson stops with exit code 1: "`pu 4` needs 4 loops
along a flap's edge, but only 3 remain". With `pu 3` there's no warning, and loop 12 is left out of
the edge.

Likewise, `co 4, turn, p4, turn, k4, turn, p4, turn, bo 4, pu 5` has five rows at that edge, with
none on a needle, so it should finish. It stops with "only 4 remain".

**2. Adding `#at=` to the address of a picture that's already open does nothing.**

Open the picture of examples/heel.knit in Chromium, add `#at=107` to its address, and go there. It
should be paused at second 107, as README.md says. Instead it plays on from where it was, until the
page is reloaded. Changing one `#at=` to another does nothing either.

### For the owner to decide

- **Should a `#` in a label start a comment?** `Turn #1: k2, turn` plays its label as one `turn`,
  drops the row and exits with 0. `Row #1: k2` is refused, since "`Row` isn't an instruction".
  README.md says that all before the first colon is a label, and doesn't say that a comment wins.
- **Should more labels be refused?** `Repeat x2: k2`, `Repeat twice: k2` and `Repeat rows 1-2: k2`
  each play once, with no warning. So does `repeat 2: k2` with a no-break space before the 2, as
  pasted text may have. `k2 Row 2: k2` loses its first `k2`. README.md allows most of these, but
  NOTES.md's "if any digit follows its `repeat`" reads as if the first and third were refused.
- **Is a flat practice heel drawn well enough at an adult's size?** With the flap and turn of
  examples/flat-heel.knit on 24 or 32 stitches, the overview is lopsided. After a `pu`, the flap
  puckers and hides most of the picked-up stitches. The same heels in a tube look right.

## 2027-01-07, at 14c61f2

Two more bugs, both in the overview's shape. The code is as it was, so the two above still stand.

Tried:
- Other ways to make a sock: toe-up with a wrapped or a gusset heel, a short-row toe, a Dutch heel,
  a knee sock, a shaped calf, a ruffled cuff, and stitches cast on or bound off partway.
- Three pictures in Chromium, playing and after 450 random jumps. Each part was shown or hidden just
  when the SVG says. Also the slow wraps and lifts, an `<img>`, and the bar in a narrow window.
- Line endings, byte order marks, counts of 19 digits, long or Cyrillic labels, and 25 needles.
- `--out` through symbolic links, to a FIFO or a device, and onto the directions by another name.
- Six lessons with thousands of gaps, wraps or needle changes, or deep nesting (6 s at most).

### Bugs

**1. A ruffled cuff crumples the sock in the overview.**

    co 64, next
    (k to end, next) x3
    k2tog to end, next
    (k to end, next) x24

This should be an open tube of 32 stitches with a frill at one end, since NOTES.md says that each
stitch is drawn where it will lie in the finished fabric. Instead the tube is pinched shut and folds
through itself, and the frill shows mostly its wrong side. The exit code is 0. Without the frill,
`co 32, next, (k to end, next) x28` is a clean tube.

It spoils the heel too. In examples/heel.knit, put this in place of the `Cast on:` line:

    co 16, spare, co 16, spare, co 32, next, (k to end, next) x9, (k2tog to end, next) x3

The leg collapses into a twist, and the heel turn can't be seen in either view. Going from 48
stitches to 32, by `(k1, k2tog)`, collapses the leg as well, and so does 96 to 64. From 40 to 32
looks right. README.md's "may be ruffled" is only about a cuff of one to three rounds.

**2. A flat piece that grows much wider than its first cast-on is drawn rolled into a tube.**

    co 4, turn, p4, co 12, turn
    (k to end, turn, p to end, turn) x8

No round is joined, so this should be an open, gently curved sheet, as it is when the first line is
`co 16, turn, p16, turn`. Instead its sides meet and overlap, and the needle is a closed ring.
Widening by degrees gives a tangled scroll, with a needle that crosses itself:

    co 4, turn, p4, turn
    (k1, co 1, k to last 1, co 1, k1, turn, p to end, turn) x10

### For the owner to decide

- **Should a large picture wait to start until it can be seen?** README.md says that an adult's sock
  is slow to open. Its clock runs meanwhile, so much of the first slow maneuver is missed. With
  9,400 loops, in Chromium with no GPU, it took 13 s to open, and jumped from second 0.3 to past
  second 4 of that maneuver's 6. With `--from` at the heel, it jumped to nearly second 3. The left
  arrow key goes back.
- **Should a bare carriage return end a line?** Windows line endings work. A file with the old Mac
  ones is read as one line, and is mostly refused. But with `co 4, turn # Cast on` as its first
  line, all the rest is taken as that comment, and the exit code is 0.
