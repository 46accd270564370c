# Notes

## Rules that must always hold
1. Every loop is on exactly one needle, or was worked into one later stitch, or was bound off. It's
   never two of those, and never none.
2. A stitch is pulled through the loops that were next on the left needle, and through no others. A
   picked-up stitch is pulled through one loop of a flap's edge.
3. The first time I meet a maneuver, it's shown slowly, even in the middle of a repeat. A step
   that `--from` skips isn't a meeting.
4. A row that needs more stitches than remain stops the lesson at that instruction. I see all that
   came before it, and nothing after. A row that has enough is never said to be short.
5. The picture shows what the directions did: the same loops, on the same needles, in that order,
   and the same wraps, on the same stitches.
6. No lesson has more than 50,000 steps or 26 needles, and none within those limits is refused as
   too large.
7. A tube is drawn with the side that faced me at the join outward.
8. Every wrap is around just one loop, and is waiting, lifted or left. It waits exactly as long as
   that loop is on a needle, and its fate then never changes.
9. `to wrap` never works or passes a wrapped stitch.
10. `--from` never changes what is knitted, or where the lesson stops.
11. With `--from`, the picture opens with the loops and wraps that the earlier steps left, on the
    same needles and in the same order.
12. A flap's edge has a loop for each row at it, until it's picked up, or passed by `next` or
    `gather`. So a row that ends with `next, turn` loses the edge, but one that ends with
    `spare, turn` or by binding off keeps it. A slipped edge stitch serves two rows.
13. A frill doesn't close the tube below it, unless it has short rows, pick-ups or holes in it, or a
    decrease across the start of its round. Widening doesn't roll a flat piece into a tube.

## Other rules

### Reading the directions
- Case doesn't matter. `w&t` is written with no spaces, and counts are at least 1.
- Brackets or repeats that are nested more than about 1,000 deep are refused.
- `to` may repeat only stitches from the left needle, with fixed counts.
- A label is refused if a digit is the next thing after its opening `repeat`, even in
  `Repeat 2nd row:`. `Repeat #2:` is just a label, and so is one that begins with what couldn't be
  read as an instruction, as `k0, Row 2:` does.
- For a `#` to be part of a label, any letter or digit before it counts as words. If a comment then
  hides the colon, as in `Turn #1 # note: p2`, the line is refused. A `title:` line has no comment.

### Stitches and needles
- A row never spills onto the next needle unless the directions say so. `next` and `gather` stop the
  lesson if the left needle isn't empty.
- In brackets, each instruction is followed by itself each time around, so a stop is at the one
  inside that fails. `(kw) x2` may work one stitch where `kw2` would work none.
- Binding off a stitch knits it and takes the new loop off the needle. No last loop is left over.
- Needles are lettered as they're first needed, and `spare` reuses an empty one if it can. The two
  that a lesson starts with count toward its 26, and so does an empty one in a hand.
- The join is the first stitch, even a slipped one, that reaches from one edge of the piece around
  to the other. A `next` or a wrap joins nothing by itself. The right side is the one that faces you
  at the join, from the first step on, or with no join, the one that faces you as you cast on.

### Gaps and edges
- A gap stays open until the stitch that its short row left unworked beside it is worked or slipped.
  It counts from either side, so a round may come back to it from behind. A turn between two needles
  is the end of a row and leaves no gap, even straight after `spare`.
- `to gap` and `to wrap` look only at the left needle, and each ignores what the other looks for.
  `to gap` stops the lesson if there's no open gap there.
- A row's loop in a flap's edge is the one nearest the edge, even if it's bound off. That counts
  short rows, and rows that cross several needles. `w&t` leaves the edges as `turn` would.
- Binding off in a round makes no flap. If a round binds off a whole needle and a flap is worked on
  the next one, the flap's first row starts on that next needle.
- A loop is in an edge just once, even if slipping has brought it there again, and a gusset's corner
  has no extra one. Picking up through a loop changes neither its fate nor that of its wraps.

### The picture
- A turn partway through a row is a maneuver of its own, apart from a turn at the end. So are each
  of the four decreases, each of the three needle changes, and `w&t`, `kw` and `pw`.
- A row is tinted as short if it begins or ends with `w&t`, even across a needle change. So is a
  whole flat row that works a wrapped stitch, but not a round that does.
- The needles' panel shows each needle as it's seen from the right side.
- The overview draws each stitch where it will lie in the finished fabric, so its needles bend. Its
  first view faces the heel, or the join if a tube has no heel.
- In the overview, a wrap holds its row's last stitch to the wrapped one, even while it's waiting.
  The slit beside them is filled in once a later row has closed it.
- A frill is either end of a tube, where that's wider than the leg by three stitches or more within
  two rounds. It's drawn as an even flare, with its stitches squeezed together near the leg. The
  rest of the tube lies as it would with no frill, and is seen from the same direction.
- A flat piece that widens curls as gently as one that's cast on at its full width, and its rows are
  level. Stitches that are added partway along a row are squeezed in, and flare over the next rows.
  If it has a heel or a pick-up, it's left to cup.

### Options
- `--loops` numbers loops from 1, and lists each needle's from its far end to its working tip.
- `--out` may not name the file of directions, even if standard input is redirected from it.
- `--from` takes a `to` that works nothing as a step, so its line starts on a repeat's first pass
  even if it only has stitches to work on a later one. A repeat's `end`, or a comment just above
  that, starts after the repeat's last pass.
- With `--from`, repeats gather speed from the new start, and the recap and the bar's marks have
  only the maneuvers that were shown. A picture with no step left to play has no bar. One that
  starts at a `pu` opens with the flap's edge in the empty left needle's place.
