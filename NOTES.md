# Notes

## Open questions
- Should a flap keep its edge if a row ends with `next, turn`? It doesn't, since `next` has passed
  the edge, as it has in `next, w&t`. Rule 12 could be read as asking for it to be kept.

## Rules that must always hold
1. Every loop is on exactly one needle, or was worked into one later stitch, or was bound off. It's
   never two of those, and never none.
2. A stitch is pulled through the loops that were next on the left needle, and through no others. A
   picked-up stitch is pulled through one loop of a flap's edge.
3. The first time I meet a maneuver, it's shown slowly, even in the middle of a repeat. A step
   that `--from` skips isn't a meeting.
4. A row that needs more stitches than remain stops the lesson at that instruction. I see all that
   came before it, and nothing after. A row that has enough is never said to be short.
5. The picture shows what the directions did: the same loops, on the same needles, in that order,
   and the same wraps, on the same stitches.
6. No lesson has more than 50,000 steps or 26 needles, and none within those limits is refused as
   too large.
7. A tube is drawn with the side that faced me at the join outward.
8. Every wrap is around just one loop, and is waiting, lifted or left. It waits exactly as long as
   that loop is on a needle, and its fate then never changes.
9. `to wrap` never works or passes a wrapped stitch.
10. `--from` never changes what is knitted, or where the lesson stops.
11. With `--from`, the picture opens with the loops and wraps that the earlier steps left, on the
    same needles and in the same order.
12. A flap's edge has a loop for each row at it, however that row starts or ends. A slipped edge
    stitch serves two rows.
13. A frill doesn't close the tube below it, and widening doesn't roll a flat piece into one.

## Other rules
- The stitches that "remain" are those on the left needle. A row never spills onto the next needle
  unless the directions say so.
- An instruction that runs short isn't begun: `k12` with ten stitches left works none of them. In a
  bracketed repeat, the stop is at the instruction inside the brackets that runs short.
- A turn partway through a row is a maneuver of its own, apart from a turn at the end. So are each
  of the four decreases, each of the three needle changes, and `w&t`, `kw` and `pw`.
- `next`, `gather` and `pu` need an empty left needle, and `to gap` needs an open gap on it.
  Otherwise they stop the lesson, just as a row that runs short does.
- `to` may repeat only stitches from the left needle, with fixed counts. If it's already at its
  goal, it works nothing. If a repeat doesn't fit its goal exactly, the lesson stops.
- A row's loop in a flap's edge is the one nearest the edge, even if it's bound off. That counts
  short rows, and rows that cross several needles. `pu` takes at most one stitch from each loop,
  even if slipping has brought it to the edge again. An edge is gone once it's picked up, or passed
  by `next` or `gather`. Picking up doesn't change which stitch the edge's loop was worked into.
- Binding off in a round makes no flap. If a round binds off a whole needle and a flap is worked on
  the next one, the flap's first row starts on that next needle.
- `pu` takes no more stitches than the edge has loops. Asking for an extra one in a gusset's corner
  stops the lesson.
- A gap stays open until the stitch that its short row left unworked beside it is worked or slipped.
  `to gap` goes to the nearest open one. A gap counts from either side, so `to gap` also stops at
  one that a round comes back to from behind.
- A turn between two needles is the end of a row and leaves no gap, even straight after `spare`.
- `w&t` is one step. It makes no gap and closes none, and it leaves a flap's edges as `turn` would.
  It's written with no spaces. A wrap isn't a stitch, so one that reaches around joins no round.
- A loop may carry two wraps, and a third stops the lesson. `kw` and `pw` lift all of a loop's
  wraps, and any other stitch that works the loop leaves them. A slip or a `pu` does neither.
- A `kw` or `pw` that runs short is said to be short, even if it lacks a wrap too. One that lacks a
  wrap isn't begun, but in brackets, as in `(kw) x2`, each time is an instruction of its own.
- `to wrap` looks only at the left needle, and ignores gaps. `to gap` ignores wraps.
- A row is tinted as short if it begins or ends with `w&t`, even across a needle change. So is a
  whole flat row that works a wrapped stitch, but not a round that does.
- In the overview, a wrap holds its row's last stitch to the wrapped one, even while it's waiting.
  The slit beside them is filled in once a later row has closed it.
- The needles' panel shows each needle as it's seen from the right side, with a mark for each
  waiting wrap.
- Binding off a stitch knits it and takes the new loop off the needle. No last loop is left over.
- Needles are lettered as they're first needed, and `spare` reuses an empty one if it can. The two
  that a lesson starts with count toward its 26, and so does an empty one in a hand.
- `--loops` numbers loops from 1, and lists each needle's from its far end to its working tip.
- Case doesn't matter in the notation. A `title:` line has no comment, so a title may hold a #.
- A label is refused if a digit is the next thing after its opening `repeat`, even in
  `Repeat 2nd row:`. `Repeat x2:`, `Repeat #2:` and `Repeat rows 1-2:` are just labels, and play
  once. So is one that begins with what couldn't be read as an instruction, as `k0, Row 2:` does.
- For a `#` to be part of a label, any letter or digit before it counts as words. If a comment then
  hides the colon, as in `Turn #1 # note: p2`, the line is refused.
- `W&T, row 1:` and `PW, row 1:` are refused as labels, as `Turn, row 1:` is.
- Counts are at least 1. Brackets or repeats nested more than about 1,000 deep are refused.
- In a lesson that joins a round, the right side is the one that faces you at the join, from the
  first step on. Otherwise it's the one that faces you as you begin to cast on.
- The join is the first stitch, even a slipped one, that reaches from one edge of the piece around
  to the other. A `next` with no such stitch after it joins nothing.
- The overview's first view faces the heel, or the join if a tube has no heel.
- The overview draws each stitch where it will lie in the finished fabric, so its needles bend.
- A frill is drawn as an even flare, with its stitches squeezed together near the leg. The rest of
  the tube lies as it would with no frill, and is seen from the same direction.
- A frill is an end of a tube that's wider than the leg, by three stitches or more within two
  rounds. It may be at either end, but has no short rows, pick-ups or holes in it.
- A flat piece that widens curls as gently as one that's cast on at its full width, and its rows are
  level. Stitches that are added partway along a row are squeezed in, and flare over the next rows.
  If it has a heel or a pick-up, it's left to cup.
- A cuff of one to three rounds, of up to 80 stitches, is drawn as an open, level ring.
- `--out` may not name the file of directions, even if standard input is redirected from it.
- For `--from`, a `to` that works nothing counts as a step, as it does for the limit. So its line
  starts on a repeat's first pass, even if it only has stitches to work on a later one.
- `--from` a repeat's `end`, or a comment just above that, starts after the repeat's last pass.
- With `--from`, repeats gather speed from the new start, and the recap and the bar's marks have
  only the maneuvers that were shown. A picture with no step left to play has no bar.
- If `--from` starts at a `pu`, the close-up opens with the flap's edge in the empty left needle's
  place, as the whole picture has it at that step.
