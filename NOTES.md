# Notes

## Open questions
- The spec doesn't say what "remain" covers when there are several needles. Here it's the stitches
  on the left needle. A row never spills onto the next needle unless the directions say so.
- The spec doesn't say whether the instruction that runs short is begun. Here it isn't: `k12` with
  ten stitches left works none of them.

## Rules that must always hold
1. Every loop is on exactly one needle, or was worked into one later stitch, or was bound off. It's
   never two of those, and never none.
2. A stitch is pulled through the loops that were next on the left needle, and through no others.
3. The first time I meet a maneuver, it's shown slowly, even in the middle of a repeat.
4. A row that needs more stitches than remain stops the lesson at that instruction. I see all that
   came before it, and nothing after. A row that has enough stitches never stops.
5. The picture shows what the directions did: the same loops, on the same needles, in that order.
