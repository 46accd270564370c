#!/bin/sh
# Runaway counts are refused quickly, and lessons that are just within the limits are drawn.
set -eu
. "$(dirname "$0")/expect.sh"

# Draws these directions, with any options after them. Each takes two seconds at most, but the time
# limit allows for a busy machine.
draw() {
  directions=$1
  shift
  printf '%b\n' "$directions" | timeout 30 "$PROGRAM" "$@" -o lesson.svg
}

expect_exit 2 draw 'co 99999999999'
expect_exit 2 draw 'co 2, (k to end) x99999999999'
expect_exit 2 draw '(co 1, spare) x25000'
expect_exit 2 draw 'co 25000, turn x99999999999'
expect_exit 2 draw 'co 25000, spare, turn x99999999999'
expect_exit 2 draw 'co 6000, turn, (k2, turn, k1, turn) x5999, turn x99999999999'
test ! -e lesson.svg

expect_exit 0 draw 'co 50000'
expect_exit 0 draw 'co 10000, turn x40000'
expect_exit 0 draw '(co 1, spare) x24, co 1, turn x49951'

# Thousands of wraps wait at once, while their needle is turned or their loops are slipped.
expect_exit 0 draw 'co 4000, turn, (w&t, turn, sl1) x4000, turn x33999'
expect_exit 0 draw 'co 2000, turn, (w&t, turn, w&t, turn, sl1) x2000, (turn, sl to end) x3'
expect_exit 2 draw 'co 25000, turn, (w&t, turn, kw) x25000'

# The largest frill at each end, and the largest flat piece that widens.
expect_exit 0 draw 'co 128, next, (k to end, next) x370, k2tog to end, next, (k to end, next) x30'
expect_exit 0 draw 'co 64, next, (k to end, next) x30, (k1, co 1) x64, (next, k to end) x370'
expect_exit 0 draw 'co 4, turn, (k1, co 1, k to last 1, co 1, k1, turn, p to end, turn) x155'

# Nearly all of the steps are skipped.
expect_exit 0 draw 'co 49999\nco 1' --from=2
expect_exit 0 draw 'co 4000, turn, (w&t, turn, sl1) x4000, turn x33998\nturn' --from=2
