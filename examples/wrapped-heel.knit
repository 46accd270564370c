title: The Wrap-and-Turn Heel

# A small cuff-down sock on 32 stitches. Half of them, on one needle, become the heel.
Cast on: co 8, spare, co 8, spare, co 16, next
repeat 3
  Cuff: [(k1, p1) to end, next] x3
end
repeat 9
  Leg: (k to end, next) x3
end
To the heel: (k to end, next) x2

# Each row is a stitch shorter than the last, until five wait at each side, all wrapped.
First short row: k to last 1, w&t
Second short row: p to last 1, w&t
repeat 4
  Narrowing, right side: k to 1 before wrap, w&t
  Narrowing, wrong side: p to 1 before wrap, w&t
end

# Now each row takes one of those stitches back, and gives the next one a second wrap.
repeat 4
  Widening, right side: k to wrap, kw, w&t
  Widening, wrong side: p to wrap, pw, w&t
end
Last short row: k to wrap, kw, next

# The round comes to the last two wraps from the other side.
Across the instep: (k to end, next) x2
Across the sole: kw, k to end, next
repeat 11
  Foot: (k to end, next) x3
end
repeat 3
  Toe, first side: k1, ssk, k to end, next
  Toe, second side: k to last 3, k2tog, k1, next
  Toe, sole: k1, ssk, k to last 3, k2tog, k1, next
  Plain round: (k to end, next) x3
end
repeat 3
  Toe, first side: k1, ssk, k to end, next
  Toe, second side: k to last 3, k2tog, k1, next
  Toe, sole: k1, ssk, k to last 3, k2tog, k1, next
end
Finish: (bo to end, next) x2, bo to end
