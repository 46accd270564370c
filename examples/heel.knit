title: Turning the Sock Heel

# A small cuff-down sock on 32 stitches. Half of them, on one needle, become the heel.
Cast on: co 8, spare, co 8, spare, co 16, next
repeat 3
  Cuff: [(k1, p1) to end, next] x3
end
repeat 5
  Leg: (k to end, next) x3
end
To the heel: (k to end, next) x2

# The flap is worked back and forth, while the instep stitches rest.
repeat 8
  Flap, right side: (sl1, k1) to end, turn
  Flap, wrong side: sl1, p to end, turn
end

# Each short row closes the gap that the last turn on that side left.
Heel turn, row 1: sl1, k8, ssk, k1, turn
Heel turn, row 2: sl1, p3, p2tog, p1, turn
repeat 2
  Heel turn, right side: sl1, k to 1 before gap, ssk, k1, turn
  Heel turn, wrong side: sl1, p to 1 before gap, p2tog, p1, turn
end

First gusset edge: sl1, k to end, pu 9, next
Across the instep: k to end, gather, k to end, spare
Second gusset edge: pu 9, gather, k5, spare

# Rounds now begin at the middle of the sole.
repeat 6
  Gusset, first side: k to last 3, k2tog, k1, next
  Instep: k to end, next
  Gusset, second side: k1, ssk, k to end, next
  Plain round: (k to end, next) x3
end
repeat 4
  Foot: (k to end, next) x3
end
repeat 3
  Toe, first side: k to last 3, k2tog, k1, next
  Toe, top: k1, ssk, k to last 3, k2tog, k1, next
  Toe, second side: k1, ssk, k to end, next
  Plain round: (k to end, next) x3
end
repeat 3
  Toe, first side: k to last 3, k2tog, k1, next
  Toe, top: k1, ssk, k to last 3, k2tog, k1, next
  Toe, second side: k1, ssk, k to end, next
end
Finish: (bo to end, next) x2, bo to end
