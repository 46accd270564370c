title: A Practice Heel

# Just the flap and the turn, worked flat, with every short row written out.
Cast on: co 14, turn, p to end, turn
repeat 4
  Flap, right side: (sl1, k1) to end, turn
  Flap, wrong side: sl1, p to end, turn
end
Row 1: sl1, k7, ssk, k1, turn
Row 2: sl1, p3, p2tog, p1, turn
Row 3: sl1, k4, ssk, k1, turn
Row 4: sl1, p5, p2tog, p1, turn
Row 5: sl1, k6, ssk, turn
Row 6: sl1, p6, p2tog, turn
Gusset edge: sl1, k to end, pu 5
