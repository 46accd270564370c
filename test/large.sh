#!/bin/sh
# Draws an adult's sock, with over 9,000 stitches, whole and from its heel, and checks that the
# pictures are well-formed XML.
set -eu

cat > sock.knit <<'END'
title: Socks <& more>
co 32, spare, co 16, spare, co 16, next
repeat 12
  [(k2, p2) to end, next] x3
end
repeat 40
  (k to end, next) x3
end
repeat 16
  (sl1, k1) to end, turn
  sl1, p to end, turn
end
sl1, k18, ssk, k1, turn
sl1, p7, p2tog, p1, turn
repeat 5
  sl1, k to 1 before gap, ssk, k1, turn
  sl1, p to 1 before gap, p2tog, p1, turn
end
sl1, k to end, pu 17, next
k to end, gather, k to end, spare
pu 17, gather, k10, spare
repeat 11
  k to last 3, k2tog, k1, next
  k to end, next
  k1, ssk, k to end, next
  (k to end, next) x3
end
repeat 35
  (k to end, next) x3
end
repeat 11
  k to last 3, k2tog, k1, next
  k1, ssk, k to last 3, k2tog, k1, next
  k1, ssk, k to end, next
  (k to end, next) x3
end
END

"$PROGRAM" sock.knit -o sock.svg
grep -q 'Still on the needles: 20' sock.svg
if grep -q NaN sock.svg; then
  echo "the fabric's shape didn't settle"
  exit 1
fi

"$PROGRAM" sock.knit --from 9 -o heel.svg
grep -q 'Still on the needles: 20' heel.svg

for picture in sock.svg heel.svg; do
  python3 -c 'import sys, xml.parsers.expat as e; e.ParserCreate().ParseFile(sys.stdin.buffer)' < $picture
done
