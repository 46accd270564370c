#!/bin/sh
# Tests the output and exit codes of the built program, $PROGRAM. It runs in an empty folder.
set -eu
. "$(dirname "$0")/expect.sh"

printf 'co 2, turn\nk2tog\n' > in
expect_exit 0 "$PROGRAM" in --loops -o saved
expect_text saved 'loop 3: k2tog through 1 2'

# The value of --from isn't taken for the file, wherever it comes.
expect_exit 0 "$PROGRAM" --from 2 in -o saved
expect_text saved "data-seconds='6'"

# The directions aren't overwritten, however they're given and whatever --out calls them.
cp in original
ln -s in link
for name in in ./in link; do
  expect_exit 2 "$PROGRAM" in -o "$name"
  expect_exit 2 "$PROGRAM" link -o "$name"
  expect_exit 2 "$PROGRAM" -o "$name" < in
  expect_text err 'would overwrite the directions'
  cmp in original
done

# Any other file is replaced.
expect_exit 0 "$PROGRAM" -o saved < in
expect_text saved '<svg'

# It isn't the directions' fault if --out can't even be looked at.
ln -s circle circle
expect_exit 3 "$PROGRAM" in -o circle
expect_exit 3 "$PROGRAM" -o circle < in

printf 'co 2, turn\nk3\n' > short
expect_exit 1 "$PROGRAM" short
expect_text err 'the lesson stops at line 2'

# The deepest repeats and brackets that are read can be played too.
python3 -c "print('repeat 1\n' * 1000 + '(' * 900 + 'co 1' + ')' * 900 + '\nend' * 1000)" > deep
expect_exit 0 "$PROGRAM" deep --loops
expect_text out 'needle B: 1'

expect_exit 2 "$PROGRAM" missing
expect_text err 'no such file or folder'

expect_exit 0 "$PROGRAM" --help
expect_text out usage
expect_text out '--from LINE'
