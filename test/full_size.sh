#!/bin/sh
# Runs the built program, $PROGRAM, on contests of a real size.
set -eu
. "$(dirname "$0")/helpers.sh"

# A million flights of 102 passengers take about a tenth of a second of processor time.
timeout 20 "$PROGRAM" race back-to-front --seed 1 > first || fail "a million flights failed or were slow"
grep -q '^1,000,000 flights, seed 1$' first || fail "the default isn't a million flights"

# A seed that someone wrote down has to give the same contest in later versions too.
grep -q '^your policy  *999,571 ' first || fail "seed 1 gave different wins"
grep -q '^shuffled queue  *20.60  *1.98  *13  *20  *24  *32$' first || fail "seed 1 gave different times"

# So it does in cabins that are too large for a fleet, which use the bit set and the binary search.
expect_report 3904647317 race back-to-front --rows 256 --seats 1 -n 20000 --seed 2027
expect_report 3895075694 race back-to-front --rows 256 --seats 2 -n 20000 --seed 2027
expect_report 3003403657 race back-to-front --rows 200 --seats 6 -n 20000 --seed 2027

"$PROGRAM" race back-to-front --seed 1 > again
cmp first again

if command -v taskset > /dev/null; then
  core=$(taskset -cp $$ | sed 's/.*: *\([0-9]*\).*/\1/')
  taskset -c "$core" "$PROGRAM" race back-to-front --seed 1 > one_core
  cmp first one_core
fi

# A printed seat map races as the built-in policy does. Only the title differs.
"$PROGRAM" show back-to-front | "$PROGRAM" race - --seed 1 | tail -n +2 > piped
tail -n +2 first | cmp - piped

# A cabin of a million seats, each in its own group.
"$PROGRAM" show steffen --rows 100000 --seats 10 > huge.txt
"$PROGRAM" race huge.txt --flights 4 > huge
grep -q '^1,000,000 passengers in 100,000 rows, called in 1,000,000 groups$' huge || fail "$(cat huge)"
grep -q '^your policy  *20.00  *0.00 ' huge || fail "$(cat huge)"
