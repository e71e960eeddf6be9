#!/bin/sh
# Runs the built program, $PROGRAM, on leagues of a real size.
set -eu
. "$(dirname "$0")/helpers.sh"

# With a million flights and no luck, everyone ties and keeps the order typed.
"$PROGRAM" league steffen outside-in --rows 1 --seats 3 --seed 5 > report
diff - report << END
League of 2 policies and a shuffled queue
3 passengers in 1 row
1,000,000 flights, seed 5

Place  entrant         groups  average  std dev  best  median  95% within  worst
    1  steffen              3     3.00     0.00     3       3           3      3
    1  outside-in           2     3.00     0.00     3       3           3      3
    1  shuffled queue       1     3.00     0.00     3       3           3      3

Head to head  against         wins       ties  losses
steffen       outside-in         0  1,000,000       0
steffen       shuffled queue     0  1,000,000       0
outside-in    shuffled queue     0  1,000,000       0

Too close to call between steffen and outside-in.
A perfect policy would board this cabin in 3 turns.
END

# Takes an entrant in the file league, and then the arguments of its race. Both have to give the same
# statistics for each side, and the same wins, ties and losses against the shuffled queue.
expect_as_raced() {
  name=$1
  shift
  "$PROGRAM" race "$@" | tr -s ' ' > race
  own=$(sed -n 's/^your policy //p' race | head -n 1)
  shuffled=$(sed -n 's/^shuffled queue //p' race | head -n 1)
  set -- $(sed -n '/^Boarded first/,/^$/s/.* \([0-9,]*\) [^ ]*%$/\1/p' race)
  tr -s ' ' < league > squeezed
  grep -qx " [0-9]* $name [0-9,]* $own" squeezed \
    && grep -qx " [0-9]* shuffled queue 1 $shuffled" squeezed \
    && grep -qx -e "$name shuffled queue $1 $2 $3" -e "shuffled queue $name $3 $2 $1" squeezed \
    || fail "$name differs from its race: $(cat race league)"
}

all=$("$PROGRAM" list | cut -d ' ' -f 1)

# A million flights of all six take about half a second of processor time.
timeout 30 "$PROGRAM" league $all --seed 2027 > league || fail "a million flights failed or were slow"
for policy in $all; do expect_as_raced "$policy" "$policy" --seed 2027; done

# A seed that someone wrote down has to give the same league in later versions, and on one core.
expect_report 47910239 league $all --seed 2027
cmp report league

if command -v taskset > /dev/null; then
  core=$(taskset -cp $$ | sed 's/.*: *\([0-9]*\).*/\1/')
  taskset -c "$core" "$PROGRAM" league $all --seed 2027 | cmp - league
fi

# The largest league has sixteen policies, each for a million passengers. Its maps together are far
# over the limits, which apply to each alone.
"$PROGRAM" show steffen --rows 100000 --seats 10 > map0
for copy in 1 2 3 4 5 6 7 8 9; do ln map0 "map$copy"; done
"$PROGRAM" league $all map? -n 2 --seed 1 > league
expect_as_raced map9 map9 -n 2 --seed 1
expect_as_raced reverse-pyramid reverse-pyramid --rows 100000 --seats 10 -n 2 --seed 1
