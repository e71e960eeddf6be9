# Airliner Boarding Contest

Think you could board an airliner better? Put its seats into boarding groups, and race your policy
against a completely shuffled queue over a million flights. You get averages, spreads and win counts.

Passengers take up no aisle length, walk instantly and need one turn to stow a bag, which blocks
anyone behind them who is bound for the same row or beyond. So a queue takes as many turns as its
longest chain of blockers.

## Running it

    stet build -o tmp/boarding
    tmp/boarding list
    tmp/boarding race back-to-front --seed 1

The last of those draws a histogram of each side's times, and then prints:

    Turns to board  average  std dev  best  median  95% within  worst
    your policy       12.45     1.26     8      12          15     21
    shuffled queue    20.60     1.98    13      20          24     32

    Boarded first   flights   share
    your policy     999,571  >99.9%
    tie                 339   <0.1%
    shuffled queue       90   <0.1%

    Your policy wins!
    On average, your policy takes 60.5% of the shuffled queue's time.
    A perfect policy would board this cabin in 6 turns.

`--flights N` sets the number of flights. Without `--seed`, each run picks a seed and prints it.
The built-in policies use 17 rows of 6 seats, unless you give `--rows` or `--seats`. None of them is
perfect there. The exit code is 2 for a bad command line or seat map, and 3 if output was lost.

## Writing a policy

A policy is a seat map, with a line for each row, front row first, and a group number for each seat.
The lowest group boards first, and each group lines up in a random order. The map is also the cabin,
so rows can differ in length.

    # | is the aisle, and a period is an empty seat.
      3 3 | 3 3
    2 2 3 | 3 2 2
    1 1 2 | 2 . 1

To start from a built-in policy, save its map, edit it, and race the file (or `-` for standard input):

    tmp/boarding show outside-in > tmp/mine.txt
    tmp/boarding race tmp/mine.txt

## Speed

A million flights of 102 passengers take about 0.3 seconds on four cores, in under 3 MB. For up to
512 passengers, patience sorting runs on a bit set in registers (src/seat_sets.stet). Larger cabins
use a binary search (src/patience.stet), and a million flights of 900 take about 12 seconds.

## What's proved

- Every queue that's scored holds each passenger exactly once.
- A gate never lines anyone up ahead of someone from an earlier group. That it's given your policy's
  groups is only tested.
- The binary-search patience sort gives the same time as the turn-by-turn simulation in
  src/aisle.stet, for every queue. **The bit set, which cabins of up to 512 use, is only tested.**
- Wins, ties and losses add up to the number of flights, and so do each side's recorded times.
- Shuffling, scoring and recording a flight allocate no memory.

Apart from the last, these are about runs that finish. Indexes and sums that the compiler can't prove
safe are checked at run time. The compiler also checks that a contest reads no clock or other outside
state.

## What's only tested

- The bit set matches a second, separately written simulation: on every queue of every cabin of six
  passengers, on generated cabins, and on each side of every size at which the method changes.
- Whole contests match a slow one that plays out each flight, down to each win and each count.
- Every order that the groups allow comes up about equally often.
- A seed gives the same output again, and on one core as on several.
- Reading seat maps, the built-in policies, the statistics, the chart and the report.
