# Airliner Boarding Contest

Think you could board an airliner better? Put its seats into boarding groups, and race your policy
against a completely shuffled queue over a million flights. You get averages, spreads and win counts.

Passengers take up no aisle length, walk instantly and need one turn to stow a bag, which blocks
anyone behind them who is bound for the same row or beyond. So a queue takes as many turns as its
longest chain of blockers.

## Running it

    stet build -o tmp/boarding
    tmp/boarding list
    tmp/boarding race back-to-front --seed 1

The last of those draws a histogram of each side's times, and then prints:

    Turns to board  average  std dev  best  median  95% within  worst
    your policy       12.45     1.26     8      12          15     21
    shuffled queue    20.60     1.98    13      20          24     32

    Boarded first   flights   share
    your policy     999,571  >99.9%
    tie                 339   <0.1%
    shuffled queue       90   <0.1%

    Your policy wins!
    On average, your policy takes 60.5% of the shuffled queue's time.
    A perfect policy would board this cabin in 6 turns.

`--flights N` sets the number of flights. Without `--seed`, each run picks a seed and prints it.
The built-in policies use 17 rows of 6 seats, unless you give `--rows` or `--seats`. None of them is
perfect there. The exit code is 2 for a bad command line or seat map, and 3 if output was lost.

## Writing a policy

A policy is a seat map, with a line for each row, front row first, and a group number for each seat.
The lowest group boards first, and each group lines up in a random order. The map is also the cabin,
so rows can differ in length.

    # | is the aisle, and a period is an empty seat.
      3 3 | 3 3
    2 2 3 | 3 2 2
    1 1 2 | 2 . 1

To start from a built-in policy, save its map, edit it, and race the file (or `-` for standard input):

    tmp/boarding show outside-in > tmp/mine.txt
    tmp/boarding race tmp/mine.txt

## Speed

On four cores with AVX-512, a million flights of 102 passengers take about 0.03 seconds, and a
million of 550 about 0.3, in under 3 MB. With only AVX2 they take two to four times as long.
test/evening.sh is the load that it's tuned on, which takes about 3 seconds.

A cabin of up to 1,024 passengers, in up to 255 occupied rows, boards a *fleet* of 64 flights at a
time, one in each lane of a vector (src/hub.stet).

| Step | Method | Module |
|-|-|-|
| Random picks | The library's generator, in 16-bit pieces | src/dice.stet |
| Shuffling a group of up to 192 | Tracing each place back to its passenger | src/tracing.stet |
| Shuffling a larger group | Swaps | src/swapping.stet |
| Timing up to 33 rows of 7 | Patience sorting, as a count of the tops in each row | src/fleet_counts.stet |
| Timing other cabins | Patience sorting, on six piles at a time | src/fleet_piles.stet |

A larger cabin takes the *plain path*, a flight at a time, and a million flights of 1,200 take about
14 seconds. There patience sorting runs on a bit set for up to 512 passengers (src/seat_sets.stet),
and otherwise uses a binary search (src/patience.stet). The plain path also takes over a fleet in
the very rare case that one of its random numbers has to be drawn again.

## What's proved

For every cabin:

- Wins, ties and losses add up to the number of flights, and so do each side's recorded times.
- Shuffling, scoring and recording a flight allocate no memory.

For the plain path alone. **That a fleet, which boards every cabin of a usual size, gives the same
results as the plain path is only tested.**

- Every queue that it scores holds each passenger exactly once.
- Its gate never lines anyone up ahead of someone from an earlier group. That it's given your
  policy's groups is only tested.
- The binary-search patience sort gives the same time as the turn-by-turn simulation in
  src/aisle.stet, for every queue. The bit set is only tested.

Apart from the one about memory, these are about runs that finish. Indexes and sums that the compiler
can't prove safe are checked at run time. The compiler also checks that a contest reads no clock or
other outside state.

## What's only tested

- Each of a fleet's flights gets the library's random picks and the plain gate's queue, on generated
  groups, on each side of every size at which the shuffle changes, and with seeds made to hit the
  rarest draws.
- A fleet's two ways of timing match a second, separately written simulation, on generated cabins
  and at their limits. So does the bit set, also on every queue of every cabin of six passengers.
- Whole contests match the plain path's, and a slow one that plays out each flight, down to each win
  and each count.
- Every order that the groups allow comes up about equally often at the plain gate.
- A seed gives the same output again, on one core as on several, and as it did before the tuning. So it
  does in the builds without AVX-512 and without vectors (test/processors.sh).
- Reading seat maps, the built-in policies, the statistics, the chart and the report.
