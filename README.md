# Airliner Boarding Contest

Think you could board an airliner better? Put its seats into boarding groups, and race your policy
against a completely shuffled queue over a million flights. You get averages, spreads and win counts.
A league ranks it against other policies too.

Passengers take up no aisle length, walk instantly and need one turn to stow a bag, which blocks
anyone behind them who is bound for the same row or beyond. So a queue takes as many turns as its
longest chain of blockers.

## Running it

    stet build -o tmp/boarding
    tmp/boarding list
    tmp/boarding race back-to-front --seed 1

The last of those draws a histogram of each side's times, and then prints:

    Turns to board  average  std dev  best  median  95% within  worst
    your policy       12.45     1.26     8      12          15     21
    shuffled queue    20.60     1.98    13      20          24     32

    Boarded first   flights   share
    your policy     999,571  >99.9%
    tie                 339   <0.1%
    shuffled queue       90   <0.1%

    Your policy wins!
    On average, your policy takes 60.5% of the shuffled queue's time.
    A perfect policy would board this cabin in 6 turns.

`--flights N` sets the number of flights, and a verdict needs at least 10, in a race or a league.
Without `--seed`, each run picks a seed and prints it. The built-in policies use 17 rows of 6 seats,
unless you give `--rows` or `--seats`. None of them is perfect there. The exit code is 2 for a bad
command line or seat map, 3 if any output was lost, even help, and 102 if memory ran out. A reader
that closes its pipe, as `head` does, ends the program quietly with 141.

## Writing a policy

A policy is a seat map, with a line for each row, front row first, and a group number for each seat.
The lowest group boards first, and each group lines up in a random order. The map is also the cabin,
so rows can differ in length.

    # | is the aisle, and a period is an empty seat.
      3 3 | 3 3
    2 2 3 | 3 2 2
    1 1 2 | 2 . 1

To start from a built-in policy, save its map, edit it, and race the file (or `-` for standard input):

    tmp/boarding show outside-in > tmp/mine.txt
    tmp/boarding race tmp/mine.txt

If the current folder has a file with a built-in policy's title, such as `steffen`, `race` and
`league` refuse that name, since it could mean either. Write `./steffen` for the file, or rename the
file to race the built-in policy.

## Running a league

`league` takes 2 to 16 policies and `race`'s options, and the shuffled queue always enters too.

    tmp/boarding league steffen reverse-pyramid --seed 2027

After its heading, that prints:

    Place  entrant          groups  average  std dev  best  median  95% within  worst
        1  reverse-pyramid       6    11.50     0.89     9      11          13     18
        2  steffen             102    12.00     0.00    12      12          12     12
        3  shuffled queue        1    20.60     1.98    14      20          24     32

    Head to head     against              wins     ties   losses
    reverse-pyramid  steffen           539,345  340,908  119,747
    reverse-pyramid  shuffled queue    999,998        1        1
    steffen          shuffled queue  1,000,000        0        0

    Winner: reverse-pyramid
    A perfect policy would board this cabin in 6 turns.

The standings go by exact total turns. Entrants share each flight's luck, so two copies of a map
always tie. There's a winner only if its lead in turns over every rival is more than luck could
explain. `free-for-all` draws its own shuffle, as in a race, so it needn't tie with the shuffled
queue.

A race goes by flights won and a league by average turns, so the same flights can have opposite
winners. Whenever a winner is behind by the other measure, the line after the verdict says so:

    The shuffled queue wins.
    That goes by flights won. By average turns, as in a league, your policy is ahead.

    Winner: p.txt
    That goes by average turns. Head to head, shuffled queue boarded first more often.

Everyone boards one cabin. With only built-in policies, `--rows` and `--seats` give it. Otherwise
it's the first seat map, and every other map needs as many rows, and as many passengers in each.
Built-in policies are fitted to that first map a row at a time, and its empty seats stay empty. So if
your maps leave different seats empty, which comes first can change how a built-in policy does. The
heading names it, as in `Built-in policies fitted to c.txt`.

## Showing a built-in policy on your cabin

If a built-in policy beats your map, start your next try from it. `show NAME --cabin MAP` prints it
with the groups that it gets in a league whose first map is MAP.

    tmp/boarding show reverse-pyramid --cabin tmp/mine.txt > tmp/next.txt

For the three-row map under "Writing a policy", that saves:

    # reverse-pyramid: diagonal bands, from the rear windows to the front aisle
    # Fitted to tmp/mine.txt
    # The front row is first. The lowest group boards first.
    3 4 | 4 3
    2 3 4 | 4 3 2
    1 2 3 | 3 . 1

Your rows, seats, bars and empty seats stay where they are, and your groups, comments and spacing are
dropped. Bars don't affect the fitting, which takes each row's aisle to be in its middle. MAP is `-`
for standard input, and otherwise always a file, even if it has a built-in policy's title. `--rows`
and `--seats` can't be used with it. Save the result under a new name, since the shell would empty
MAP before it's read.

## Limits

A cabin holds at most 1,000,000 passengers, and empty seats don't count. A seat map has at most
32,000,000 bytes, counting everything. Anything larger is refused with exit code 2. In a league, these
apply to each map alone. `show --cabin` also refuses to print a map of more bytes than that, since it
couldn't be raced. The number of flights has no limit.

A cabin of a million passengers takes about 250 MB on four cores, which board only 10 to 40 of its
flights a second, so give it a small `--flights`, such as 10 or 20. A league of 16 in that cabin
takes about 1.5 GB, and boards 2 to 5 flights a second.

## Speed

On four cores with AVX-512, a million flights of 102 passengers take about 0.03 seconds, and a
million of 550 about 0.3, in under 3 MB. With only AVX2 they take two to four times as long, and
without it ten to fifteen. test/evening.sh is the load that it's tuned on, which takes about 3
seconds. A league boards each shuffled queue only once, so one of all six built-in policies takes
about half as long as their six races.

A cabin of up to 1,024 passengers, in up to 255 occupied rows, boards a *fleet* of 64 flights at a
time, one in each lane of a vector (src/hub.stet).

| Step | Method | Module |
|-|-|-|
| Random picks | The library's generator, in 16-bit pieces | src/dice.stet |
| Shuffling a group of up to 192 | Tracing each place back to its passenger | src/tracing.stet |
| Shuffling a larger group | Swaps | src/swapping.stet |
| Timing up to 33 rows of 7 | Patience sorting, as a count of the tops in each row | src/fleet_counts.stet |
| Timing other cabins | Patience sorting, on six piles at a time | src/fleet_piles.stet |

A larger cabin takes the *plain path*, a flight at a time, and a million flights of 1,200 take 14 to
20 seconds. There patience sorting runs on a bit set for up to 512 passengers (src/seat_sets.stet),
and otherwise uses a binary search (src/patience.stet). The plain path also takes over a fleet in
the very rare case that one of its random numbers has to be drawn again.

## What's proved

The proofs cover the contest itself, from the groups that were read to the counts, times and
standings. Reading the right groups from your map, fitting a built-in policy, choosing the winner
and printing the report are only tested, as the next section says.

In a race, for every policy, seed and number of flights, and on the plain path and in a fleet alike:

- Each side's time in a flight is what the turn-by-turn simulation in src/aisle.stet gives for its
  queue. That's also the length of the queue's longest chain of blockers.
- Each queue holds every passenger exactly once. In your policy's, nobody is ahead of someone whom
  the policy put in an earlier group.
- Your policy's queue is the `random` library's shuffle of each whole group. The opponent's is its
  shuffle of the whole cabin, which your groups can't affect.
- The wins, ties and losses, and each side's number of flights for each time, count every flight
  once.
- The best, median, "95% within" and worst times are right for those counts.
- The results are the same as those of boarding one flight at a time on one core.

In a league:

- On every flight, each policy and the shuffled queue take the turns that they do in that policy's
  own race, whoever else enters, and in whatever order.
- Each pair's wins, ties and losses count every flight once, by who took fewer turns. Each entrant's
  total turns are exact, and so are the sums that measure its lead over a rival.
- An entrant counts as clearly ahead of a rival just when the rule in NOTES.md says so, and never if
  the rival's total is as good.
- Given the totals, the standings list everyone once, fewest turns first. Equal totals share a place
  and keep their order.

In both:

- Flying the flights always ends, and doesn't crash, as long as it fits in memory.
- It reads no clock or other outside state, so the same policies, seed and number of flights give
  the same counts.
- Shuffling, scoring and recording a flight allocate no memory. Memory is allocated for each batch
  of flights, and there are at most 64 batches, however many flights you ask for.

About cabins and maps:

- No policy ever holds more than 1,000,000 passengers, even while its map is being read.
- `--rows` and `--seats` make too large a cabin exactly if they multiply to more than that.
- Every read of a file or standard input has a limit of 32,000,000 bytes.
- A name that's typed for a race or a league only finds a built-in policy if the check for a file of
  that name has said that there's none. That check itself is only tested.
- Two maps count as the same cabin exactly if they have as many rows, and as many passengers in
  each. Otherwise the comparison finds the first row that differs.
- A fitted policy has as many rows as its map, and as many passengers in each. That each seat stays
  in its place, and an empty one stays empty, is only tested.
- Quoting a bad word gives at most 165 characters, all of them printable ASCII, and cleaning a map's
  name for the `# Fitted to` comment leaves no line break in it. That the program prints those safe
  forms is only tested.

All that goes to standard output, including help, is written in one way, and if that reports a
failure, the exit code is 3.

Two rules are checked on every call instead: a league's policies all have one cabin, and a map from
`show --cabin` has at most 32,000,000 bytes. Outside the flights, indexes and sums that the compiler
can't prove safe are checked at run time too.

The proofs are about the source code, so they rely on the compiler, on the libraries doing what they
say, and on parallel work giving a plain loop's result.

To read them, start with src/flights.stet, which says what each flight should come to, and the
claims on `race` and `league` in src/contest.stet. A fleet takes two shortcuts, and both are proved
to give the same times: it lines up row numbers and not passengers, and it times a policy that leaves
nothing to chance only once. The longer proofs are in src/proofs/, each named for its module.
proofs/found/ is Stet's record of its slow searches. Proving everything afresh takes about three
minutes.

## What's only tested

- Reading the command line and seat maps, and the built-in policies, including the groups that they
  get when they're fitted to a map.
- That `show --cabin` prints the groups that a league gives, keeps every row, seat, bar and empty
  seat, and prints a map that can be raced, and which refusal it gives. It was measured by hand on
  the largest maps, where it took about a second and 100 MB at most.
- Which refusal a league gives, how its verdict picks a winner or a rival from the pairs, and that
  its report puts each number beside the right name, and names the map that policies were fitted to.
- That a map right at a limit is raced and one just over it is refused, that the longest maps from
  `show` can be raced, and what each refusal says, including which bytes it quotes. A refusal's
  memory was only measured by hand, and was under 70 MB for a map that's over a limit as it's read.
- That a report says so exactly when its winner is behind by the other measure, and exactly when it
  has too few flights to call.
- The average, the standard deviation, the perfect policy's time, the verdict, the chart, the report
  and the other exit codes.
- That src/aisle.stet means what the spec does. Each way of timing, and whole contests, are compared
  with a second simulation that was written separately.
- That the draw is fair. This rests on the library's generator, and tests find that every order of a
  few passengers comes up about equally often.
- That the built program gives the same output for a seed on one core as on several, and as earlier
  versions did.
- That it does so on other processors. test/processors.sh compares this machine's widest vector code
  with a build that has no AVX-512, and with one that has no vectors. It can't run code that this
  machine lacks the instructions for, such as arm64's.
- That a million flights take seconds at most, and that a fleet boards ordinary flights itself,
  and doesn't leave them to the plain path. A league's time against its races' was measured by hand.
