# Airliner Boarding Contest

Think you could board an airliner better? Put its seats into boarding groups, and this command races
your policy against a completely shuffled queue over a million flights. A league ranks it against
other policies too.

Passengers take up no aisle length, walk instantly and need one turn to stow a bag, which blocks
anyone behind them who is bound for the same row or beyond. So a queue takes as many turns as its
longest chain of blockers.

## Write a policy, race it and see how it ranks

Build the program, from the top of this project.

```sh
stet build -o tmp/boarding
```

A policy is a seat map, with a line for each row and a group number for each seat. The lowest group
boards first, and each group lines up in a random order. The map is also the cabin, so rows can
differ in length, and `#` starts a comment. This saves a map that boards from the back:

```sh
cat > tmp/mine.txt << END
# The front row is first. | is the aisle, and a period is an empty seat.
  3 3 | 3 3
3 3 3 | 3 3 3
2 2 2 | 2 2 2
2 2 2 | 2 . 2
1 1 1 | 1 1 1
1 1 1 | 1 1 1
END
```

Race it against the shuffled queue. The report draws a histogram of each side's times, and ends as
shown.

```sh
tmp/boarding race tmp/mine.txt --seed 1
```
```text
Turns to board  average  std dev  best  median  95% within  worst
your policy        8.22     0.99     6       8          10     12
shuffled queue    11.91     1.56     7      12          15     22

Boarded first   flights  share
your policy     965,716  96.6%
tie              26,722   2.7%
shuffled queue    7,562   0.8%

Your policy wins!
On average, your policy takes 69.0% of the shuffled queue's time.
A perfect policy would board this cabin in 6 turns.
```

To see how it ranks, enter it in a league of 2 to 16 policies. They can be your own maps, or any of
the six built-in policies that `tmp/boarding list` describes. The shuffled queue always enters too.
These standings are followed by each pair's wins, ties and losses, and then by the verdict.

```sh
tmp/boarding league tmp/mine.txt outside-in reverse-pyramid --seed 1
```
```text
Place  entrant          groups  average  std dev  best  median  95% within  worst
    1  reverse-pyramid       5     7.66     0.48     6       8           8      9
    2  tmp/mine.txt          3     8.22     0.99     6       8          10     12
    3  outside-in            3    11.21     1.00     8      11          13     16
    4  shuffled queue        1    11.91     1.56     7      12          15     22
```

A built-in policy won, so start your next try from it. This prints it on your cabin, with the groups
that it had in the league, and saves that for you to edit and race.

```sh
tmp/boarding show reverse-pyramid --cabin tmp/mine.txt | tee tmp/next.txt
```
```text
# reverse-pyramid: diagonal bands, from the rear windows to the front aisle
# Fitted to tmp/mine.txt
# The front row is first. The lowest group boards first.
4 5 | 5 4
3 4 5 | 5 4 3
3 4 5 | 5 4 3
2 3 4 | 4 . 2
1 2 3 | 3 2 1
1 2 3 | 3 2 1
```

## Options

`--flights N` sets the number of flights in a race or a league. Without `--seed`, each run picks a
seed and prints it, so that you can repeat the contest. In place of a map's name, `-` reads standard
input. When there's no map, `race`, `league` and `show` give a built-in policy 17 rows of 6 seats,
where none of them is perfect. `--rows` and `--seats` change that, and are refused with a map.

The exit code is 2 for a bad command line or seat map, 3 if any output was lost, even help, and 102
if memory ran out. A reader that closes its pipe, as `head` does, ends the program quietly with 141.

## Warnings

- **Save a fitted map under a new name.** If you send `show --cabin MAP` to MAP itself, the shell
  empties your map before it's read.
- **A race and a league can name opposite winners,** since a race goes by flights won and a league
  by average turns. The report says so when its winner is behind by the other measure. Neither names
  a winner whose lead luck could explain, and a verdict needs at least 10 flights.
- **The order of a league's maps can matter.** The first is the cabin, and the others need as many
  rows, with as many passengers in each. Built-in policies are fitted to the first, whose empty
  seats stay empty. Fitting ignores its bars, and takes each row's aisle to be in its middle.
- **Entrants share each flight's luck,** so two copies of a map always tie. But `free-for-all` draws
  its own shuffle, so it needn't tie with the shuffled queue.
- **A file with a built-in policy's title, such as `steffen`, makes that name unusable** in `race`
  and `league`, since it could mean either. Write `./steffen` for the file, or rename the file to
  race the built-in policy. After `--cabin`, a title always means the file.

## Limits and speed

A cabin holds at most 1,000,000 passengers, and empty seats don't count. A seat map has at most
32,000,000 bytes, counting everything. Anything larger is refused, and in a league these limits
apply to each map alone. `show --cabin` also refuses to print a longer map than that, since it
couldn't be raced. The number of flights has no limit.

On four cores with AVX-512, a million flights of 102 passengers take about 0.03 seconds, and a
million of 550 about 0.3, in under 3 MB. With only AVX2 they take two to four times as long, and
without it ten to fifteen. A cabin of over 1,024 passengers or 255 occupied rows is far slower, so
that a million flights of 1,200 take 14 to 20 seconds. A cabin of a million passengers takes about
250 MB and boards only 10 to 40 flights a second, so give it a small `--flights`, such as 10 or 20.
A league of 16 in that cabin takes about 1.5 GB, and boards 2 to 5 flights a second.

## What's proved

The proofs cover the contest itself, from the groups that were read to the counts, times and
standings. They hold for every policy, seed and number of flights.

- **The queues are legal.** Each holds every passenger exactly once, and nobody is ahead of someone
  from an earlier group. Your policy's queue is the `random` library's shuffle of each group, and
  the opponent's is its shuffle of the whole cabin, which your groups can't affect.
- **The times are right.** Each is what the turn-by-turn simulation in src/aisle.stet gives for its
  queue, which is also the length of the queue's longest chain of blockers.
- **Every flight counts once,** in each entrant's times and in each pair's wins, ties and losses.
  The total turns and the best, median, "95% within" and worst times are right for those counts.
- **A seed repeats its contest.** Nothing outside affects the counts, which are those of boarding
  one flight at a time on one core. In a league, each entrant takes the turns that it does in its
  own race, whoever else enters, and in whatever order.
- **Places are in order.** Given the totals, the standings list everyone once, fewest turns
  first. An entrant counts as clearly ahead of a rival just when the rule in NOTES.md says so, and
  never if the rival's total is as good. In under 10 flights, no lead can be clear, in a league or a
  race.
- **Flying the flights always ends without a crash,** as long as it fits in memory. Memory is
  allocated for each of at most 64 batches, and never for a flight.
- **Sizes are capped.** No policy ever has over 1,000,000 passengers, every read of a map has a limit
  of 32,000,000 bytes, and `--rows` and `--seats` make too large a cabin exactly if they multiply to
  over a million.
- **Cabins are matched correctly.** Two count as the same exactly if they have as many rows, and as
  many passengers in each, and a fitted policy has its map's cabin.

A few smaller things are proved too. A race or a league only finds a built-in policy once the check
for a file of that name has said that there's none. Quoting a bad word gives at most 165 printable
ASCII characters, and cleaning a name for `# Fitted to` leaves no line break in it. Everything that
goes to standard output is written in one way, and if that fails, the exit code is 3.

Two rules are checked on every call instead: a league's policies all have one cabin, and a map from
`show --cabin` is short enough to race. So are the indexes and sums outside the flights that the
compiler can't prove safe. The proofs rely on the compiler, on the libraries doing what they say,
and on parallel work giving a plain loop's result.

## What's only tested

- **Setting up a contest is mostly only tested.** That's reading the command line and the seat
  maps, checking whether a title is a file, the built-in policies' groups and fitting them to a map,
  what `show` prints, and each refusal's words and exit code.
- **So is the report.** That's picking the winner, the average, the standard deviation, the perfect
  policy's time, the chart, and putting each number beside the right name.
- **The draw's fairness** rests on the library's generator. Tests find that every order of a few
  passengers comes up about equally often.
- **That src/aisle.stet means what the spec does** is tested against a second simulation, which was
  written separately.
- **The built program** is tested on each side of its limits, and for taking seconds at most over a
  million flights. It has to print the same for a seed as earlier versions did, on one core or
  several, and with or without vector code. Code for another kind of processor, such as arm64, isn't
  run. The figures for time and memory above were measured by hand.

## Changing the program

NOTES.md has the rules that the program has to keep. To read the code, start with src/main.stet,
which runs each command, and then src/contest.stet, which says how the contest's parts fit together
and has the main claims. The longer proofs are in src/proofs/, and proofs/found/ is Stet's record of
its slow searches.

A module's tests are beside it, and those of whole commands are in src/main.tests and
src/end_to_end/. The scripts in test/ run the built program. Among them, test/readme.sh runs the
examples on this page, and test/evening.sh is the load that the program is tuned on. To check a
change, run `stet prove --thorough` and then `stet test --thorough --scripts`, which take a few
minutes. Without `--thorough`, the scripts get a build that's too slow for them.
