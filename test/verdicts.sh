#!/bin/sh
# Runs the built program, $PROGRAM, on contests whose verdicts need explaining.
set -eu

# This map boards first less often than the shuffled queue, but takes fewer turns on average.
printf '1 3\n2 3\n2 3\n1 3\n' > p.txt

"$PROGRAM" race p.txt --seed 1 > report
diff - report << END
p.txt against a shuffled queue
8 passengers in 4 rows, called in 3 groups
1,000,000 flights, seed 1

Turns  your policy                   shuffled queue
    2                                ▎
    3  ████                          ████████▌
    4  ████████████████████████████  █████████████████████▋
    5  ████████████████              █████████████▋
    6                                ███▍
    7                                ▍
    8                                ·

Turns to board  average  std dev  best  median  95% within  worst
your policy        4.25     0.60     3       4           5      5
shuffled queue     4.27     0.89     2       4           6      8

Boarded first   flights  share
your policy     308,731  30.9%
tie             371,850  37.2%
shuffled queue  319,419  31.9%

The shuffled queue wins.
That goes by flights won. By average turns, as in a league, your policy is ahead.
On average, your policy takes 99.6% of the shuffled queue's time.
A perfect policy would board this cabin in 2 turns.
END

"$PROGRAM" league p.txt front-to-back --seed 1 > report
diff - report << END
League of 2 policies and a shuffled queue
8 passengers in 4 rows
Built-in policies fitted to p.txt
1,000,000 flights, seed 1

Place  entrant         groups  average  std dev  best  median  95% within  worst
    1  p.txt                3     4.25     0.60     3       4           5      5
    2  shuffled queue       1     4.27     0.89     2       4           6      8
    3  front-to-back        4     8.00     0.00     8       8           8      8

Head to head    against              wins     ties   losses
p.txt           shuffled queue    308,731  371,850  319,419
p.txt           front-to-back   1,000,000        0        0
shuffled queue  front-to-back     999,578      422        0

Winner: p.txt
That goes by average turns. Head to head, shuffled queue boarded first more often.
A perfect policy would board this cabin in 2 turns.
END
