# Notes

## Open questions
- The spec gives no upper limit on a cabin or on the number of flights, so there's none. A cabin
  that doesn't fit in memory ends the program.

## Rules that must always hold
1. Every queue holds each passenger exactly once.
2. Nobody boards ahead of someone whom the policy put in an earlier group.
3. The draw is fair: every order within a group is equally likely, and the opponent's queue is a
   complete shuffle of the same passengers.
4. A queue's score is the number of turns that it would take if I played it out turn by turn.
5. Every flight counts once, as a win, a tie or a loss, and the results describe all of them.
6. The same seed gives me the same contest, however many cores my machine has.
7. A flight allocates no memory, and a million flights of about a hundred passengers take seconds
   at most.
