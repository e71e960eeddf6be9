# Notes

## Rules that must always hold
These hold for a race and a league alike.

1. Every queue holds each passenger exactly once.
2. Nobody boards ahead of someone whom the policy put in an earlier group.
3. The draw is fair: every order within a group is equally likely, and the opponent's queue is a
   complete shuffle of the same passengers.
4. A queue's score is the number of turns that it would take if I played it out turn by turn.
5. For every pair of entrants, every flight counts once, and the results describe all of them. It's
   a win for the one that takes fewer turns and a loss for the other, or else a tie.
6. The same seed gives me the same contest, whatever processor my machine has, however many cores,
   and in later versions too, as long as it's within the limits in README.md.
7. With one seed, all policies for a cabin meet the same shuffled queues. On every flight of a
   league, each entrant takes just the turns that `race` gives it, whoever else enters, and in
   whatever order. For a fitted built-in policy, that means racing its fitted map.
8. A flight allocates no memory, and a million flights of about a hundred passengers take seconds
   at most. A league of all six built-in policies takes about as long as their six races, or less.
9. Too large a cabin or map gets a one-line refusal and exit code 2, never a trace, and memory
   doesn't grow with how far over the limits it is.
10. Every map that `show` prints can be raced.
11. `show --cabin` gives each passenger the group that a league gives that seat when the map is its
    first. It adds, drops and moves no row, seat or bar, and an empty seat stays empty.
12. A quoted word is short, and nothing in it is invisible.
13. A name that could mean either my file or a built-in policy is never raced. A title is refused,
    at the point where a bad map would be, if the current folder has a file of that name. An empty
    file, a pipe, a device and a link to any file count. A folder, a link to one and a link that
    leads nowhere don't. If the system won't say which it is, as in a folder that can't be searched,
    the title is refused with the system's reason.
14. When the winner is behind by the other measure, a line after the verdict says so, and only then.
    In a race, that's when the loser has fewer exact total turns. In a league, it's when the winner
    has more losses than wins against a rival, and the line names the highest such rival.

## Other rules

### Verdicts and standings
- A race has a winner only if wins and losses differ by more than three times the square root of
  their sum.
- A league's top entrant is clearly ahead of a rival if the square of the sum of its leads, in turns
  on each flight, is more than nine times the sum of their squares. It wins if it's clearly ahead of
  all.
- A contest with no winner is "Too close to call", and a league names the highest rival that its top
  entrant isn't clearly ahead of. With fewer than 10 flights, it's "Too few flights to call"
  instead.
- A league's standings go by exact total turns. Equal totals share a place (1, 1, 3) and keep the
  order typed, with the shuffled queue last.

### Reports
- The standard deviation divides by the number of flights. The median and "95% within" are the
  fewest turns in which at least that share of the flights had boarded.
- A share is only shown as 0.0% or 100.0% if it's exactly that.
- The histograms share one scale and have at most 30 lines, so a line may cover several turns. A dot
  marks flights that are too few to draw.
- A league with both a map and a built-in policy has `Built-in policies fitted to MAP` in its
  heading, between its passengers and its flights. MAP is the first map's name, as the standings
  show it.

### Seat maps and cabins
- A group is a whole number from 0 to 2^63 - 1, and gaps between groups mean nothing.
- A seat map's lines end with LF, CR LF or CR, and with nothing else. Blank lines are skipped.
- A row of empty seats counts as a row, and a map with no passengers is refused.
- A seat map doesn't state its size, since people write maps by hand. One that's cut short races as
  the smaller cabin, and the report's heading gives the counts.
- A built-in cabin has one aisle, with the extra seat of an odd row on its right.
- A fitted built-in policy gives each seat the group that `show` gives its row and position, in a
  cabin with the map's number of rows and that row's number of seats. Empty rows and seats count,
  and bars don't. That holds even where `show` would refuse so large a cabin.
- `show --cabin` prints `# Fitted to MAP` between `show`'s two comments. MAP is `standard input`, or
  the name byte for byte as typed, with U+FFFD for each CR or LF. Then come the map's rows, with
  their seats and bars one space apart, and an LF after each. Groups and periods are right-aligned
  to the largest group printed, and bars aren't padded. The map's own groups, comments and blank
  lines are dropped.

### The command line and refusals
- A seed is from 0 to 2^64 - 1.
- A policy can't enter a league twice, but only one that's typed the same counts, so `a.txt` can
  meet `./a.txt`.
- A map with several faults is refused for too many bytes first, then for its first bad word, and
  then for its number of passengers. A map that's too long isn't read to its end.
- A refusal quotes a bad word's first 40 bytes, with `...` after the closing quotation mark if there
  are more. A byte outside printable ASCII is shown as `\x` and two lowercase hex digits, even in
  valid UTF-8. The others, including `\` and `"`, are shown as they are.
- A league with several faults is refused for an option that can't be read first, then for its
  number of policies, the first that's entered twice, the first bad map, `--rows` or `--seats`, and
  last for the first map whose cabin differs, with the first row that does.
- `show --cabin` with several faults is refused for an option that can't be read first, then for an
  unknown policy, `--rows` or `--seats`, a missing or bad map, and last for a fitted map of over
  32,000,000 bytes, counting its comments.
