# Reviews

## 2027-01-07, at a634936

No bug found.

### What I tried
- About 7,500 random maps against a separate model, with its own generator, shuffle and aisle. Each
  went through `race`, `league` and `show --cabin`, and the statistics, win counts, places, verdicts
  and fitted maps all agreed. The maps had ragged and empty rows, stray bars, comments, mixed line
  ends and groups of up to 2^63 - 1, in sizes on both sides of a fleet's limits.
- Piping `show --cabin` into itself, which changed nothing, and racing what it printed.
- Maps of a million passengers, and of 32,000,000 bytes of bars, periods, digits or blank lines, and
  maps over each limit. None took over 6 seconds, for up to 64 flights, or 16 in a league of 16. A
  fitted map of exactly 32,000,000 bytes is printed and races, and one byte more is refused.
- Links, folders, pipes, slow, closed and endless input, a full disk, a map cut short or doubled, and
  names with line breaks, control characters or bytes that aren't UTF-8.
- One seed on one, two and four cores, five billion flights, and a league's time against its races'.

### For the owner to decide
Each of these follows README.md or NOTES.md, but could mislead or hurt a user.

1. **A race and a league can name opposite winners of the same flights.** Save the four rows `1 3`,
   `2 3`, `2 3` and `1 3` as p.txt. `race p.txt --seed 1` says "The shuffled queue wins.", by 319,419
   flights to 308,731. `league p.txt front-to-back --seed 1` shows the same counts, and says
   "Winner: p.txt", which averages 4.25 turns to 4.27. A race goes by flights won and a league by
   total turns. Should they agree, or should the reports say which they go by?
2. **The order of a league's maps can change its winner.** Let a.txt be `1 . . 1` and `2 . . 2`, and
   c.txt be `1 1 . .` and `2 2 . .`. `league c.txt a.txt outside-in --seed 1` says
   "Winner: outside-in", and with a.txt first it's too close to call. The report doesn't say which
   map the built-in policies were fitted to. Should it?
3. **Fitting ignores the aisle that a map draws.** `show outside-in --cabin -` turns `1 | 1 1 1` into
   `1 | 2 2 1`, so the middle seat boards with the aisle seat. It turns `1 1 | 1 1 1 1 | 1 1` into
   `1 2 | 3 4 4 3 | 2 1`, so the centre block's aisle seats board before the seats inside them.
   Should bars count?
4. **A map that's cut short races without a warning.** `show steffen | head -c 498` ends in the
   middle of the group 47. It races as 86 passengers in 15 rows, with that seat in group 4, and only
   the heading's counts show it. Is that enough?
5. **`show steffen --cabin mine.txt > mine.txt` loses the map.** The shell empties it, and the program
   then says that it has no passengers. README.md warns of this. Do you want an option that saves a
   map safely?

Too small to count: `--help` on a full disk reports the lost output but exits with 101, where
README.md gives 3. `list` and `show` exit with 3 when their output is lost.
