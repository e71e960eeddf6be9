# Reviews

The owner has answered the ten questions below. The program was changed for 1, 2, 6 and 8, and for
the exit code of lost help. The others need no change.

## 2027-01-07, at a634936

No bug found.

### What I tried
- About 7,500 random maps against a separate model, with its own generator, shuffle and aisle. Each
  went through `race`, `league` and `show --cabin`, and the statistics, win counts, places, verdicts
  and fitted maps all agreed. The maps had ragged and empty rows, stray bars, comments, mixed line
  ends and groups of up to 2^63 - 1, in sizes on both sides of a fleet's limits.
- Piping `show --cabin` into itself, which changed nothing, and racing what it printed.
- Maps of a million passengers, and of 32,000,000 bytes of bars, periods, digits or blank lines, and
  maps over each limit. None took over 6 seconds, for up to 64 flights, or 16 in a league of 16. A
  fitted map of exactly 32,000,000 bytes is printed and races, and one byte more is refused.
- Links, folders, pipes, slow, closed and endless input, a full disk, a map cut short or doubled, and
  names with line breaks, control characters or bytes that aren't UTF-8.
- One seed on one, two and four cores, five billion flights, and a league's time against its races'.

### For the owner to decide
Each of these follows README.md or NOTES.md, but could mislead or hurt a user.

1. **A race and a league can name opposite winners of the same flights.** Save the four rows `1 3`,
   `2 3`, `2 3` and `1 3` as p.txt. `race p.txt --seed 1` says "The shuffled queue wins.", by 319,419
   flights to 308,731. `league p.txt front-to-back --seed 1` shows the same counts, and says
   "Winner: p.txt", which averages 4.25 turns to 4.27. A race goes by flights won and a league by
   total turns. Should they agree, or should the reports say which they go by?
2. **The order of a league's maps can change its winner.** Let a.txt be `1 . . 1` and `2 . . 2`, and
   c.txt be `1 1 . .` and `2 2 . .`. `league c.txt a.txt outside-in --seed 1` says
   "Winner: outside-in", and with a.txt first it's too close to call. The report doesn't say which
   map the built-in policies were fitted to. Should it?
3. **Fitting ignores the aisle that a map draws.** `show outside-in --cabin -` turns `1 | 1 1 1` into
   `1 | 2 2 1`, so the middle seat boards with the aisle seat. It turns `1 1 | 1 1 1 1 | 1 1` into
   `1 2 | 3 4 4 3 | 2 1`, so the centre block's aisle seats board before the seats inside them.
   Should bars count?
4. **A map that's cut short races without a warning.** `show steffen | head -c 498` ends in the
   middle of the group 47. It races as 86 passengers in 15 rows, with that seat in group 4, and only
   the heading's counts show it. Is that enough?
5. **`show steffen --cabin mine.txt > mine.txt` loses the map.** The shell empties it, and the program
   then says that it has no passengers. README.md warns of this. Do you want an option that saves a
   map safely?

Too small to count: `--help` on a full disk reports the lost output but exits with 101, where
README.md gives 3. `list` and `show` exit with 3 when their output is lost.

## 2027-01-07, at efa0049

No bug found. This second review looked where the one above didn't, and its five questions stand.

### What I tried
- The draw's fairness, against exact odds from listing every queue of about 100 small maps, at 20
  million flights each. Equal policies got a winner in 47 of 15,000 races and leagues on consecutive
  seeds, where chance gives about 40, and `free-for-all` was level after a billion flights.
- The histograms' bands, bars and dots, the shares and the time ratio, against a separate model on
  600 random maps. Builds without AVX-512 and without vectors printed the same reports, and so did
  the first version, d4dfed6, for 162 races of built-in policies.
- Each of the 256 bytes in six places in a map, byte order marks, UTF-16, spreadsheet and Markdown
  tables, wide and look-alike names in a league, and about 60 odd command lines.
- Input from a terminal, from a socket that's reset and from a non-blocking pipe, a reader that
  stalls for 200 seconds, a map replaced during its race, signals, and low limits on memory, stack,
  open files and file size. Each gave the right report or a failing exit code.
- The time of six races and their league in 14 shapes of cabin, of 100 passengers spread over 16
  million rows, and of a million groups in orders that are hard to sort or hash. The league always
  took less than its races. A league of 16 maps, each with a million groups, took 1.6 GB.

### For the owner to decide
Each of these follows README.md or NOTES.md, but could mislead or hurt a user.

6. **A map saved under a built-in policy's title is passed over without a word.** After
   `show front-to-back > steffen`, `race steffen --seed 1` races the built-in policy and says "Your
   policy wins!", though the file loses every flight. So someone who saves `show steffen > steffen`
   and edits it never races their edits. `--cabin steffen` does read the file, and only NOTES.md
   mentions `./steffen`. Should a race or a league warn when there's such a file?
7. **Shared luck can reverse a head to head.** Let a.txt have six one-seat rows in groups
   1, 2, 2, 2, 1, 1, and b.txt in groups 1, 3, 2, 2, 2, 1. `league a.txt b.txt --seed 1` has a.txt
   board first more often, by 250,093 flights to 222,376. If each drew its own queue, b.txt would, by
   25.5% to 23.1%. Rule 12 asks for the sharing, and the averages and places don't depend on it.
   Should the report say that a pair's counts do?
8. **Nobody can win in nine flights or fewer.** `race steffen --rows 166666 -n 9 --seed 1` takes 12
   turns on every flight, to the shuffled queue's 1,979 or more, and says "luck could explain the
   difference in wins". A league is too close to call as well. README.md advises a small `--flights`
   for such a cabin. Should the report say that a verdict needs at least ten?
9. **A long race is silent, and stopping it loses it all.** `race steffen --rows 166666` would take
   about 13 hours at the rate that I measured, and Ctrl-C prints neither the results so far nor the
   seed. README.md gives the rate. Do you want an estimate first, or a report on Ctrl-C?
10. **Row numbers in a map's margin board as passengers.** The rows `1  2 2 | 2 2` and
    `2  1 1 | 1 1` race as 10 passengers, and only the heading's count shows it. Is that enough?

Too small to count:
- `race free-for-all --seed 1` says that the policy takes "100.0% of the shuffled queue's time",
  though the totals differ. I read NOTES.md's rule on an exact 100.0% as being for the `share` column.
- `show --help` says that `--cabin` takes "- for standard input or output", but it's only for input.
- A map named `shuffled queue` can't be told from the real one in a league's head to head.
