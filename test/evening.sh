#!/bin/sh
# An evening of trying policies, which is the load that the program is tuned on. Each race has to
# print what it always has, since a seed that someone wrote down must give the same contest.
set -eu

# Takes the checksum of a race's report, and then the race's arguments.
expect_race() {
  expected=$1
  shift
  report=$("$PROGRAM" race "$@" --seed 2027)
  if [ "$(echo "$report" | cksum | cut -d ' ' -f 1)" != "$expected" ]; then
    echo "race $* gave a different report:"
    echo "$report"
    exit 1
  fi
}

expect_race 1343381769 free-for-all -n 10000000
expect_race 3827456265 back-to-front -n 10000000
expect_race 3668207731 front-to-back -n 10000000
expect_race 3990338270 outside-in -n 10000000
expect_race 236674376 reverse-pyramid -n 10000000
expect_race 2256505856 steffen -n 10000000

expect_race 87344971 - -n 10000000 << MAP
  1 1 | 1 1
  1 . | 1 1
  1 1 | 1 1
6 7 8 | 8 7 6
6 7 8 | 8 7 6
6 . 8 | 8 7 6
5 6 8 | 8 6 5
5 6 8 | 8 6 5
4 6 7 | 7 . 4
  5 7 | 7 5
4 5 7 | 7 5 4
3 5 7 | 7 5 3
3 4 6 | 6 4 3
3 4 6 | . 4 3
2 4 5 | 5 4 2
2 3 5 | 5 3 2
2 3 4 | 4 3 2
2 2 3 | 3 2 2
  2 3 | 3 2
MAP

expect_race 2465105981 back-to-front --rows 32 --seats 6
expect_race 551882976 reverse-pyramid --rows 32 --seats 6
expect_race 341813126 back-to-front --rows 42 --seats 9
expect_race 2427409092 reverse-pyramid --rows 42 --seats 9
expect_race 2817886962 back-to-front --rows 55 --seats 10
expect_race 2530998797 reverse-pyramid --rows 55 --seats 10
