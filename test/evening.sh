#!/bin/sh
# An evening of trying policies, which is the load that the program is tuned on. Each race has to
# print what it always has, since a seed that someone wrote down must give the same contest.
set -eu
. "$(dirname "$0")/helpers.sh"

expect_report 1343381769 race free-for-all -n 10000000 --seed 2027
expect_report 3827456265 race back-to-front -n 10000000 --seed 2027
expect_report 3668207731 race front-to-back -n 10000000 --seed 2027
expect_report 3990338270 race outside-in -n 10000000 --seed 2027
expect_report 236674376 race reverse-pyramid -n 10000000 --seed 2027
expect_report 2256505856 race steffen -n 10000000 --seed 2027

expect_report 87344971 race - -n 10000000 --seed 2027 << MAP
  1 1 | 1 1
  1 . | 1 1
  1 1 | 1 1
6 7 8 | 8 7 6
6 7 8 | 8 7 6
6 . 8 | 8 7 6
5 6 8 | 8 6 5
5 6 8 | 8 6 5
4 6 7 | 7 . 4
  5 7 | 7 5
4 5 7 | 7 5 4
3 5 7 | 7 5 3
3 4 6 | 6 4 3
3 4 6 | . 4 3
2 4 5 | 5 4 2
2 3 5 | 5 3 2
2 3 4 | 4 3 2
2 2 3 | 3 2 2
  2 3 | 3 2
MAP

expect_report 2465105981 race back-to-front --rows 32 --seats 6 --seed 2027
expect_report 551882976 race reverse-pyramid --rows 32 --seats 6 --seed 2027
expect_report 341813126 race back-to-front --rows 42 --seats 9 --seed 2027
expect_report 2427409092 race reverse-pyramid --rows 42 --seats 9 --seed 2027
expect_report 2817886962 race back-to-front --rows 55 --seats 10 --seed 2027
expect_report 2530998797 race reverse-pyramid --rows 55 --seats 10 --seed 2027
