#!/bin/sh
# Runs the built program, $PROGRAM, on each side of its limits.
set -eu
. "$(dirname "$0")/helpers.sh"

# Takes the message, and then the program's arguments.
expect_refusal() {
  message=$1
  shift
  code=0
  "$PROGRAM" "$@" > out 2> err || code=$?
  [ "$code" = 2 ] && [ ! -s out ] && printf 'boarding: %s\n' "$message" | cmp -s - err \
    || fail "$*: expected '$message', but got exit code $code and '$(head -c 300 err)'"
}

# Prints a line that many times.
repeat() { yes "$1" | head -n "$2"; }

too_many='a cabin can have at most 1,000,000 passengers'

# These reports' numbers are as they were before there were limits.
expect_report 2949119594 race free-for-all --rows 1 --seats 1000000 -n 1 --seed 1
expect_report 1823606786 race outside-in --rows 166666 -n 1 --seed 1

# Empty seats don't count.
{ repeat '1 . | . 2' 500000; echo '. .'; } > full.txt
expect_report 630338357 race full.txt -n 1 --seed 1

{ cat full.txt; echo 3; } > over.txt
expect_refusal "over.txt: $too_many" race over.txt -n 1
expect_refusal "over.txt: $too_many" league full.txt over.txt -n 1
expect_refusal "over.txt: $too_many" show steffen --cabin over.txt
repeat '1 ' 1000001 | tr -d '\n' | expect_refusal "standard input: $too_many" race - -n 1

# A bad word is reported first, however far past the last passenger that fits.
echo '4 x' >> over.txt
expect_refusal 'over.txt: line 500003: expected a group number such as 3, but found "x"' \
  race over.txt -n 1

# The longest maps that show prints can be raced. Steffen's method has the widest groups.
for shape in 1000000x1 1x1000000; do
  set -- --rows "${shape%x*}" --seats "${shape#*x}"
  "$PROGRAM" race steffen "$@" -n 1 --seed 1 | tail -n +2 > direct
  "$PROGRAM" show steffen "$@" | "$PROGRAM" race - -n 1 --seed 1 > piped
  tail -n +2 piped | cmp - direct

  # Fitting a policy to its own map only adds a comment.
  "$PROGRAM" show steffen "$@" > own.txt
  "$PROGRAM" show steffen --cabin own.txt | sed 2d | cmp - own.txt
done

too_long='a seat map can have at most 32,000,000 bytes'

# Every byte counts: a byte order mark, a comment, both halves of a CR LF, and blank lines.
{ printf '\357\273\277# two\r\n2\r\n1\r\n'; repeat '' 31999984; } > longest.txt
expect_report 578538219 race longest.txt -n 1 --seed 1
expect_report 974360270 race - -n 1 --seed 1 < longest.txt

echo >> longest.txt
expect_refusal "longest.txt: $too_long" race longest.txt -n 1
expect_refusal "longest.txt: $too_long" league full.txt longest.txt -n 1
expect_refusal "longest.txt: $too_long" show steffen --cabin longest.txt
expect_refusal "standard input: $too_long" race - -n 1 < longest.txt

# Too many bytes is reported before a bad word or too many passengers.
cat over.txt longest.txt | expect_refusal "standard input: $too_long" race - -n 1

# The rest of a stream isn't read. This one ends, so that a failure can't take the machine's memory.
{ head -c 33000000 /dev/zero 2> /dev/null && touch all_read; } \
  | expect_refusal "standard input: $too_long" race - -n 1
[ ! -e all_read ] || fail "a stream that's too long was read to its end"

# A map that's all one bad word still gets a short line.
zeros=$(repeat '\x00' 40 | tr -d '\n')
head -c 32000000 /dev/zero > zeros
expect_refusal "zeros: line 1: expected a group number such as 3, but found \"$zeros\"..." race zeros

# A fitted map is printed only if it's short enough to race. These bars double in length, and with
# the comments they come to just the limit, until the name is a byte longer.
fitted_too_long="$too_long, and the fitted one would have more"
{ echo 1; repeat '|' 15999933 | tr -d '\n'; } > aisle
"$PROGRAM" show free-for-all --cabin aisle > fitted.txt
[ "$(wc -c < fitted.txt)" -eq 32000000 ] || fail "the fitted map has $(wc -c < fitted.txt) bytes"
"$PROGRAM" race fitted.txt -n 1 | grep -qx '1 passenger in 2 rows, called in 1 group'
mv aisle aisles
expect_refusal "aisles: $fitted_too_long" show free-for-all --cabin aisles

# With 8,000,000 rows, and as many seats in the first, every seat would take 14 columns.
{ repeat '.|' 3999999 | tr -d '\n'; printf '1|'; repeat '.|' 4000000 | tr -d '\n'; echo; } > wide
repeat . 7999999 >> wide
expect_refusal "wide: $fitted_too_long" show steffen --cabin wide
