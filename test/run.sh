#!/bin/sh
# Tests the output and exit codes of the built program, $PROGRAM. It runs in an empty folder.
set -eu
. "$(dirname "$0")/helpers.sh"

# Runs a command, saves what it prints in the files out and err, and checks its exit code.
expect_exit() {
  expected_code=$1
  shift
  code=0
  "$@" > out 2> err || code=$?
  [ "$code" = "$expected_code" ] \
    || fail "$*: expected exit code $expected_code, but got $code: $(cat err)"
}

expect_text() {
  grep -qF -- "$2" "$1" || fail "expected '$2' in $1, but got: $(cat "$1")"
}

printf '2 2 | 2 2\n1 1 | 1 1\n' > zones.txt
expect_exit 0 "$PROGRAM" race zones.txt --seed 1
expect_text out '1,000,000 flights, seed 1'
expect_text out 'Your policy wins!'

expect_exit 2 "$PROGRAM" race missing
expect_text err 'no such file or built-in policy'

mkdir folder
expect_exit 2 "$PROGRAM" race folder
expect_text err "folder: it's a folder"

# A title is refused if a map could be read by that name, even from a pipe or another folder.
mkdir titles
cd titles
: > free-for-all
ln -s ../zones.txt back-to-front
mkfifo front-to-back
for title in free-for-all back-to-front front-to-back; do
  expect_exit 2 timeout 20 "$PROGRAM" race "$title" -n 1
  expect_text err "boarding: $title: both a built-in policy and a file (use ./$title, or rename"
done

mkdir outside-in
ln -s absent reverse-pyramid
ln -s steffen steffen
expect_exit 0 "$PROGRAM" league outside-in reverse-pyramid steffen ./back-to-front -n 1
cd ..

# A cabin's name is printed byte for byte, apart from its line breaks, which would add rows.
name=$(printf 'caf\351\t1\n2\r3')
cp zones.txt "$name"
expect_exit 0 "$PROGRAM" show outside-in --cabin "$name"
printf '# Fitted to caf\351\t1\357\277\2752\357\277\2753\n' > expected
head -n 2 out | tail -n 1 | cmp - expected
mv out fitted.txt
expect_exit 0 "$PROGRAM" race fitted.txt -n 1
expect_text out '8 passengers in 2 rows'

if [ -c /dev/full ]; then
  for arguments in 'race zones.txt -n 1' list --help -h help 'help race' 'race --help' 'league -h' \
    'list --help' 'show --help'; do
    expect_exit 3 sh -c "\"\$PROGRAM\" $arguments > /dev/full"
    expect_text err 'boarding: the output is incomplete: '
  done
fi

expect_exit 0 "$PROGRAM" --help
expect_text out usage
