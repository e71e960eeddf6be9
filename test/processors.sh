#!/bin/sh
# A seed has to give the same contest on any processor. A program holds several versions of its
# vector code, and a machine runs only the widest that it can, so this builds the narrower ones too.
set -eu
. "$(dirname "$0")/helpers.sh"

project=$(cd "$(dirname "$0")/.." && pwd)
here=$(pwd)

build() {
  name=$1
  shift
  (cd "$project" && stet build "$@" -o "$here/$name") > log 2>&1 || fail "$(cat log)"
}

build widest
build no-avx512 --no-avx512
build no-vectors --dev

PROGRAM=$here/no-avx512 sh "$project/test/evening.sh"

expect_same_contest() {
  ./widest "$@" > expected
  for other in no-avx512 no-vectors; do
    "./$other" "$@" > actual
    diff expected actual || fail "$* differs in the build with $other"
  done
}

# These are on each side of every size at which the shuffle or the timing changes its method.
for shape in 1x1 2x1 7x1 4x2 9x7 8x8 13x5 17x7 18x7 9x8 16x8 43x3 25x7 26x7 32x6 193x1 33x7 34x7 \
  255x4 128x8 1x1024; do
  for policy in free-for-all reverse-pyramid; do
    expect_same_contest race "$policy" --rows "${shape%x*}" --seats "${shape#*x}" -n 1000 --seed 6
  done

  expect_same_contest league outside-in steffen back-to-front \
    --rows "${shape%x*}" --seats "${shape#*x}" -n 200 --seed 6
done

# With this seed, a flight has to throw a draw away.
seed=$(sed -n 's/^pub const out_of_step_seed: u64 = //p' "$project/src/sample_seeds.tests" | tr -d _)
expect_same_contest race outside-in --rows 3 --seats 2 -n 100 --seed $((${seed:?}))
