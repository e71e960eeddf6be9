#!/bin/sh
# Runs README.md's sh blocks in order. A text block has to be part of what the last one printed.
set -eu
. "$(dirname "$0")/helpers.sh"

# Saves each block in a file such as 03.sh or 04.text.
awk '
  /^```./ { block = sprintf("%02d.%s", ++count, substr($0, 4)); next }
  /^```$/ { block = ""; next }
  block { print > block }
' "$(dirname "$0")/../README.md"

# The program is built already, so `stet build -o PATH` only has to put it there.
stet() { mkdir -p "$(dirname "$3")" && ln -s "$PROGRAM" "$3"; }

for block in [0-9]*; do
  case $block in
    *.sh) . "./$block" > printed ;;
    *.text)
      case $(cat printed) in
        *"$(cat "$block")"*) ;;
        *) fail "README.md shows $(cat "$block") but the example printed $(cat printed)" ;;
      esac
      ;;
    *) fail "README.md has no examples, or a block of an unknown kind: $block" ;;
  esac
done
