#!/bin/sh
# Checks that README.md shows its first project as it is, and just what $PROGRAM prints for it.
set -eu

top=$(dirname "$0")/..

# Prints the indented block that follows the line of README.md which matches.
block_after() {
  awk -v start="$1" '
    $0 ~ start { is_near = 1; next }
    is_near && /^    / { printf "%s%s\n", blanks, substr($0, 5); blanks = ""; is_in = 1; next }
    is_in && /^$/ { blanks = blanks "\n"; next }
    is_in { exit }
  ' "$top/README.md"
}

block_after '^## A first project' | diff - "$top/examples/doll.txt"
"$PROGRAM" "$top/examples/doll.txt" > out
block_after '^It prints this' | diff - out
