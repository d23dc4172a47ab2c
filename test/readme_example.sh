#!/bin/sh
# Follows the README as a caller would. Each example has to print what it says, and checking it must
# warn of nothing inside the package.
set -eu

. test/shared/caller.sh

# Takes which example it is, and then the lines that it has to print.
try_example() {
  awk -v wanted="$1" '/^```/ { inside = ($0 == "```stet" && ++seen == wanted); next } inside' \
    "$package/README.md" >example
  shift

  check <example
  stet run >printed
  printf '%s\n' "$@" | diff - printed
}

try_example 1 8532192 true true
try_example 2 62664 8 13
try_example 3 26776560 false true
