#!/bin/sh
# Follows the README as a caller would. Each example has to print what it says, and checking it must
# warn of nothing inside the package.
set -eu

package=$PWD
caller=$(mktemp -d)
trap 'rm -rf "$caller"' EXIT
cd "$caller"

stet new . tool empty >/dev/null
stet add "$package" games/numbering

# Takes which example it is, and then the lines that it has to print.
try_example() {
  awk -v wanted="$1" '/^```/ { inside = ($0 == "```stet" && ++seen == wanted); next } inside' \
    "$package/README.md" >src/main.stet
  shift

  stet check -v >report 2>&1 || { cat report; exit 1; }
  if grep '^deps/.*warning' report; then exit 1; fi

  stet run >printed
  printf '%s\n' "$@" | diff - printed
}

try_example 1 8532192 true true
try_example 2 62664 8 13
try_example 3 26776560 false true
