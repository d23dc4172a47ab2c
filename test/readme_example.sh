#!/bin/sh
# Follows the README as a caller would. The example has to print what it says, and checking it must
# warn of nothing inside the package.
set -eu

package=$PWD
caller=$(mktemp -d)
trap 'rm -rf "$caller"' EXIT
cd "$caller"

stet new . tool empty >/dev/null
stet add "$package" games/numbering
awk '/^```/ { inside = ($0 == "```stet"); next } inside' "$package/README.md" >src/main.stet

stet check -v >report 2>&1 || { cat report; exit 1; }
if grep '^deps/.*warning' report; then exit 1; fi

stet run >printed
printf '8532192\ntrue\ntrue\n' | diff - printed
