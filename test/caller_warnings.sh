#!/bin/sh
# Checks callers' programs in a project of their own, which must warn of nothing inside the package.
set -eu

package=$PWD
caller=$(mktemp -d)
trap 'rm -rf "$caller"' EXIT
cd "$caller"

stet new . tool empty >/dev/null
stet add "$package" games/numbering >/dev/null

status=0

# Checks the program that's on standard input.
check() {
  { echo 'import games/numbering { Description, Group, Numbering }'; echo; cat; } >src/main.stet
  stet check -v >report 2>&1 || { cat report; exit 1; }
  if grep '^deps/.*warning' report; then status=1; fi
}

check <<'END'
fn main() {
  pair = Group { pieces: :exactly(2), reserve: :up_to(2) }
  numbers = Numbering(Description { board_size: 9, groups: [Group { pieces: :exactly(1) }, pair] })
  var position = numbers.empty_position(), holding = 0
  for number in 0..numbers.total {
    numbers.load(number, edit position)
    if position.reserve(1) > 0 { holding += 1 }
  }

  Console.print("{holding} of {numbers.total}")
}
END
test "$(stet run)" = "162 of 666"

check <<'END'
fn main() {
  single = Group { pieces: :exactly(1) }
  numbers = Numbering(Description { board_size: 64, groups: [single, single] })
  var position = numbers.position_at(100) else return
  position.move(0, position.squares(0)[0], 27)
  Console.print("{position.squares(0)}")
}
END
test "$(stet run)" = "[27]"

exit $status
