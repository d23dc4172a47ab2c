# For a script to source. It makes a caller's project that uses this package, and moves into it.
# The project is removed when the script ends.

package=$PWD
caller=$(mktemp -d)
trap 'rm -rf "$caller"' EXIT
cd "$caller"

stet new . tool empty >/dev/null
stet add "$package" games/numbering >/dev/null

# Makes standard input the caller's program. The script fails if that doesn't pass its check, or if
# the check warns of anything inside the package.
check() {
  cat >src/main.stet
  stet check -v >report 2>&1 || { cat report; exit 1; }
  if grep '^deps/.*warning' report; then exit 1; fi
}
