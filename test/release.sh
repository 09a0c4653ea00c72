#!/bin/sh
# Fails unless programs that add the package can be released. An importer proves the claims that it
# needs again, with only the code that it reaches, so they can fail there though they pass here.
# With the argument `all` it tries more programs, which takes minutes.
set -e
package=$PWD
project=$(mktemp -d)
trap 'rm -rf "$project"' EXIT
cd "$project"
cp "$package/package.stet" .
stet add "$package" market/optiongrid

failed=0

# Releases the program that's on standard input.
release() {
  cat > main.stet
  if stet release main.stet > printed 2>&1; then
    echo "$1: released"
  else
    echo "$1: REFUSED"
    cat printed
    failed=1
  fi
}

# Releases a program that has just these lines, and prints the value of the last one.
release_lines() {
  release "$*" <<END
import market/optiongrid

fn main() {
  result = {
    $(printf '%s\n' "$@" | sed '2,$s/^/    /')
  }

  Console.print("{result}")
}
END
}

release_lines 'var encoder = optiongrid.Encoder()' 'encoder.encode(optiongrid.Snapshot {}).size'
release_lines 'optiongrid.salvage_frames([1, 2, 3]).frames.size'
release_lines 'optiongrid.Recording.open([1, 2, 3]).snapshot_count()'
[ "$1" = all ] || exit $failed

for number in 1 2 3; do
  awk -v number=$number '
    /^import market/ { is_inside = ++count == number }
    /^```/ { is_inside = 0 }
    is_inside' "$package/README.md" > program
  release "README.md's program $number" < program
done

exit $failed
