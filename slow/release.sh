#!/bin/sh
# Fails unless programs that add the package can be released. An importer proves the claims that it
# needs again, with only the code that it reaches, so they can fail there though they pass here.
# Run it from the package's folder. It takes minutes.
set -e
package=$PWD
project=$(mktemp -d)
trap 'rm -rf "$project"' EXIT
cd "$project"
cp "$package/package.stet" .
stet add "$package" market/optiongrid

failed=0

# Releases the program that's on standard input.
release() {
  cat > main.stet
  if stet release main.stet > printed 2>&1; then
    echo "$1: released"
  else
    echo "$1: REFUSED"
    cat printed
    failed=1
  fi
}

# Releases a program that has just these lines, and prints the value of the last one.
release_lines() {
  release "$*" <<END
import market/optiongrid

fn main() {
  result = {
    $(printf '%s\n' "$@" | sed '2,$s/^/    /')
  }

  Console.print("{result}")
}
END
}

release_lines 'var encoder = optiongrid.Encoder()' 'encoder.encode(optiongrid.Snapshot {}).size'
release_lines 'optiongrid.salvage_frames([1, 2, 3]).frames.size'
release_lines 'optiongrid.Recording.open([1, 2, 3]).snapshot_count()'

for number in 1 2 3; do
  awk -v number=$number '
    /^import market/ { is_inside = ++count == number }
    /^```/ { is_inside = 0 }
    is_inside' "$package/README.md" > program
  release "README.md's program $number" < program
done

# Each other call is tried with as little else as it can be, since that's what goes wrong.
open='var recording = optiongrid.Recording.open([1, 2, 3])'
release_lines 'optiongrid.Snapshot {}.quotes.size'
release_lines 'optiongrid.is_key_frame([1, 2, 3])'
release_lines 'optiongrid.frame_size([1, 2, 3]) is none'
release_lines 'optiongrid.split_frames([1, 2, 3]).size'
release_lines 'var decoder = optiongrid.Decoder()' 'decoder.decode([1, 2, 3]).quotes.size'
release_lines 'var encoder = optiongrid.Encoder.with_period(9)' 'encoder.restart()' \
  'encoder.encode_within(optiongrid.Snapshot {}, 99).size'
release_lines "$open" '(recording.earliest() is none, recording.latest() is none)'
release_lines "$open" 'recording.as_of(1) is none'
release_lines "$open" 'var window = optiongrid.Window(1, 2)' 'recording.next_in(edit window) is none'

# An importer may also rely on any claim, and not just those that a release needs.
stet prove deps || failed=1
exit $failed
