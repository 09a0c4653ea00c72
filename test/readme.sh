#!/bin/sh
# Fails unless each of README.md's programs prints the output that's shown below it.
set -e
rm -rf tmp/readme
mkdir -p tmp/readme

# Inside the package, a program imports it by its bare name.
awk '
  /^```stet/ { file = "tmp/readme/program" ++count ".stet"; next }
  /^```output/ { file = "tmp/readme/program" count ".shown"; next }
  /^```/ { file = "" }
  file { sub(/^import market\//, "import "); print > file }' README.md

for program in tmp/readme/*.stet; do
  stet run "$program" > tmp/readme/printed
  diff "${program%.stet}.shown" tmp/readme/printed
done
