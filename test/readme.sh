#!/bin/sh
# Runs each example in README.md. It has to print just the comments that end its lines of printing.
set -eu

rm -rf tmp/readme
mkdir -p tmp/readme
awk '
  /^```stet/ { count += 1; file = "tmp/readme/example" count ".stet"; next }
  /^```/ { file = "" }
  file { sub("geo/directions", "directions"); print > file }
' README.md

for example in tmp/readme/*.stet; do
  sed -n 's|^ *Console\.print(.*)  // ||p' "$example" > tmp/readme/expected
  stet run "$example" > tmp/readme/printed
  diff tmp/readme/expected tmp/readme/printed
done

rm -r tmp/readme
