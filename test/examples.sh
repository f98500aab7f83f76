#!/bin/sh
# Users copy the examples, and nobody is there to restart a remote gauge. So each one in README.md
# and demo/ has to compile with a `main` that can only fail for a mistake in its setup.
set -eu
mkdir -p tmp
trap 'rm -f tmp/example_*.stet' EXIT

for demo in demo/*.stet; do cp "$demo" "tmp/example_$(basename "$demo")"; done
awk '
  /^```stet/ { file = "tmp/example_readme_" ++count ".stet"; next }
  /^```/     { file = "" }
  file       { sub("sea/tidegauge", "tidegauge"); print > file }
' README.md

# The first example also has to print just what README.md shows.
shown=$(sed -n '/^```text/,/^```$/p' README.md | grep -v '^```')
printed=$(stet run tmp/example_readme_1.stet)
[ "$printed" = "$shown" ] || { echo "README.md's first example printed: $printed"; exit 1; }

mistakes='tidegauge.RingTooShort | tidegauge.IntervalChanged'
mistakes="$mistakes | tidegauge.SlotTooSmall | tidegauge.StoreTooSmall"
status=0
for example in tmp/example_*.stet; do
  source=$(sed "s/^fn main()/& fails $mistakes/" "$example")
  printf '%s\n' "$source" > "$example"
  stet check "$example" || status=1
done

exit $status
