#!/bin/sh
# As JavaScript, the set keeps up with sixty whole frames a second in the built-in palette, though
# it doesn't have to. Run this by hand, on a quiet machine, since the times are near the limit.
set -eu

folder=$(mktemp -d)
trap 'rm -rf "$folder"' EXIT

stet build bench/pace.stet --js "$folder"
node "$folder/pace.js" | awk '
  { print }
  $2 == "us" && $3 != "single_samples" && $3 != "new_palettes" { paths++; if ($1 > 1000000 / 60) late++ }
  END { exit paths != 8 || late }
'
