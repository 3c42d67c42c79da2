#!/bin/sh
# Each program in README.md runs as it's shown, and prints just the text that follows it.
set -eu

package=$PWD
folder=$(mktemp -d)
trap 'rm -rf "$folder"' EXIT

stet new "$folder/app" tool empty
cd "$folder/app"
stet add "$package" retro/oldtv

awk '
  /^```stet$/ { file = "example" ++count ".stet"; next }
  /^```text$/ { file = "example" count ".txt"; next }
  /^```$/ { file = "" }
  file { print > file }
' "$package/README.md"

for program in example*.stet; do
  stet run "$program" > printed.txt
  diff "${program%.stet}.txt" printed.txt
done
