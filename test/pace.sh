#!/bin/sh
# The set keeps up with sixty frames a second as native code and as Wasm, and every kind of build
# draws the same pictures. JavaScript doesn't have to keep up.
set -eu

folder=$(mktemp -d)
trap 'rm -rf "$folder"' EXIT

keeps_up() {
  awk '$2 == "us" { paths++; if ($1 > 1000000 / 60) late++ } END { exit paths != 16 || late }' "$1"
}

draws_the_same() {
  [ "$(grep pictures "$1")" = "$(grep pictures "$folder/native.txt")" ]
}

# Runs a command, and saves what it prints under a name.
run() {
  name=$1
  shift
  "$@" > "$folder/$name.txt"
  sed "s/^/$name: /" "$folder/$name.txt"
}

stet build bench/pace.stet -o "$folder/native"
run native "$folder/native"
keeps_up "$folder/native.txt"

stet build bench/pace.stet --no-avx512 -o "$folder/narrow"
run narrow "$folder/narrow"
keeps_up "$folder/narrow.txt"
draws_the_same "$folder/narrow.txt"

if ! command -v node > /dev/null; then
  echo "Wasm and JavaScript need node" > "${SKIP_FILE:-/dev/stderr}"
  exit 0
fi

stet build bench/pace.stet --target wasm32-wasip1 -o "$folder/pace.wasm"
run wasm node --no-warnings bench/wasi.mjs "$folder/pace.wasm"
keeps_up "$folder/wasm.txt"
draws_the_same "$folder/wasm.txt"

stet build bench/pace.stet --js "$folder/js"
run javascript node "$folder/js/pace.js"
draws_the_same "$folder/javascript.txt"
