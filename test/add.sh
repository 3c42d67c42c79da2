#!/bin/sh
# A program that adds the package isn't told of a guard or a loop that isn't proved.
set -eu

package=$PWD
folder=$(mktemp -d)
trap 'rm -rf "$folder"' EXIT

stet new "$folder/app" tool empty
cd "$folder/app"
report=$(stet add "$package" retro/oldtv 2>&1)
echo "$report"
case $report in
  *"unproved guard"* | *"may not terminate"* | *"NOT PROVED"*) exit 1 ;;
esac
