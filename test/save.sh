#!/bin/sh
# A program that adds the package can save a frame in a record of its own, and a palette alone.
set -eu

package=$PWD
folder=$(mktemp -d)
trap 'rm -rf "$folder"' EXIT

stet new "$folder/app" tool empty
cd "$folder/app"
stet add "$package" retro/oldtv
cat > save.stet <<'END'
import bytes { Bytes }
import retro/oldtv { Frame, Palette, Rgb }

data Save is Bytes { level: Int, frame: Frame }

fn main() {
  sky = Palette.from_colors([
    Rgb { red: 41, green: 173, blue: 255 },
    Rgb { red: 255, green: 0, blue: 0 },
  ])

  var frame = Frame.new(), water = Palette.built_in()
  water.copy_entry(0, water, 17)
  frame.set_palette(sky)
  frame.set_rows_palette(130, 239, water)
  frame.border = 1
  frame.rows[5].is_flipped = true
  frame.rows[6].has_burst = false

  saved = bytes.encode(Save { level: 3, frame })
  back = bytes.try_decode<Save>(saved)?.frame else panic("the frame was refused")
  Console.print("frame: {back == frame}")
  Console.print("border: {back.border == 1}")
  Console.print("signal: {back.encode() == frame.encode()}")
  Console.print("palette: {bytes.try_decode<Palette>(bytes.encode(sky)) == sky}")
  Console.print("cut short: {bytes.try_decode<Save>(saved[..saved.size - 1]) is none}")
}
END

stet run save.stet > printed.txt
printf '%s: true\n' frame border signal palette "cut short" | diff - printed.txt
