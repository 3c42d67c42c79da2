// Frames that are made from finished art.

import oldtv { ArtError, Frame, Palette, Rgb }
import random
import ./helpers { picture_on_both_paths, rgb }

const pixel_count = 320 * 240

fn art_of(color_at: fn(Int) -> Rgb) -> List<u8> {
  var rgba = List<u8>()
  for pixel in 0..pixel_count {
    color = color_at(pixel)
    rgba.extend([color.red, color.green, color.blue, 255])
  }

  rgba
}

test "colors that are sent alike are still distinct, and alpha is ignored" {
  var rgba = art_of(_ => rgb(255, 0, 0))
  rgba[..12].copy_from([100, 100, 100, 255, 99, 99, 99, 255, 100, 100, 100, 0])
  frame = Frame.from_rgba(rgba)
  expect frame.rows[0].pixels[..4] == [0, 1, 0, 2]
  expect picture_on_both_paths(frame).pixel(320, 120) == rgb(255, 0, 2)
}

test "art can have 256 colors, but not a 257th in its very last pixel" {
  var rgba = art_of(pixel => rgb(u8(pixel % 256), 0, 0))
  expect Frame.from_rgba(rgba).rows[239].pixels[319] == 255

  rgba[4 * pixel_count - 2] = 1
  expect Frame.from_rgba(rgba) fails :too_many_colors
}

test "art of the wrong size is refused for that, whatever its colors" {
  size = each(0, 307_199, 307_201, 3 * pixel_count)
  expect Frame.from_rgba(
    List.filled_by(size, at => u8((at % 251) ^ (at / 1201)))
  ) fails :wrong_size(_)
}

test "the errors say what was wrong" {
  expect "{ArtError.wrong_size(307_199)}"
    == "art needs 320 x 240 pixels of 4 bytes, but got 307199 bytes"
  expect "{ArtError.too_many_colors}" == "art can have up to 256 colors, but got more"
}

test "the palette has the colors in the order that they first appear" (seed: u64, last: u8) {
  var rng = random.new(seed)
  choices =
    List.filled_by(Int(last) + 1, _ => rgb(u8(rng.below(8)), u8(rng.below(8)), u8(rng.below(8))))
  runs = List.filled_by(pixel_count / 50, _ => choices[rng.below(choices.size)])
  frame = Frame.from_rgba(art_of(pixel => runs[pixel / 50]))

  var colors = List<Rgb>()
  for color in runs { colors.push_unique(color) }
  indexes = runs.flat_map(color => List.filled(50, u8(colors.find(color) else panic("it's there"))))
  var expected = Frame.from_indexes(indexes)
  expected.set_palette(Palette.from_colors(colors))
  expect frame == expected
}
