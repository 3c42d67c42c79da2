// Finds the palette of finished art, and each pixel's index in it.

import ./picture { Rgb }
import ./signal { picture_lines, pixels_per_line }

const pixel_count = pixels_per_line * picture_lines

pub type ArtError = wrong_size(Size) | too_many_colors

ArtError is Shown {
  fn text(self) -> Text {
    match self {
      :wrong_size(size) =>
        "art needs {pixels_per_line} x {picture_lines} pixels of 4 bytes, but got {size} bytes"
      :too_many_colors => "art can have up to 256 colors, but got more"
    }
  }
}

// The colors are distinct, and are in the order that they first appear.
pub data Art { indexes: List<u8>, colors: List<Rgb> }

pub spec fn color_at(rgba: [u8], pixel: Int) -> Rgb {
  require 0 <= pixel < rgba.size / 4

  Rgb { red: rgba[4 * pixel], green: rgba[4 * pixel + 1], blue: rgba[4 * pixel + 2] }
}

// The distinct colors of the first pixels, in the order that they first appear.
pub spec fn colors_in(rgba: [u8], pixels: Int) -> [Rgb] {
  if not (0 < pixels <= rgba.size / 4) { return [] }
  (before, color) = (colors_in(rgba, pixels - 1), color_at(rgba, pixels - 1))
  if before.has(color) { before } else { before + [color] }
}

proof fn colors_only_grow(rgba: [u8], fewer: Int, more: Int) {
  require 0 <= fewer <= more <= rgba.size / 4
  claim colors_in(rgba, fewer).size <= colors_in(rgba, more).size
  decreases more

  if fewer < more { colors_only_grow(rgba, fewer, more - 1) }
}

pub fn Art.from_rgba(rgba: [u8]) -> Art fails ArtError {
  spec colors = colors_in(rgba, pixel_count)
  claim if rgba.size != 4 * pixel_count {
    fails :wrong_size(size) and size == rgba.size
  } else if colors.size > 256 {
    fails :too_many_colors
  } else {
    succeeds and result.colors == colors and result.indexes.size == pixel_count
  }

  claim if succeeds {
    every pixel, index in result.indexes {
      index < colors.size and colors[index] == color_at(rgba, pixel)
    }
  }

  if rgba.size != 4 * pixel_count { fail :wrong_size(rgba.size) }

  var indexes = List<u8>(), found = Map<Rgb, u8>()
  indexes.reserve(pixel_count)
  for pixel in 0..pixel_count {
    invariant indexes.size == pixel and found.size <= 256
    invariant found.keys() == colors_in(rgba, pixel)
    invariant every at, entry in found.entry_list() { entry.value == at }
    invariant every at, index in indexes {
      index < found.size and found.keys()[index] == color_at(rgba, at)
    }

    proof colors_only_grow(rgba, pixel + 1, pixel_count)
    color = Rgb { red: rgba[4 * pixel], green: rgba[4 * pixel + 1], blue: rgba[4 * pixel + 2] }
    index = found.get(color) else u8.of(found.size) else fail :too_many_colors
    found[color] = index
    indexes.push(index)
  }

  Art { indexes, colors: found.keys() }
}
