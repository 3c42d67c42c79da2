// Finds the palette of finished art, and each pixel's index in it.

import ./console
import ./picture { Rgb }

const pixel_count = console.width * console.height

pub type ArtError = wrong_size(Size) | too_many_colors

ArtError is Shown {
  fn text(self) -> Text {
    match self {
      :wrong_size(size) =>
        "art needs {console.width} x {console.height} pixels of 4 bytes, but got {size} bytes"
      :too_many_colors => "art can have up to 256 colors, but got more"
    }
  }
}

// The colors are distinct, and are in the order that they first appear.
pub data Art { indexes: List<u8>, colors: List<Rgb> }

pub fn Art.from_rgba(rgba: [u8]) -> Art fails ArtError {
  claim if succeeds {
    result.indexes.size == pixel_count and result.colors.size <= 256
  }

  if rgba.size != 4 * pixel_count { fail :wrong_size(rgba.size) }

  var indexes = List<u8>(), found = Map<Rgb, u8>()
  indexes.reserve(pixel_count)
  for pixel in 0..pixel_count {
    invariant indexes.size == pixel and found.size <= 256

    color = Rgb { red: rgba[4 * pixel], green: rgba[4 * pixel + 1], blue: rgba[4 * pixel + 2] }
    index = found.get(color) else u8.of(found.size) else fail :too_many_colors
    found[color] = index
    indexes.push(index)
  }

  Art { indexes, colors: found.keys() }
}
