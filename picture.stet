// What's on the television's screen.

import ./signal

// A picture has a pixel for each sample, so it's twice as wide as the console's frame. To see it in
// its proper shape, show each row twice.
pub const width = signal.picture_size
pub const height = signal.picture_lines
pub const row_size = 4 * width
pub const opaque: u8 = 255

pub data Rgb { red: u8, green: u8, blue: u8 }

// `rgba` has four bytes for each pixel, row by row from the top left. The fourth is always 255.
pub type Picture { pub readonly rgba: List<u8> } where rgba.size == row_size * height

pub fn Picture.pixel(self, x: Int, y: Int) -> Rgb {
  require 0 <= x < width, 0 <= y < height

  at = y * row_size + 4 * x
  Rgb { red: @rgba[at], green: @rgba[at + 1], blue: @rgba[at + 2] }
}

internal spec fn is_gray(rgba: [u8]) -> Bool {
  every x in 0..rgba.size / 4 { rgba[4 * x] == rgba[4 * x + 1] == rgba[4 * x + 2] }
}

internal fn Picture.black() -> Picture {
  Picture { rgba: List.filled_by(row_size * height, at => if at % 4 == 3 { opaque } else { 0 }) }
}

internal fn Picture.draw(edit self, draw: fn(edit [u8])) { draw(edit @rgba[..]) }

internal fn Picture.draw_row(edit self, y: Int, draw: fn(edit [u8])) {
  require 0 <= y < height

  draw(edit @rgba[y * row_size..(y + 1) * row_size])
}
