import oldtv { Filter, Frame, Picture, Rgb, Television }
import random

pub const black: u8 = 0x00
pub const white: u8 = 0x0f

pub fn frame_of(index_at: fn(Int, Int) -> u8) -> Frame {
  var frame = Frame.new()
  for y in 0..240 {
    for x in 0..320 { frame.rows[y].pixels[x] = index_at(x, y) }
  }

  frame
}

pub fn random_frame(seed: u64) -> Frame {
  var rng = random.new(seed)
  var frame = frame_of((_, _) => u8(rng.below(256)))
  for y in 0..240 {
    frame.rows[y].has_burst = rng.below(5) > 0
    frame.rows[y].is_flipped = rng.below(2) == 0
  }

  frame
}

pub fn is_gray(color: Rgb) -> Bool { color.red == color.green and color.green == color.blue }

pub fn is_gray_row(picture: Picture, y: Int) -> Bool {
  every x in 0..640 { is_gray(picture.pixel(x, y)) }
}

// Returns the color of a row, if that's the same all along it, apart from the edges.
pub fn flat_color(picture: Picture, y: Int) -> Rgb? {
  color = picture.pixel(6, y)
  if every x in 6..634 { picture.pixel(x, y) == color } { color } else { none }
}

// Returns what a new set shows for a signal.
pub fn shown(samples: [u8], filter: Filter = :notch) -> Picture {
  var set = Television.new(filter)
  set.receive(samples)
  set.picture
}
