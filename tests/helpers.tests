// Frames, signals and pictures that several test files need.

import oldtv { Filter, Frame, Palette, Picture, Rgb, Television }
import random

pub const black: u8 = 0x00
pub const white: u8 = 0x0f
pub const pure_red = rgb(255, 0, 0)
pub const pure_blue = rgb(0, 0, 255)

pub fn frame_of(index_at: fn(Int, Int) -> u8) -> Frame {
  var frame = Frame.new()
  for y in 0..240 {
    for x in 0..320 { frame.rows[y].pixels[x] = index_at(x, y) }
  }

  frame
}

pub fn random_frame(seed: u64) -> Frame {
  var rng = random.new(seed)
  var frame = frame_of((_, _) => u8(rng.below(256)))
  for y in 0..240 {
    frame.rows[y].has_burst = rng.below(5) > 0
    frame.rows[y].is_flipped = rng.below(2) == 0
  }

  frame
}

pub fn rgb(red: u8, green: u8, blue: u8) -> Rgb { Rgb { red, green, blue } }

// A third of the bytes are at an end of their range, where the colors swing the furthest.
pub fn random_palette(edit rng: random.Rng) -> Palette {
  bytes = List.filled_by(3 * 256, _ => u8((rng.below(384) - 64).clamp(0, 255)))
  Palette.from_colors(bytes.chunks(3).map(color => rgb(color[0], color[1], color[2])))
}

// Has bands of a few rows, of which some keep the built-in palette.
pub fn random_frame_with_palettes(seed: u64) -> Frame {
  var rng = random.new(seed), frame = random_frame(seed), y = 0
  while y < 240 {
    last = min(y + rng.below(6), 239)
    if rng.below(4) > 0 { frame.set_rows_palette(y, last, random_palette(edit rng)) }
    y = last + 1
  }

  frame
}

pub fn filled(index: u8, palette: Palette) -> Frame {
  var frame = frame_of((_, _) => index)
  frame.set_palette(palette)
  frame
}

// Index 0 is the sky's blue, 1 is red, and the rest are black.
pub fn sky_palette() -> Palette { Palette.from_colors([rgb(41, 173, 255), pure_red]) }

// Every pixel has index 0 of the sky's palette.
pub fn sky(border: u8?) -> Frame {
  var frame = Frame { ..Frame.new(), border }
  frame.set_palette(sky_palette())
  frame
}

// Row 120 is white, and the rest are black.
pub fn bar() -> Frame {
  frame_of((_, y) => if y == 120 { white } else { black })
}

pub fn line_of(samples: [u8], line: Int) -> [u8] { samples[line * 912..(line + 1) * 912] }

// Adds evenly spread noise, of up to this many levels either way.
pub fn with_noise(samples: [u8], levels: Int, edit rng: random.Rng) -> List<u8> {
  samples.map(level => u8((level + rng.below(2 * levels + 1) - levels).clamp(0, 255)))
}

pub fn is_gray(color: Rgb) -> Bool { color.red == color.green and color.green == color.blue }

pub fn is_gray_row(picture: Picture, y: Int) -> Bool {
  every x in 0..640 { is_gray(picture.pixel(x, y)) }
}

// Returns the color of a row, if that's the same all along it, apart from the edges.
pub fn flat_color(picture: Picture, y: Int) -> Rgb? {
  color = picture.pixel(6, y)
  if every x in 6..634 { picture.pixel(x, y) == color } { color } else { none }
}

// Returns what a new set shows once it has received the samples.
pub fn picture_from_signal(samples: [u8], filter: Filter = :notch) -> Picture {
  var set = Television.new(filter)
  set.receive(samples)
  set.picture
}

// Returns what a new set shows once it has watched the frame. It also expects a set that receives
// the frame's signal to end up the same.
pub fn picture_on_both_paths(frame: Frame, filter: Filter = :notch) -> Picture {
  var watching = Television.new(filter), receiving = Television.new(filter)
  watching.watch(frame)
  receiving.receive(frame.encode())
  expect watching == receiving
  watching.picture
}
