// A line that has been separated into brightness and color, and the pixels that it makes.
//
// While the wave's phase is even, the first sample of each console pixel carries only u, and the
// second only v. So four numbers for each console pixel hold all that filters.stet works out, and
// each fits in 16 bits. They're worked on in strips of 32 console pixels, which fill a vector.

import ./console
import ./filters
import ./picture
import ./signal { Phase }

pub const lanes = 32
pub const strips_per_row = console.width / lanes
pub const strip_bytes = picture.row_size / strips_per_row

pub type StripNumber = Int where 0 <= it < strips_per_row
pub type Lane = Int where 0 <= it < lanes

// Brightness is measured from mid-gray, which leaves room on both sides of it.
pub const mid_gray: i16 = 144

// What's added to each brightness, so that a shift rounds the sum of four of them.
pub const rounding: i16 = 1 << (filters.fraction_bits - 3)

// A sample less its color wave, in 32nds of a level. Four of these can be added.
pub type Luma = i16 where -8192 <= it < 8192

// A u or a v, in 16ths of a level.
pub type Color = i16 where -2040 <= it <= 2040

// Console pixel x is at `margin + x`. Painting needs one more pixel on each side, and the rest of
// the margins only keep the strips aligned.
pub const margin = lanes
pub const size = console.width + 2 * margin

pub data Planes {
  first_luma: [Luma; size] = [0; size],
  second_luma: [Luma; size] = [0; size],
  u: [Color; size] = [0; size],
  v: [Color; size] = [0; size],
}

pub type Strip = [u8; strip_bytes]
pub type Sign = i16 where -1 <= it <= 1

// Returns the wave's value at each console pixel of a strip that starts at an even one.
pub inline fn wave(phase: Phase) -> [Sign; lanes] {
  var signs: [Sign; lanes] = [0; lanes]
  for x in 0..lanes {
    signs[x] = if x % 2 == 0 { 1 } else { -1 }
  }

  if phase == 2 {
    for x in 0..lanes { signs[x] = -signs[x] }
  }

  signs
}

pub inline fn Planes.paint(self, strip: StripNumber) -> Strip {
  var red = [[i16(0); lanes]; 2], green = [[i16(0); lanes]; 2], blue = [[i16(0); lanes]; 2]
  for x in 0..lanes {
    at = margin + strip * lanes + x
    (first, second) = @softened(at)

    // Each sample takes the part of the color that it doesn't carry from its two neighbors. A light
    // that doesn't fit in 16 bits is far past black or white, where the screen stops anyway.
    (u, v) = (@u[at], @v[at])
    (u_between, v_between) = (u + @u[at + 1], @v[at - 1] + v)
    red[0][x] = first.saturating_add(5 * v_between)
    green[0][x] = first.saturating_sub(4 * u + 3 * v_between)
    blue[0][x] = first.saturating_add(16 * u)
    red[1][x] = second.saturating_add(10 * v)
    green[1][x] = second.saturating_sub(2 * u_between + 6 * v)
    blue[1][x] = second.saturating_add(8 * u_between)
  }

  interleave(to_channel(red), to_channel(green), to_channel(blue))
}

pub inline fn Planes.paint_gray(self, strip: StripNumber) -> Strip {
  var light = [[i16(0); lanes]; 2]
  for x in 0..lanes {
    (light[0][x], light[1][x]) = @softened(margin + strip * lanes + x)
  }

  gray = to_channel(light)
  interleave(gray, gray, gray)
}

// Returns the brightness at a console pixel's two samples, with weights of 1, 2 and 1.
inline fn Planes.softened(self, at: Size) -> (i16, i16) {
  require 1 <= at < size - 1

  (first, second) = (@first_luma[at], @second_luma[at])
  both = first + second
  (both + first + @second_luma[at - 1], both + second + @first_luma[at + 1])
}

// One of a strip's red, green and blue. Its bytes are in the order that lets `interleave` work
// within each quarter of a vector: a quarter has four pixels from each quarter of the strip.
type Channel = [u8; 2 * lanes]

// The bytes are narrowed in the order that's one instruction on x86, and then moved by another.
inline fn to_channel(light: [[i16; lanes]; 2]) -> Channel {
  var packed: Channel = [0; 2 * lanes], channel: Channel = [0; 2 * lanes]
  for at in 0..2 * lanes {
    packed[at] = to_byte(light[at / 8 % 2][at / 16 * 8 + at % 8])
  }

  for at in 0..2 * lanes {
    x = at % 16 / 4 * 16 + at / 16 * 4 + at % 4
    channel[at] = packed[x / 16 * 16 + x % 2 * 8 + x % 16 / 2] ^ 0x80
  }

  channel
}

// Returns a signed byte's bits. Flipping the top one then measures it from black.
inline fn to_byte(light: i16) -> u8 { u8.wrap((light >> filters.fraction_bits).clamp(-128, 127)) }

inline fn interleave(red: Channel, green: Channel, blue: Channel) -> Strip {
  channels = [red, green, blue]
  var strip: Strip = [0; strip_bytes]
  for quarter in 0..4 {
    var rgba = [u8(0); 64]
    for at in 0..64 {
      from = at / 16 * 16 + 4 * quarter + at % 16 / 4
      rgba[at] = if at % 4 == 3 { picture.opaque } else { channels[at % 4][from] }
    }

    strip[64 * quarter..64 * quarter + 64].copy_from(rgba)
  }

  strip
}
