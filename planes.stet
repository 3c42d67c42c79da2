// A line that has been separated into brightness and color, and the pixels that it makes.
//
// While the wave's phase is even, the first sample of each console pixel carries only u, and the
// second only v. So four numbers for each console pixel hold all that filters.stet works out, and
// each fits in 16 bits. They're worked on in strips of 32 console pixels, which fill a vector.

part proofs/planes

import cpu/simd512
import ./console
import ./filters
import ./model { Drawing }
import ./picture
import ./signal { Phase }

pub const lanes = 32
pub const strips_per_row = console.width / lanes
const strip_bytes = picture.row_size / strips_per_row

pub type StripNumber = Int where 0 <= it < strips_per_row

// Some of a row's strips, with a bit for each.
pub data Strips { bits: u16 = 0 }

pub inline fn Strips.has(self, strip: StripNumber) -> Bool { ((@bits >> strip) & 1) == 1 }

// Brightness is measured from mid-gray, which leaves room on both sides of it.
pub const mid_gray: i16 = 144

// What's added to each brightness, so that a shift rounds the sum of four of them.
pub const rounding: i16 = 1 << (filters.fraction_bits - 3)

// A sample less its color wave, in 32nds of a level. Four of these can be added.
pub type Luma = i16 where -8192 <= it < 8192

// A u or a v, in 16ths of a level.
pub type ColorPart = i16 where -2048 <= it < 2048

// Console pixel x is at `margin + x`. Painting needs one more pixel on each side, and the rest of
// the margins only keep the strips aligned.
pub const margin = lanes
pub const size = console.width + 2 * margin

pub data Planes {
  first_luma: [Luma; size] = [0; size],
  second_luma: [Luma; size] = [0; size],
  u: [ColorPart; size] = [0; size],
  v: [ColorPart; size] = [0; size],
}

// How much less a Luma is than the model's.
pub const luma_offset = 32 * (Int(mid_gray) - Int(signal.black_level)) - Int(rounding)

pub type Sign = i16 where -1 <= it <= 1

pub spec fn wave_at(phase: Phase, x: Int) -> Sign {
  if (x % 2 == 0) == (phase != 2) { 1 } else { -1 }
}

// Returns the wave's value at each console pixel of a strip that starts at an even one.
pub inline fn wave(phase: Phase) -> [Sign; lanes] {
  claim every x in 0..lanes { result[x] == wave_at(phase, x) }

  var signs: [Sign; lanes] = [0; lanes]
  for x in 0..lanes {
    signs[x] = if x % 2 == 0 { 1 } else { -1 }
  }

  if phase == 2 {
    for x in 0..lanes { signs[x] = -signs[x] }
  }

  signs
}

// A strip that's in `repeats` has to look just like the one before it, and is copied from that.
pub simd fn Planes.draw(self, has_color: Bool, repeats: Strips, edit rgba: [u8]) {
  require rgba.size == picture.row_size
  claim if not has_color { picture.is_gray(rgba) }
  claim if @repeat_at(has_color, repeats) { @are_in(has_color, 0, rgba) }

  simd512.enable()
  for strip in 0..strips_per_row {
    invariant if @repeat_at(has_color, repeats) {
      every at in 0..strip * strip_bytes { rgba[at] == @byte(has_color, at / 4, at % 4) }
    }

    (start, end) = (strip * strip_bytes, (strip + 1) * strip_bytes)
    if strip > 0 and repeats.has(strip) {
      copy_strip(rgba[start - strip_bytes..start], edit rgba[start..end])
    } else if has_color {
      @paint(strip, edit rgba[start..end])
    } else {
      @paint_gray(strip, edit rgba[start..end])
    }
  }
}

inline fn copy_strip(from: [u8], edit to: [u8]) {
  require from.size == strip_bytes, to.size == strip_bytes
  claim to == from

  for at in 0..strip_bytes { to[at] = from[at] }
}

inline fn Planes.paint(self, strip: StripNumber, edit rgba: [u8]) {
  require rgba.size == strip_bytes
  claim @are_in(true, 2 * lanes * strip, rgba)

  var red = two_rows(), green = two_rows(), blue = two_rows()
  for x in 0..lanes {
    at = margin + strip * lanes + x
    (first, second) = @softened(at)

    // Each sample takes the part of the color that it doesn't carry from its two neighbors. A light
    // that doesn't fit in 16 bits is far past black or white, where the screen stops anyway.
    (u, v) = (@u[at], @v[at])
    (u_between, v_between) = (u + @u[at + 1], @v[at - 1] + v)
    red[0][x] = first.saturating_add(5 * v_between)
    green[0][x] = first.saturating_sub(4 * u + 3 * v_between)
    blue[0][x] = first.saturating_add(16 * u)
    red[1][x] = second.saturating_add(10 * v)
    green[1][x] = second.saturating_sub(2 * u_between + 6 * v)
    blue[1][x] = second.saturating_add(8 * u_between)
  }

  prove every x in 0..2 * lanes {
    to_step(red[x % 2][x / 2]) == @byte(true, 2 * lanes * strip + x, 0)
  }

  prove every x in 0..2 * lanes {
    to_step(green[x % 2][x / 2]) == @byte(true, 2 * lanes * strip + x, 1)
  }

  prove every x in 0..2 * lanes {
    to_step(blue[x % 2][x / 2]) == @byte(true, 2 * lanes * strip + x, 2)
  }

  interleave(to_channel(red), to_channel(green), to_channel(blue), edit rgba)
}

inline fn Planes.paint_gray(self, strip: StripNumber, edit rgba: [u8]) {
  require rgba.size == strip_bytes
  claim picture.is_gray(rgba)
  claim @are_in(false, 2 * lanes * strip, rgba)

  var light = two_rows()
  for x in 0..lanes {
    (light[0][x], light[1][x]) = @softened(margin + strip * lanes + x)
  }

  gray = to_channel(light)
  interleave(gray, gray, gray, edit rgba)
}

// JavaScript makes these much faster than it copies one row.
inline fn two_rows() -> [[i16; lanes]; 2] { [[0; lanes], [0; lanes]] }

// Returns the brightness at a console pixel's two samples, with weights of 1, 2 and 1.
inline fn Planes.softened(self, at: Size) -> (i16, i16) {
  require 1 <= at < size - 1

  (first, second) = (@first_luma[at], @second_luma[at])
  both = first + second
  (both + first + @second_luma[at - 1], both + second + @first_luma[at + 1])
}

// One of a strip's red, green and blue. Its bytes are in the order that lets `interleave` work
// within each quarter of a vector: a quarter has four pixels from each quarter of the strip.
type Channel = [u8; 2 * lanes]

// Where a strip's pixel x is in a Channel.
spec fn place_of(x: Int) -> Int { x % 16 / 4 * 16 + x / 16 * 4 + x % 4 }

spec fn to_step(light: i16) -> Int { model.to_byte(light + 4 * luma_offset) }

// Takes the light at the first and the second sample of each console pixel.
inline fn to_channel(light: [[i16; lanes]; 2]) -> Channel {
  claim every x in 0..2 * lanes { result[place_of(x)] == to_step(light[x % 2][x / 2]) }

  var steps = [i8(0); 2 * lanes], channel: Channel = [0; 2 * lanes]
  for at in 0..2 * lanes {
    steps[at] = i8((light[at / lanes][at % lanes] >> filters.fraction_bits).clamp(-128, 127))
  }

  // Flipping a signed byte's top bit measures it from black, and not from mid-gray.
  for at in 0..2 * lanes {
    x = at % 16 / 4 * 16 + at / 16 * 4 + at % 4
    channel[at] = u8.wrap(steps[x % 2 * lanes + x / 2]) ^ 0x80
  }

  channel
}

inline fn interleave(red: Channel, green: Channel, blue: Channel, edit rgba: [u8]) {
  require rgba.size == strip_bytes
  claim if red == green and green == blue { picture.is_gray(rgba) }
  claim every at in 0..strip_bytes {
    rgba[at]
      == if at % 4 == 3 { picture.opaque } else { [red, green, blue][at % 4][place_of(at / 4)] }
  }

  for quarter in 0..4 {
    for x in 0..16 {
      from = x / 4 * 16 + 4 * quarter + x % 4
      at = 64 * quarter + 4 * x
      rgba[at] = red[from]
      rgba[at + 1] = green[from]
      rgba[at + 2] = blue[from]
      rgba[at + 3] = picture.opaque
    }
  }
}
