// Draws one line of a signal, filtering it sample by sample.

import cpu/simd512
import ./console
import ./filters { Window }
import ./picture
import ./planes { Color, Luma, Planes, Strips, lanes, margin }
import ./signal { Phase }

// A line that has a burst.
pub data ColorLine { window: Window, phase: Phase }

// Takes the line's color to be the mean of its own and its partner's. That's a comb filter if the
// partner is the line above, and a notch if it's the line itself.
pub fn draw(line: ColorLine, partner: ColorLine, edit rgba: [u8]) {
  require rgba.size == picture.row_size
  tested claim same as plain_draw

  // A console's phase is even, unless something has moved the line's pulse.
  if line.phase % 2 != 0 or partner.phase % 2 != 0 { return plain_draw(line, partner, edit rgba) }
  draw_even(line, partner, edit rgba)
}

fn plain_draw(line: ColorLine, partner: ColorLine, edit rgba: [u8]) {
  require rgba.size == picture.row_size

  chroma = filters.demodulate(line.window, line.phase)
  other = filters.demodulate(partner.window, partner.phase)
  filters.comb(line.window, line.phase, chroma, other).draw(edit rgba)
}

pub simd fn draw_gray(window: Window, edit rgba: [u8]) {
  require rgba.size == picture.row_size
  tested claim picture.is_gray(rgba)
  tested claim same as plain_draw_gray

  simd512.enable()
  var parts = Planes {}
  separate(window, 0, window, 0, edit parts)
  parts.draw(false, Strips {}, edit rgba)
}

fn plain_draw_gray(window: Window, edit rgba: [u8]) {
  require rgba.size == picture.row_size

  filters.gray(window).draw(edit rgba)
}

simd fn draw_even(line: ColorLine, partner: ColorLine, edit rgba: [u8]) {
  require rgba.size == picture.row_size

  simd512.enable()
  var parts = Planes {}
  separate(line.window, line.phase, partner.window, partner.phase, edit parts)
  parts.draw(true, Strips {}, edit rgba)
}

// How many console pixels a window has, and where its first one goes in a plane.
const window_pixels = filters.window_size / 2
const window_margin = margin - filters.reach / 2

// Filtering the sum of two lines gives the sum of their colors.
type Sum = i16 where 0 <= it <= 510

// What a sample and its partner give to the luma at their own place.
type Center = i16 where -5620 <= it <= 2540

inline fn separate(
  window: Window,
  phase: Phase,
  partner: Window,
  partner_phase: Phase,
  edit parts: Planes,
) {
  // A partner whose wave is the other way up is turned over. The color's filter ignores the offset
  // that this leaves.
  turn: u16 = if phase == partner_phase { 0 } else { 0xffff }
  var sums: [[Sum; planes.size]; 2] = [[0; planes.size]; 2]
  var centers: [[Center; planes.size]; 2] = [[0; planes.size]; 2]
  for strip in 0..=planes.strips_per_row {
    start = min(strip * lanes, window_pixels - lanes)
    for x in 0..lanes {
      own = window.load_le16(2 * (start + x))
      other = partner.load_le16(2 * (start + x)) ^ turn
      at = window_margin + start + x
      (sums[0][at], centers[0][at]) = mix(own & 0xff, other & 0xff)
      (sums[1][at], centers[1][at]) = mix(own >> 8, other >> 8)
    }
  }

  // The strips start two pixels early, and the last one overlaps the one before.
  wave = planes.wave(phase)
  for strip in 0..=planes.strips_per_row {
    start = margin - 2 + min(strip * lanes, console.width + 4 - lanes)
    for x in 0..lanes {
      at = start + x
      (parts.first_luma[at], parts.u[at]) = split(sums[0], centers[0][at], at, wave[x])
      (parts.second_luma[at], parts.v[at]) = split(sums[1], centers[1][at], at, wave[x])
    }
  }
}

inline fn mix(own: u16, other: u16) -> (Sum, Center) {
  require own <= 255, other <= 255

  (i16(own + other), 28 * i16(own) - 4 * i16(other) - (32 * planes.mid_gray - planes.rounding))
}

// Every other sample of the color's filter has a weight of 1, 2, 2, 2 or 1, and the wave turns over
// from each to the next.
inline fn split(
  sums: [Sum; planes.size],
  center: Center,
  at: Size,
  wave: planes.Sign,
) -> (Luma, Color) {
  require 2 <= at < planes.size - 2

  around = sums[at - 2] + sums[at + 2] - 2 * (sums[at - 1] + sums[at + 1])
  (center - 2 * around, wave * (around + 2 * sums[at]))
}
