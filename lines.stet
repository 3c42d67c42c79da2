// Draws one line of a signal, filtering it sample by sample.

part proofs/lines

import cpu/simd512
import ./console
import ./filters { ColorLine, Window }
import ./model { Drawing }
import ./picture
import ./planes { ColorPart, Luma, Planes, Strips, lanes, margin }
import ./signal { Phase }

// Takes the line's color to be the mean of its own and its partner's. That's a comb filter if the
// partner is the line above, and a notch if it's the line itself.
pub fn draw(line: ColorLine, partner: ColorLine, edit rgba: [u8], edit scratch: Scratch) {
  require rgba.size == picture.row_size
  claim Drawing { line, partner, has_color: true }.is_in(rgba)
  claim same as plain_draw except [scratch]

  // A console's phase is even, unless something has moved the line's pulse.
  if line.phase % 2 != 0 or partner.phase % 2 != 0 { return plain_draw(line, partner, edit rgba) }
  scratch.add_lines(line.window, partner.window, line.phase == partner.phase)
  scratch.separate(line.phase)
  proof separated(scratch, Drawing { line, partner, has_color: true })
  proof planes.paints_the_model(scratch.parts, Drawing { line, partner, has_color: true })
  scratch.parts.draw(true, Strips {}, edit rgba)
}

fn plain_draw(line: ColorLine, partner: ColorLine, edit rgba: [u8]) {
  require rgba.size == picture.row_size
  claim Drawing { line, partner, has_color: true }.is_in(rgba)

  chroma = filters.demodulate(line.window, line.phase)
  other = filters.demodulate(partner.window, partner.phase)
  filters.comb(line.window, line.phase, chroma, other).draw(edit rgba)
}

pub fn draw_gray(window: Window, edit rgba: [u8], edit scratch: Scratch) {
  require rgba.size == picture.row_size
  claim picture.is_gray(rgba)
  claim model.gray(window).is_in(rgba)
  claim same as plain_draw_gray except [scratch]

  scratch.add_lines(window, window, true)
  scratch.separate(0)
  proof separated(scratch, model.gray(window))
  proof planes.paints_the_model(scratch.parts, model.gray(window))
  scratch.parts.draw(false, Strips {}, edit rgba)
}

fn plain_draw_gray(window: Window, edit rgba: [u8]) {
  require rgba.size == picture.row_size
  claim model.gray(window).is_in(rgba)

  filters.gray(window).draw(edit rgba)
}

// How many console pixels a window has, and where its first one goes in a plane.
const window_pixels = filters.window_size / 2
const window_margin = margin - filters.reach / 2

// Filtering the sum of two lines gives the sum of their colors.
type Sum = i16 where 0 <= it <= 510

// What a sample and its partner give to the luma at their own place. That's 32 times the sample,
// less 4 times their sum for the color wave.
type Center = i16 where -5620 <= it <= 2540

// Room to work in, which saves clearing some for each line. Nothing in it outlasts a line.
pub type Scratch {
  sums: [[Sum; planes.size]; 2] = [[0; planes.size]; 2],
  centers: [[Center; planes.size]; 2] = [[0; planes.size]; 2],
  parts: Planes = Planes {},
}

pub fn Scratch.new() -> Scratch { Scratch {} }

// Fills in the sums and the centers, in a pass of its own so that the next can read them from
// memory.
simd fn Scratch.add_lines(edit self, window: Window, partner: Window, is_same_phase: Bool) {
  claim @is_added(window, partner, is_same_phase, window_pixels)

  simd512.enable()

  // A partner whose wave is the other way up is turned over. The color's filter ignores the offset
  // that this leaves.
  turn: u16 = if is_same_phase { 0 } else { 0xffff }

  // The first and the last strip are moved inward, to cover the ends of the window.
  spec var done = 0
  for strip in 0..planes.strips_per_row + 2 {
    invariant done >= min(margin - window_margin + (strip - 1) * lanes, window_pixels)
    invariant done >= 0 and @is_added(window, partner, is_same_phase, done)

    start = (margin - window_margin + (strip - 1) * lanes).clamp(0, window_pixels - lanes)
    for x in 0..lanes {
      invariant @is_added(window, partner, is_same_phase, start + x)

      own = window.load_le16(2 * (start + x))
      other = partner.load_le16(2 * (start + x)) ^ turn
      prove other & 0xff == turned(partner[2 * (start + x)], is_same_phase)
      prove other >> 8 == turned(partner[2 * (start + x) + 1], is_same_phase)
      at = window_margin + start + x
      (@sums[0][at], @centers[0][at]) = mix(own & 0xff, other & 0xff)
      (@sums[1][at], @centers[1][at]) = mix(own >> 8, other >> 8)
    }

    spec done = start + lanes
  }
}

simd fn Scratch.separate(edit self, phase: Phase) {
  claim @sums == old @sums and @centers == old @centers
  claim @is_split(0, phase, margin, margin + console.width + 1)
  claim @is_split(1, phase, margin - 1, margin + console.width)

  simd512.enable()
  wave = planes.wave(phase)
  for strip in 0..planes.strips_per_row {
    invariant @is_split(0, phase, margin, margin + strip * lanes)
    invariant @is_split(1, phase, margin, margin + strip * lanes)

    for x in 0..lanes {
      // Both samples of each pixel so far are done.
      invariant @is_split(0, phase, margin, margin + strip * lanes + x)
        and @is_split(1, phase, margin, margin + strip * lanes + x)

      at = margin + strip * lanes + x
      (@parts.first_luma[at], @parts.u[at]) = split(@sums[0], @centers[0][at], at, wave[x])
      (@parts.second_luma[at], @parts.v[at]) = split(@sums[1], @centers[1][at], at, wave[x])
    }
  }

  // Painting needs one sample past each end of the picture.
  (before, after) = (margin - 1, margin + console.width)
  (@parts.second_luma[before], @parts.v[before]) =
    split(@sums[1], @centers[1][before], before, wave[1])
  (@parts.first_luma[after], @parts.u[after]) = split(@sums[0], @centers[0][after], after, wave[0])
}

inline fn mix(own: u16, other: u16) -> (Sum, Center) {
  require own <= 255, other <= 255

  (i16(own + other), 28 * i16(own) - 4 * i16(other) - (32 * planes.mid_gray - planes.rounding))
}

// Every other sample of the color's filter has a weight of 1, 2, 2, 2 or 1, and the wave turns over
// from each to the next.
inline fn split(
  sums: [Sum; planes.size],
  center: Center,
  at: Size,
  wave: planes.Sign,
) -> (Luma, ColorPart) {
  require 2 <= at < planes.size - 2

  around = sums[at - 2] + sums[at + 2] - 2 * (sums[at - 1] + sums[at + 1])
  (center - 2 * around, wave * (around + 2 * sums[at]))
}
