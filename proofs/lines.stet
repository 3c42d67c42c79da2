// Why the vector filters find the model's brightness and color.

part of lines

// A partner's level, turned over if its wave is the other way up.
spec fn turned(level: u8, is_same_phase: Bool) -> Int {
  if is_same_phase { level } else { 255 - level }
}

// The sums and the centers have this many of the window's console pixels.
spec fn Scratch.is_added(
  self,
  window: Window,
  partner: Window,
  is_same_phase: Bool,
  pixels: Int,
) -> Bool {
  every half in 0..2 {
    every at in window_margin..window_margin + min(pixels, window_pixels) {
      own = window[2 * (at - window_margin) + half]
      other = turned(partner[2 * (at - window_margin) + half], is_same_phase)
      @sums[half][at] == own + other
        and @centers[half][at] == 28 * own - 4 * other - (32 * planes.mid_gray - planes.rounding)
    }
  }
}

// The first or the second samples have been split, in this part of the planes.
spec fn Scratch.is_split(self, half: Int, phase: Phase, start: Int, end: Int) -> Bool {
  require 0 <= half < 2, 2 <= start, end <= planes.size - 2

  sums = @sums[half]
  every at in start..end {
    around = sums[at - 2] + sums[at + 2] - 2 * (sums[at - 1] + sums[at + 1])
    color = around + 2 * sums[at]
    (if half == 0 { @parts.first_luma[at] } else { @parts.second_luma[at] })
        == @centers[half][at] - 2 * around
      and (if half == 0 { @parts.u[at] } else { @parts.v[at] })
        == if planes.wave_at(phase, at) == 1 { color } else { -color }
  }
}

// After both passes, the planes hold the model's brightness and color.
proof fn separated(scratch: Scratch, drawing: Drawing) {
  spec (line, partner) = (drawing.line, drawing.partner)

  require drawing.has_even_phases()
  require scratch.is_added(line.window, partner.window, line.phase == partner.phase, window_pixels)
  require scratch.is_split(0, line.phase, margin, margin + console.width + 1)
  require scratch.is_split(1, line.phase, margin - 1, margin + console.width)

  claim scratch.parts.are_of(drawing)

  prove every x in 0..console.width + 1 { scratch.parts.has_first(drawing, x) } by {
    added_ripples(scratch, drawing, x, 0)
    model.parts_at(drawing, x, 0)
  }

  prove every x in 0..console.width + 1 { scratch.parts.has_second(drawing, x - 1) } by {
    added_ripples(scratch, drawing, x - 1, 1)
    model.parts_at(drawing, x - 1, 1)
  }
}

// Filtering the sums filters both lines at once.
proof fn added_ripples(scratch: Scratch, drawing: Drawing, x: Int, half: Int) {
  spec (line, partner) = (drawing.line, drawing.partner)
  spec (sums, at) = (scratch.sums[half], margin + x)
  spec around = sums[at - 2] + sums[at + 2] - 2 * (sums[at - 1] + sums[at + 1])
  spec sample = filters.reach + 2 * x + half

  require 0 <= half < 2, -1 <= x <= console.width
  require scratch.is_added(line.window, partner.window, line.phase == partner.phase, window_pixels)

  claim around + 2 * sums[at] == drawing.ripples(sample)
  claim scratch.centers[half][at] - 2 * around + planes.luma_offset
    == 32 * model.height(line.window, sample) - 2 * drawing.ripples(sample)
}
