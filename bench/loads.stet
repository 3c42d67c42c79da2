// The hardest frames and signals for the set.

import oldtv { Frame, Palette, Rgb }
import random

// Noise in all 256 colors, with an alternating wave, is the hardest case for the tables' cache.
pub fn noise(seed: u64, colors: Int) -> Frame {
  require 1 <= colors <= 256

  var rng = random.new(seed), frame = Frame.new()
  for y in 0..oldtv.frame_height {
    for x in 0..oldtv.frame_width { frame.rows[y].pixels[x] = u8(rng.below(colors)) }
  }

  frame.alternate_wave()
  frame
}

pub fn random_colors(count: Size) -> List<Rgb> {
  var rng = random.new(1)
  List.filled_by(count, _ => Rgb {
    red: u8(rng.below(256)),
    green: u8(rng.below(256)),
    blue: u8(rng.below(256)),
  })
}

// Makes each row a new palette, from the next 256 of the colors.
pub fn give_each_row_a_palette(edit frame: Frame, colors: [Rgb]) {
  require colors.size >= 256 * oldtv.frame_height

  for y in 0..oldtv.frame_height {
    frame.set_rows_palette(y, y, Palette.from_colors(colors[256 * y..256 * (y + 1)]))
  }
}

// Starts every pulse a sample early, which gives each line an odd phase. That's the slowest signal.
pub fn with_early_pulses(take samples: List<u8>) -> List<u8> {
  for end in oldtv.samples_per_line..=samples.size by oldtv.samples_per_line {
    samples[end - 1] = oldtv.pulse_level
  }

  samples
}
