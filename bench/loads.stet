// The hardest frames and signals for the set.

import oldtv { Frame }
import random

// Noise in all 256 colors, with an alternating wave, is the hardest case for the tables' cache.
pub fn noise(seed: u64, colors: Int) -> Frame {
  require 1 <= colors <= 256

  var rng = random.new(seed), frame = Frame.new()
  for y in 0..oldtv.frame_height {
    for x in 0..oldtv.frame_width { frame.rows[y].pixels[x] = u8(rng.below(colors)) }
  }

  frame.alternate_wave()
  frame
}

// Starts every pulse a sample early, which gives each line an odd phase. That's the slowest signal.
pub fn with_early_pulses(take samples: List<u8>) -> List<u8> {
  for end in oldtv.samples_per_line..=samples.size by oldtv.samples_per_line {
    samples[end - 1] = oldtv.pulse_level
  }

  samples
}
