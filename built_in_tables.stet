// The built-in palette again, in tables that are small enough for a vector to look up. The encoder
// uses them. The television's tables are in responses.stet.

import ./built_in { Hue, color_index, entries, level_of_index, max_swing }
import ./color { Color, Swing }
import ./signal

// A level is the lowest one that a brightness can swing to, plus a rise.
type Floor = u8 where signal.pulse_threshold <= it <= 255 - 2 * max_swing
type Rise = u8 where it <= 2 * max_swing

const floors: [Floor; 16] = all_floors()

// A hue has the same wave at the same distance from black and from white. These have each hue's
// rise at the eight darker brightnesses, for the first eight hues and then for the rest.
const u_rises = (rises(0, color => color.u), rises(8, color => color.u))
const v_rises = (rises(0, color => color.v), rises(8, color => color.v))

// No color is ever as low as a timing pulse.
pub type Level = u8 where it >= signal.pulse_threshold

// Returns a pixel's two levels, in the first or the second half of the color wave's cycle.
pub inline fn two_levels(index: u8, is_second_half: Bool) -> (Level, Level) {
  spec quarter = if is_second_half { 2 } else { 0 }
  claim result == (level_of_index(index, quarter), level_of_index(index, quarter + 1))

  brightness = index & 15
  at = ((index >> 1) & 0x38) | min(brightness, 15 - brightness)
  u = if index < 128 { u_rises.0[at] } else { u_rises.1[at] }
  v = if index < 128 { v_rises.0[at] } else { v_rises.1[at] }
  (
    floors[brightness] + if is_second_half { 2 * max_swing - u } else { u },
    floors[brightness] + if is_second_half { 2 * max_swing - v } else { v },
  )
}

fn all_floors() -> [Floor; 16] {
  var all: [Floor; 16] = [signal.pulse_threshold; 16]
  for brightness in 0..16 {
    all[brightness] = signal.black_level - max_swing + entries[brightness].y
  }

  all
}

fn rises(first_hue: Hue, swing_of: fn(Color) -> Swing) -> [Rise; 64] {
  require first_hue <= 8

  var all: [Rise; 64] = [0; 64]
  for at in 0..64 {
    all[at] = u8(max_swing + swing_of(entries[color_index(first_hue + at / 8, at % 8)]))
  }

  all
}
