// The built-in palette's colors. An index's high four bits are its hue, and the low four its
// brightness.

import math { tau }
import ./color { Color, Swing, black, white_height }
import ./signal

// 0 is gray. The rest go around the color wheel, from blue through red, yellow and green.
pub type Hue = Int where 0 <= it < 16
pub type Brightness = Int where 0 <= it < 16

// How far the colors swing.
const min_swing = 10
pub const max_swing = 40

pub const entries: [Color; 256] = all_entries()

pub fn color_index(hue: Hue, brightness: Brightness) -> u8 { u8(hue * 16 + brightness) }

// Returns the level that's sent for an index, at one quarter of the color wave's cycle.
pub fn level_of_index(index: u8, quarter: signal.Phase) -> u8 {
  // The strongest ones swing only a little past black and white, which the tables' sums rely on.
  claim signal.black_level - min_swing <= result <= signal.black_level + white_height + min_swing

  entries[index].level(quarter)
}

fn all_entries() -> [Color; 256] {
  var all = [black; 256]
  for hue in 0..16 {
    for brightness in 0..16 { all[color_index(hue, brightness)] = mix(hue, brightness) }
  }

  all
}

fn mix(hue: Hue, brightness: Brightness) -> Color {
  y = u8((brightness * white_height + 7) / 15)
  if hue == 0 { return Color { y, u: 0, v: 0 } }

  // Near black and white, a screen has no room for a strong color.
  swing = F64(min(max_swing, min_swing + 6 * min(brightness, 15 - brightness)))
  angle = tau * F64(hue - 1) / 15.0
  Color { y, u: to_swing(swing * angle.cos()), v: to_swing(swing * angle.sin()) }
}

fn to_swing(swing: F64) -> Swing {
  i8(swing.round().to_int(-max_swing, max_swing) else panic("a sine is between -1 and 1"))
}
