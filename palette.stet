// The colors that the console sends for a row's indexes. In the built-in palette, an index's high
// four bits are its hue, and the low four its brightness.

import bytes { Bytes }
import math { tau }
import ./color { Color, Swing, black, white_height }
import ./picture { Rgb }
import ./signal

// 0 is gray. The rest go around the color wheel, from blue through red, yellow and green.
pub type Hue = Int where 0 <= it < 16
pub type Brightness = Int where 0 <= it < 16

// How far the built-in colors swing.
const min_swing = 10
const max_swing = 40

// The built-in palette's colors.
pub const colors: [Color; 256] = all_colors()

// The color that's sent for each index.
pub type Palette { internal readonly entries: [Color; 256] }

Palette is Equal

// It's saved as what's sent for each index. A reader refuses an entry that `Color` doesn't allow.
pub Palette is Bytes

pub data WrongColorCount { count: Size }

WrongColorCount is Shown {
  fn text(self) -> Text { "a palette needs 1 to 256 colors, but got {@count}" }
}

// Gives the colors to the indexes from 0 up. The remaining indexes are black.
pub fn Palette.from_colors(given: [Rgb]) -> Palette fails WrongColorCount {
  claim if 1 <= given.size <= 256 {
    succeeds and result.starts_with(given)
  } else {
    fails WrongColorCount { count } and count == given.size
  }

  if not (1 <= given.size <= 256) { fail WrongColorCount { count: given.size } }
  Palette.starting_with(given)
}

internal fn Palette.starting_with(given: [Rgb]) -> Palette {
  require given.size <= 256
  claim result.starts_with(given)

  var entries = [black; 256]
  for index, color in given { entries[index] = Color.from_rgb(color) }
  Palette { entries }
}

internal spec fn Palette.starts_with(self, given: [Rgb]) -> Bool {
  every index, entry in @entries {
    if index < given.size {
      entry.carries(given[index])
    } else {
      entry.y == 0 and entry.u == 0 and entry.v == 0
    }
  }
}

// Returns a copy of the palette that a frame has until it's given another.
pub fn Palette.built_in() -> Palette { Palette { entries: colors } }

// Returns the color that the television shows for a flat area of one index.
pub fn Palette.color_of(self, index: u8) -> Rgb { @entries[index].rgb() }

pub fn Palette.set(edit self, index: u8, color: Rgb) {
  claim every at, entry in @entries {
    if at == index { entry.carries(color) } else { entry == (old @entries)[at] }
  }

  @entries[index] = Color.from_rgb(color)
}

// Has an index be sent exactly as one of `source`'s is. Setting it to the color that's shown
// wouldn't do that, since some entries are beyond what a screen can show.
pub fn Palette.copy_entry(edit self, index: u8, source: Palette, source_index: u8) {
  claim every at, entry in @entries {
    entry == if at == index { source.entries[source_index] } else { (old @entries)[at] }
  }

  @entries[index] = source.entries[source_index]
}

pub fn color_index(hue: Hue, brightness: Brightness) -> u8 { u8(hue * 16 + brightness) }

// Returns the level of a built-in color.
pub fn level(index: u8, quarter: signal.Phase) -> u8 {
  // The strongest ones swing only a little past black and white, which the tables' sums rely on.
  claim signal.black_level - min_swing <= result <= signal.black_level + white_height + min_swing

  colors[index].level(quarter)
}

// The built-in palette again, in tables that are small enough for a vector to look up. A level is
// the lowest one that a brightness can swing to, plus a rise.
type Floor = u8 where signal.pulse_threshold <= it <= 255 - 2 * max_swing
type Rise = u8 where it <= 2 * max_swing

const floors: [Floor; 16] = all_floors()

// A hue has the same wave at the same distance from black and from white. These have each hue's
// rise at the eight darker brightnesses, for the first eight hues and then for the rest.
const u_rises = (rises(0, color => color.u), rises(8, color => color.u))
const v_rises = (rises(0, color => color.v), rises(8, color => color.v))

// No color is ever as low as a timing pulse.
pub type Level = u8 where it >= signal.pulse_threshold

// Returns a pixel's two levels, in the first or the second half of the color wave's cycle.
pub inline fn two_levels(index: u8, is_second_half: Bool) -> (Level, Level) {
  spec quarter = if is_second_half { 2 } else { 0 }
  claim result == (level(index, quarter), level(index, quarter + 1))

  brightness = index & 15
  at = ((index >> 1) & 0x38) | min(brightness, 15 - brightness)
  u = if index < 128 { u_rises.0[at] } else { u_rises.1[at] }
  v = if index < 128 { v_rises.0[at] } else { v_rises.1[at] }
  (
    floors[brightness] + if is_second_half { 2 * max_swing - u } else { u },
    floors[brightness] + if is_second_half { 2 * max_swing - v } else { v },
  )
}

fn all_floors() -> [Floor; 16] {
  var all: [Floor; 16] = [signal.pulse_threshold; 16]
  for brightness in 0..16 {
    all[brightness] = signal.black_level - max_swing + colors[brightness].y
  }

  all
}

fn rises(first_hue: Hue, swing_of: fn(Color) -> Swing) -> [Rise; 64] {
  require first_hue <= 8

  var all: [Rise; 64] = [0; 64]
  for at in 0..64 {
    all[at] = u8(max_swing + swing_of(colors[color_index(first_hue + at / 8, at % 8)]))
  }

  all
}

// Two indexes are sent with no color wave, at different levels.
internal fn Palette.has_two_grays(self, first: u8, second: u8) -> Bool {
  (a, b) = (@entries[first], @entries[second])
  a.u == 0 and a.v == 0 and b.u == 0 and b.v == 0 and a.y != b.y
}

fn all_colors() -> [Color; 256] {
  var all = [black; 256]
  for hue in 0..16 {
    for brightness in 0..16 { all[color_index(hue, brightness)] = mix(hue, brightness) }
  }

  all
}

fn mix(hue: Hue, brightness: Brightness) -> Color {
  y = u8((brightness * white_height + 7) / 15)
  if hue == 0 { return Color { y, u: 0, v: 0 } }

  // Near black and white, a screen has no room for a strong color.
  swing = F64(min(max_swing, min_swing + 6 * min(brightness, 15 - brightness)))
  angle = tau * F64(hue - 1) / 15.0
  Color { y, u: nearest(swing * angle.cos()), v: nearest(swing * angle.sin()) }
}

fn nearest(swing: F64) -> Swing {
  i8(swing.round().to_int(-max_swing, max_swing) else panic("a sine is between -1 and 1"))
}
