// A color as the signal carries it, and how that's made from red, green and blue, and back again.

import ./picture { Rgb }
import ./signal

// How far white is above black.
pub const white_height = 128

// A color in the signal's units: its height above black, and the two parts of its color wave.
pub data Color { y: Height, u: Swing, v: Swing } where stays_clear(y, u) and stays_clear(y, v)

type Height = u8 where it <= white_height

// Pure red and cyan swing the furthest.
pub type Swing = i8 where -69 <= it <= 69

// A wave is never as low as a timing pulse, or too high for a byte.
fn stays_clear(y: Height, swing: Swing) -> Bool {
  middle = Int(signal.black_level) + y
  middle - swing.abs() >= signal.pulse_threshold and middle + swing.abs() <= 255
}

pub const black = Color { y: 0, u: 0, v: 0 }

// Returns the level that the console sends for a color, at one quarter of the color wave's cycle.
pub fn Color.level(self, quarter: signal.Phase) -> u8 {
  // No color is ever as low as a timing pulse.
  claim result >= signal.pulse_threshold

  wave = @u * signal.cosine[quarter] + @v * signal.sine[quarter]
  u8(Int(signal.black_level) + @y + wave)
}

pub fn Color.from_rgb(color: Rgb) -> Color {
  claim result.carries(color)

  (red, green, blue) = (Int(color.red), Int(color.green), Int(color.blue))
  y = divide_and_round(12 * red + 20 * green + 5 * blue, 74)
  Color {
    y: u8(y),
    u: i8(divide_and_round(blue - 2 * y, 4)),
    v: i8(divide_and_round((red - 2 * y) * 2, 5)),
  }
}

// Divides to the nearest whole number. Halves go upward, even below zero.
inline fn divide_and_round(amount: Int, divisor: Int) -> Int {
  (2 * amount + divisor).floor_div(2 * divisor)
}

// This is README.md's formula.
pub spec fn Color.carries(self, color: Rgb) -> Bool {
  is_within_half(@y, 12 * color.red + 20 * color.green + 5 * color.blue, 74)
    and is_within_half(@u, color.blue - 2 * @y, 4)
    and is_within_half(@v, (color.red - 2 * @y) * 2, 5)
}

// The quotient is at most a half below `whole`, or less than a half above it.
spec fn is_within_half(whole: Int, amount: Int, divisor: Int) -> Bool {
  -divisor <= 2 * (amount - whole * divisor) < divisor
}

// Returns the color that the television shows for a flat area of this one.
pub fn Color.rgb(self) -> Rgb {
  Rgb {
    red: to_byte(4 * @y + 5 * @v),
    green: to_byte(4 * @y - 2 * @u - 3 * @v),
    blue: to_byte(4 * @y + 8 * @u),
  }
}

// The strongest colors are beyond what a screen can show.
fn to_byte(half_steps: Int) -> u8 { u8(half_steps.ceil_div(2).clamp(0, 255)) }
