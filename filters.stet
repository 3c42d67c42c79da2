// Separates a line's brightness from its color, sample by sample. These are the plain filters,
// which work at any phase. lines.stet has faster ones for the usual phases.
//
// Multiplying the signal by the color wave, and smoothing that, gives the color. Putting the color
// back on the wave, and taking that from the signal, leaves the brightness.
//
// Nothing is rounded or clamped before `Light.draw`, so the light from a line is exactly the sum of
// the light from each of its samples. The tables in responses.stet depend on that.

import ./model { Drawing }
import ./picture
import ./signal { Phase }

const width = signal.picture_size

// How far a sample's light spreads to each side: 5 for the color's filter, and 1 for softening.
pub const reach = 6

// The samples of a line that affect its picture.
pub const window_start = signal.picture_start - reach
pub const window_size = width + 2 * reach
pub type Window = [u8; window_size]

// A line that has a burst.
pub data ColorLine { window: Window, phase: Phase }

// How a television separates color from brightness.
pub type Filter = notch | comb

// A line's color at each pixel, and at one more on each side.
pub data Chroma { u: [i16; width + 2] = [0; width + 2], v: [i16; width + 2] = [0; width + 2] }

// A line's pixels before they're rounded, in 64ths of a byte's step.
pub data Light {
  red: [i32; width] = [0; width],
  green: [i32; width] = [0; width],
  blue: [i32; width] = [0; width],
}

pub const fraction_bits = 6

// The cosine, long enough to lay over a window at any phase.
const wave: [i16; window_size + 6] = long_cosine()

// A comb filter takes the mean of this line's color and the one above. Real colors agree from line
// to line. A false color that changes sign cancels, and its detail stays in the brightness. A notch
// filter takes the color from one line alone, which is this with that line's color given twice.
pub fn comb(window: Window, phase: Phase, chroma: Chroma, above: Chroma) -> Light {
  separate(window, phase, chroma, above, true)
}

// Takes the color wave out as a notch filter does, and shows only the brightness. Any phase gives
// the same brightness, so this needs no burst.
pub fn gray(window: Window) -> Light {
  claim result.is_gray()

  chroma = demodulate(window, 0)
  separate(window, 0, chroma, chroma, false)
}

pub simd fn demodulate(window: Window, phase: Phase) -> Chroma {
  claim result.is_of(ColorLine { window, phase })

  (cosine, sine) = waves(phase)
  var on_cosine = [i16(0); window_size], on_sine = [i16(0); window_size]
  for at in 0..window_size {
    on_cosine[at] = above_black(window[at]) * cosine[at]
    on_sine[at] = above_black(window[at]) * sine[at]
  }

  prove every at in 0..window_size { on_cosine[at] == model.product(window, phase, at) }
  prove every at in 0..window_size { on_sine[at] == model.product(window, phase + 3, at) }

  // A loop that fills in a record isn't vectorized.
  var u = [i16(0); width + 2], v = [i16(0); width + 2]
  for at in 0..width + 2 {
    u[at] = smooth(on_cosine, at)
    v[at] = smooth(on_sine, at)
  }

  Chroma { u, v }
}

// Takes the mean of `first` and `second` to be the line's color.
simd fn separate(
  window: Window,
  phase: Phase,
  first: Chroma,
  second: Chroma,
  has_color: Bool,
) -> Light {
  spec line = ColorLine { window, phase }
  claim every partner: ColorLine {
    if first.is_of(line) and second.is_of(partner) {
      result.is_of(Drawing { line, partner, has_color })
    }
  }

  // The sum of two colors is 32 times too large, so the signal is scaled to match.
  (cosine, sine) = waves(phase)
  var u = [i32(0); width + 2], v = [i32(0); width + 2], luma = [i32(0); width + 2]
  for x in 0..width + 2 {
    at = x + reach - 1
    u[x] = i32(first.u[x]) + i32(second.u[x])
    v[x] = i32(first.v[x]) + i32(second.v[x])
    luma[x] = 32 * i32(above_black(window[at])) - u[x] * i32(cosine[at]) - v[x] * i32(sine[at])
  }

  prove every partner: ColorLine {
    drawing = Drawing { line, partner, has_color }
    if first.is_of(line) and second.is_of(partner) {
      every x in 0..width + 2 {
        u[x] == drawing.u(x + reach - 1)
          and v[x] == drawing.v(x + reach - 1)
          and luma[x] == drawing.luma(x + reach - 1)
      }
    }
  }

  // Softening cancels what's left at twice the wave's frequency, and brings white to 256.
  gain = i32(if has_color { 1 } else { 0 })
  var red = [i32(0); width], green = [i32(0); width], blue = [i32(0); width]
  for x in 0..width {
    y = luma[x] + 2 * luma[x + 1] + luma[x + 2]
    red[x] = y + gain * 5 * v[x + 1]
    green[x] = y - gain * (2 * u[x + 1] + 3 * v[x + 1])
    blue[x] = y + gain * 8 * u[x + 1]
  }

  Light { red, green, blue }
}

pub spec fn Chroma.is_of(self, line: ColorLine) -> Bool {
  every x in 0..width + 2 {
    @u[x] == model.color(line.window, line.phase, x + reach - 1)
      and @v[x] == model.color(line.window, line.phase + 3, x + reach - 1)
  }
}

pub spec fn Light.is_of(self, drawing: Drawing) -> Bool {
  every x in 0..width {
    @red[x] == drawing.light(x, 0)
      and @green[x] == drawing.light(x, 1)
      and @blue[x] == drawing.light(x, 2)
  }
}

pub spec fn Light.is_gray(self) -> Bool {
  every x in 0..width { @red[x] == @green[x] == @blue[x] }
}

pub simd fn Light.draw(self, edit rgba: [u8]) {
  require rgba.size == picture.row_size
  claim if @is_gray() { picture.is_gray(rgba) }
  claim every x in 0..width {
    rgba[4 * x] == model.to_byte(@red[x])
      and rgba[4 * x + 1] == model.to_byte(@green[x])
      and rgba[4 * x + 2] == model.to_byte(@blue[x])
      and rgba[4 * x + 3] == picture.opaque
  }

  for x in 0..width {
    rgba[4 * x] = to_byte(@red[x])
    rgba[4 * x + 1] = to_byte(@green[x])
    rgba[4 * x + 2] = to_byte(@blue[x])
    rgba[4 * x + 3] = picture.opaque
  }
}

// Rounds to the nearest step. A screen can't show less than black or more than white.
inline fn to_byte(light: i32) -> u8 {
  claim result == model.to_byte(light)

  u8((((light >> (fraction_bits - 1)) + 1) >> 1).clamp(0, 255))
}

inline fn above_black(level: u8) -> i16 { i16(level) - i16(signal.black_level) }

// The weights add up to 32, and cancel both the color wave and its double. Only half of the samples
// carry each of u and v, so those come out 16 times as large as they went in. In JavaScript, a loop
// over the weights would take twice as long.
inline fn smooth(products: [i16; window_size], start: Size) -> i16 {
  require start + 10 < window_size

  (products[start] + products[start + 10])
    + 2 * (products[start + 1] + products[start + 9])
    + 3 * (products[start + 2] + products[start + 8])
    + 4 * (products[start + 3] + products[start + 7])
    + 4 * (products[start + 4] + products[start + 6])
    + 4 * products[start + 5]
}

// Returns the cosine and the sine at each sample of a window.
inline fn waves(phase: Phase) -> ([i16], [i16]) {
  claim result.0.size == window_size and result.1.size == window_size
  claim every at in 0..window_size { result.0[at] == model.on_wave(1, phase, at) }
  claim every at in 0..window_size { result.1[at] == model.on_wave(1, phase + 3, at) }

  start = (window_start + phase) % 4
  (wave[start..start + window_size], wave[start + 3..start + 3 + window_size])
}

fn long_cosine() -> [i16; window_size + 6] {
  var all = [i16(0); window_size + 6]
  for at in 0..all.size { all[at] = i16(signal.cosine[at % 4]) }
  all
}
