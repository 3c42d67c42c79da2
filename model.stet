// The pixels that the filters make of a line, in exact arithmetic. Only claims use this. The plain
// filters, the vector ones and the tables are each proved to draw these pixels.
//
// A position, `at`, is a sample's place in a line's window.

part proofs/looks, proofs/model

import ./color { Color }
import ./console { Frame, Row }
import ./filters { ColorLine, Filter, Window }
import ./palette { Palette }
import ./picture
import ./signal

// A row takes the mean of its line's color and its partner's.
pub data Drawing { line: ColorLine, partner: ColorLine, has_color: Bool }

// A gray row is filtered by a notch, and its color is thrown away.
pub spec fn gray(window: Window) -> Drawing {
  line = ColorLine { window, phase: 0 }
  Drawing { line, partner: line, has_color: false }
}

// The part of a console's line that the filters see.
pub spec fn line_of(row: Row, colors: Palette, border: u8?) -> ColorLine {
  opaque

  claim result.phase == row.phase()
  claim every at in 0..filters.window_size {
    result.window[at] == row.level_at(colors, border, filters.window_start + at)
  }

  var window = [u8(0); filters.window_size]
  for at in 0..filters.window_size {
    window[at] = row.level_at(colors, border, filters.window_start + at)
  }

  ColorLine { window, phase: row.phase() }
}

pub spec fn line_at(frame: Frame, y: Int) -> ColorLine {
  require 0 <= y < picture.height

  line_of(frame.rows[y], frame.palette_of(y), frame.border)
}

// How a set that's in step with the console draws each row of a frame.
pub spec fn drawing_of(frame: Frame, filter: Filter, y: Int) -> Drawing {
  require 0 <= y < picture.height

  row = frame.rows[y]
  is_comb = filter is :comb and row.has_burst and y > 0 and frame.rows[y - 1].has_burst
  partner = if is_comb { y - 1 } else { y }
  Drawing { line: line_at(frame, y), partner: line_at(frame, partner), has_color: row.has_burst }
}

// The picture has this many of the frame's rows.
pub spec fn has_rows(rgba: [u8], frame: Frame, filter: Filter, count: Int) -> Bool {
  opaque
  rgba.size == picture.height * picture.row_size
    and 0 <= count <= picture.height
    and every y in 0..count { drawing_of(frame, filter, y).is_in(row_of(rgba, y)) }
}

pub spec fn row_of(rgba: [u8], y: Int) -> [u8] {
  require y >= 0, (y + 1) * picture.row_size <= rgba.size

  rgba[y * picture.row_size..(y + 1) * picture.row_size]
}

pub spec fn height(window: Window, at: Int) -> Int {
  (window.get(at) else signal.black_level) - signal.black_level
}

// Multiplies a value by the cosine. The sine is the cosine at three phases later.
pub spec fn on_wave(value: Int, phase: Int, at: Int) -> Int {
  quarter = (filters.window_start + phase + at) % 4
  if quarter == 0 { value } else if quarter == 2 { -value } else { 0 }
}

pub spec fn product(window: Window, phase: Int, at: Int) -> Int {
  on_wave(height(window, at), phase, at)
}

// The part of a line's color that rides on one wave, in 16ths of a level.
pub spec fn color(window: Window, phase: Int, at: Int) -> Int {
  opaque
  (product(window, phase, at - 5) + product(window, phase, at + 5))
    + 2 * (product(window, phase, at - 4) + product(window, phase, at + 4))
    + 3 * (product(window, phase, at - 3) + product(window, phase, at + 3))
    + 4 * (product(window, phase, at - 2) + product(window, phase, at + 2))
    + 4 * (product(window, phase, at - 1) + product(window, phase, at + 1))
    + 4 * product(window, phase, at)
}

// These three are in 32nds of a level.
pub spec fn Drawing.u(self, at: Int) -> Int {
  opaque
  color(@line.window, @line.phase, at) + color(@partner.window, @partner.phase, at)
}

pub spec fn Drawing.v(self, at: Int) -> Int {
  opaque
  color(@line.window, @line.phase + 3, at) + color(@partner.window, @partner.phase + 3, at)
}

pub spec fn Drawing.luma(self, at: Int) -> Int {
  opaque
  32 * height(@line.window, at)
    - on_wave(@u(at), @line.phase, at)
    - on_wave(@v(at), @line.phase + 3, at)
}

// The red, green or blue of pixel x, in 64ths of a byte's step.
pub spec fn Drawing.light(self, x: Int, channel: Int) -> Int {
  at = x + filters.reach
  y = @luma(at - 1) + 2 * @luma(at) + @luma(at + 1)
  if @has_color { y + tint(@u(at), @v(at), channel) } else { y }
}

pub spec fn tint(u: Int, v: Int, channel: Int) -> Int {
  match channel {
    0 => 5 * v
    1 => -2 * u - 3 * v
    else => 8 * u
  }
}

pub spec fn Drawing.byte(self, x: Int, channel: Int) -> Int {
  opaque

  claim 0 <= result <= 255

  if channel == 3 { picture.opaque } else { to_byte(@light(x, channel)) }
}

pub spec fn to_byte(light: Int) -> Int { min(max(light + 32, 0) / 64, 255) }

pub spec fn Drawing.is_in(self, rgba: [u8]) -> Bool {
  rgba.size == picture.row_size
    and every at in 0..picture.row_size { rgba[at] == @byte(at / 4, at % 4) }
}
