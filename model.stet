// The pixels that the filters make of a line, in exact arithmetic. Only claims use this. The plain
// filters, the vector ones and the tables are each proved to draw these pixels.
//
// A position, `at`, is a sample's place in a line's window.

import ./console { Frame, Row }
import ./filters { ColorLine, Filter, Window }
import ./picture
import ./signal

// A row takes the mean of its line's color and its partner's.
pub data Drawing { line: ColorLine, partner: ColorLine, has_color: Bool }

// A gray row is filtered by a notch, and its color is thrown away.
pub spec fn gray(window: Window) -> Drawing {
  line = ColorLine { window, phase: 0 }
  Drawing { line, partner: line, has_color: false }
}

// The part of a console's line that the filters see.
pub spec fn line_of(row: Row) -> ColorLine {
  opaque

  claim result.phase == row.phase()
  claim every at in 0..filters.window_size {
    result.window[at] == row.level_at(filters.window_start + at)
  }

  var window = [u8(0); filters.window_size]
  for at in 0..filters.window_size { window[at] = row.level_at(filters.window_start + at) }
  ColorLine { window, phase: row.phase() }
}

// How a set that's in step with the console draws each row of a frame.
pub spec fn drawing_of(frame: Frame, filter: Filter, y: Int) -> Drawing {
  require 0 <= y < picture.height

  row = frame.rows[y]
  is_comb = filter is :comb and row.has_burst and y > 0 and frame.rows[y - 1].has_burst
  partner = if is_comb { frame.rows[y - 1] } else { row }
  Drawing { line: line_of(row), partner: line_of(partner), has_color: row.has_burst }
}

// The picture has this many of the frame's rows.
pub spec fn has_rows(rgba: [u8], frame: Frame, filter: Filter, count: Int) -> Bool {
  opaque
  rgba.size == picture.height * picture.row_size
    and 0 <= count <= picture.height
    and every y in 0..count { drawing_of(frame, filter, y).is_in(row_of(rgba, y)) }
}

pub spec fn row_of(rgba: [u8], y: Int) -> [u8] {
  require y >= 0, (y + 1) * picture.row_size <= rgba.size

  rgba[y * picture.row_size..(y + 1) * picture.row_size]
}

pub spec fn height(window: Window, at: Int) -> Int {
  (window.get(at) else signal.black_level) - signal.black_level
}

// Multiplies a value by the cosine. The sine is the cosine at three phases later.
pub spec fn on_wave(value: Int, phase: Int, at: Int) -> Int {
  quarter = (filters.window_start + phase + at) % 4
  if quarter == 0 { value } else if quarter == 2 { -value } else { 0 }
}

pub spec fn product(window: Window, phase: Int, at: Int) -> Int {
  on_wave(height(window, at), phase, at)
}

// The part of a line's color that rides on one wave, in 16ths of a level.
pub spec fn color(window: Window, phase: Int, at: Int) -> Int {
  opaque
  (product(window, phase, at - 5) + product(window, phase, at + 5))
    + 2 * (product(window, phase, at - 4) + product(window, phase, at + 4))
    + 3 * (product(window, phase, at - 3) + product(window, phase, at + 3))
    + 4 * (product(window, phase, at - 2) + product(window, phase, at + 2))
    + 4 * (product(window, phase, at - 1) + product(window, phase, at + 1))
    + 4 * product(window, phase, at)
}

// These three are in 32nds of a level.
pub spec fn Drawing.u(self, at: Int) -> Int {
  opaque
  color(@line.window, @line.phase, at) + color(@partner.window, @partner.phase, at)
}

pub spec fn Drawing.v(self, at: Int) -> Int {
  opaque
  color(@line.window, @line.phase + 3, at) + color(@partner.window, @partner.phase + 3, at)
}

pub spec fn Drawing.luma(self, at: Int) -> Int {
  opaque
  32 * height(@line.window, at)
    - on_wave(@u(at), @line.phase, at)
    - on_wave(@v(at), @line.phase + 3, at)
}

// The red, green or blue of pixel x, in 64ths of a byte's step.
pub spec fn Drawing.light(self, x: Int, channel: Int) -> Int {
  at = x + filters.reach
  y = @luma(at - 1) + 2 * @luma(at) + @luma(at + 1)
  if @has_color { y + tint(@u(at), @v(at), channel) } else { y }
}

pub spec fn tint(u: Int, v: Int, channel: Int) -> Int {
  match channel {
    0 => 5 * v
    1 => -2 * u - 3 * v
    else => 8 * u
  }
}

pub spec fn Drawing.byte(self, x: Int, channel: Int) -> Int {
  opaque

  claim 0 <= result <= 255

  if channel == 3 { picture.opaque } else { to_byte(@light(x, channel)) }
}

pub spec fn to_byte(light: Int) -> Int { min(max(light + 32, 0) / 64, 255) }

pub spec fn Drawing.is_in(self, rgba: [u8]) -> Bool {
  rgba.size == picture.row_size
    and every at in 0..picture.row_size { rgba[at] == @byte(at / 4, at % 4) }
}

pub spec fn Drawing.has_even_phases(self) -> Bool {
  @line.phase % 2 == 0 and @partner.phase % 2 == 0
}

// At a sample that doesn't carry a part of the color, that part is the mean of its neighbors'.
pub proof fn color_between(drawing: Drawing, at: Int) {
  require drawing.has_even_phases(), at >= 0
  claim if at % 2 == 1 { 2 * drawing.u(at) == drawing.u(at - 1) + drawing.u(at + 1) }
  claim if at % 2 == 0 { 2 * drawing.v(at) == drawing.v(at - 1) + drawing.v(at + 1) }

  // The same holds of each part of each line's color.
  mean_of_neighbors(drawing.line.window, drawing.line.phase, at)
}

proof fn mean_of_neighbors(window: Window, phase: Int, at: Int) {
  require phase >= 0, at >= 0
  claim if (phase + at) % 2 == 1 {
    2 * color(window, phase, at) == color(window, phase, at - 1) + color(window, phase, at + 1)
  }
}

// While the phase is even, every other sample of the color's filter counts, with these weights.
pub spec fn ripple(window: Window, at: Int) -> Int {
  2 * height(window, at)
    - 2 * (height(window, at - 2) + height(window, at + 2))
    + height(window, at - 4)
    + height(window, at + 4)
}

// The two lines' ripples add up if their waves are the same way up.
pub spec fn Drawing.ripples(self, at: Int) -> Int {
  opaque
  (own, other) = (ripple(@line.window, at), ripple(@partner.window, at))
  if @line.phase == @partner.phase { own + other } else { own - other }
}

// The model at one of console pixel x's two samples, in terms of those ripples.
pub proof fn parts_at(drawing: Drawing, x: Int, half: Int) {
  spec at = filters.reach + 2 * x + half
  spec both = drawing.ripples(at)

  require drawing.has_even_phases(), x >= -1, 0 <= half < 2

  claim drawing.luma(at) == 32 * height(drawing.line.window, at) - 2 * both
  claim (if half == 0 { drawing.u(at) } else { drawing.v(at) })
    == if (x % 2 == 0) == (drawing.line.phase == 0) { 2 * both } else { -2 * both }

  color_is_ripple(drawing.line.window, drawing.line.phase + 3 * half, at)
  color_is_ripple(drawing.partner.window, drawing.partner.phase + 3 * half, at)
}

proof fn color_is_ripple(window: Window, phase: Int, at: Int) {
  require phase >= 0, at >= 0, (phase + at) % 2 == 0
  claim color(window, phase, at) == on_wave(2 * ripple(window, at), phase, at)
}

pub proof fn adds_a_row(before: [u8], after: [u8], frame: Frame, filter: Filter, y: Int) {
  require has_rows(before, frame, filter, y), y < picture.height, after.size == before.size
  require every at in 0..y * picture.row_size { after[at] == before[at] }
  require drawing_of(frame, filter, y).is_in(row_of(after, y))
  claim has_rows(after, frame, filter, y + 1)
}

// The samples that reach pixel x are the same as those this far to the left.
pub spec fn samples_repeat(window: Window, x: Int, distance: Int) -> Bool {
  x >= distance and every at in x..x + 2 * filters.reach + 1 {
    height(window, at) == height(window, at - distance)
  }
}

pub spec fn Drawing.repeats(self, x: Int, distance: Int) -> Bool {
  every channel in 0..4 { @byte(x, channel) == @byte(x - distance, channel) }
}

pub proof fn same_samples_same_pixel(drawing: Drawing, x: Int, distance: Int) {
  require distance >= 0, distance % 4 == 0
  claim if samples_repeat(drawing.line.window, x, distance)
      and samples_repeat(drawing.partner.window, x, distance) {
    drawing.repeats(x, distance)
  }

  if not (samples_repeat(drawing.line.window, x, distance)
      and samples_repeat(drawing.partner.window, x, distance)) {
    return
  }

  prove every at in x + filters.reach - 1..x + filters.reach + 2 {
    drawing.u(at) == drawing.u(at - distance)
      and drawing.v(at) == drawing.v(at - distance)
      and drawing.luma(at) == drawing.luma(at - distance)
  } by {
    same_color(drawing.line.window, drawing.line.phase, at, distance)
    same_color(drawing.line.window, drawing.line.phase + 3, at, distance)
    same_color(drawing.partner.window, drawing.partner.phase, at, distance)
    same_color(drawing.partner.window, drawing.partner.phase + 3, at, distance)
  }
}

proof fn same_color(window: Window, phase: Int, at: Int, distance: Int) {
  require phase >= 0, at >= distance >= 0, distance % 4 == 0
  require every near in at - 5..at + 6 { height(window, near) == height(window, near - distance) }
  claim color(window, phase, at) == color(window, phase, at - distance)

  prove every near in at - 5..at + 6 {
    product(window, phase, near) == product(window, phase, near - distance)
  }
}

// Turning the wave over turns the color over too, which leaves the same brightness.
pub proof fn gray_ignores_phase(line: ColorLine) {
  spec turned = Drawing { line, partner: line, has_color: false }

  require line.phase % 2 == 0

  claim every x in 0..picture.width {
    every channel in 0..4 {
      gray(line.window).byte(x, channel) == turned.byte(x, channel)
    }
  }

  prove every at in filters.reach - 1..filters.reach + picture.width + 1 {
    gray(line.window).luma(at) == turned.luma(at)
  } by {
    parts_at(turned, at / 2 - 3, at % 2)
    parts_at(gray(line.window), at / 2 - 3, at % 2)
  }
}

pub proof fn has_one_picture(a: [u8], b: [u8], frame: Frame, filter: Filter) {
  require has_rows(a, frame, filter, picture.height), has_rows(b, frame, filter, picture.height)
  claim a == b

  prove every at in 0..picture.height * picture.row_size {
    (y, x) = (at / picture.row_size, at % picture.row_size)
    a[at] == row_of(a, y)[x] and b[at] == row_of(b, y)[x] and row_of(a, y)[x] == row_of(b, y)[x]
  }
}
