// The console, which turns rows of palette indexes into a signal.

import bytes { Bytes }
import cpu/simd512
import ./art { Art, ArtError }
import ./built_in_tables
import ./color { Color }
import ./palette { Palette }
import ./signal { Phase, samples_per_line }

pub const width = signal.picture_size / 2
pub const height = signal.picture_lines

pub data Row {
  pixels: [u8; width] = [0; width],
  // Without a burst, a television shows the row in gray.
  has_burst: Bool = true,
  // Turns the row's color wave upside down, along with its burst. Real colors stay as they are, and
  // false ones become their opposites.
  is_flipped: Bool = false,
}

pub data Frame {
  rows: List<Row>,
  // Each row's palette, or nothing until the frame is given one. They're kept apart from the rows
  // so that a row stays a plain value, which is quicker to make and can go through `copy_from`.
  palettes: List<Frozen<Palette>> = [],
  // The index that's sent beside each row in place of black, in that row's own palette.
  border: u8? = none,
} where rows.size == height and (palettes.is_empty() or palettes.size == height)

Frame is Bytes

pub data WrongSize { size: Size }

WrongSize is Shown {
  fn text(self) -> Text {
    "a frame needs {width} x {height} palette indexes, but got {@size}"
  }
}

pub data RowsOutsideFrame { first_row: Int, last_row: Int }

RowsOutsideFrame is Shown {
  fn text(self) -> Text {
    "a frame has rows 0 to {height - 1}, but got {@first_row} to {@last_row}"
  }
}

// Returns a black frame.
pub fn Frame.new() -> Frame {
  claim result.palettes.is_empty() and result.border is none

  Frame { rows: List.filled(height, Row {}) }
}

// Makes a frame from its palette indexes, row by row from the top left.
pub fn Frame.from_indexes(indexes: [u8]) -> Frame fails WrongSize {
  claim fails == (indexes.size != width * height)
  claim if succeeds { result.palettes.is_empty() and result.border is none }
  claim if succeeds {
    every y, row in result.rows { row.is_plain(indexes[y * width..(y + 1) * width]) }
  }

  if indexes.size != width * height { fail WrongSize { size: indexes.size } }
  Frame { rows: rows_of(indexes) }
}

// Makes a frame from finished art, which has red, green, blue and alpha bytes for each pixel, row
// by row. Alpha is ignored. The palette has the distinct colors, in the order that they first
// appear.
pub fn Frame.from_rgba(rgba: [u8]) -> Frame fails ArtError {
  spec distinct = art.colors_in(rgba, 320 * 240)
  claim fails == (rgba.size != 4 * 320 * 240 or distinct.size > 256)
  claim if succeeds { result.border is none }
  claim if succeeds {
    every y, row in result.rows {
      result.palette_of(y).starts_with(distinct)
        and row.has_burst
        and not row.is_flipped
        and every x, index in row.pixels { distinct.get(index) == art.color_at(rgba, 320 * y + x) }
    }
  }

  Art { indexes, colors } = Art.from_rgba(rgba)
  var frame = Frame { rows: rows_of(indexes) }
  frame.set_palette(Palette.starting_with(colors))
  frame
}

spec fn Row.is_plain(self, pixels: [u8]) -> Bool {
  @pixels[..] == pixels and @has_burst and not @is_flipped
}

// This writes each row once, where filling in a black frame would write it twice.
simd fn rows_of(indexes: [u8]) -> List<Row> {
  require indexes.size == width * height
  claim result.size == height
  claim every y, row in result { row.is_plain(indexes[y * width..(y + 1) * width]) }

  simd512.enable()
  List.filled_by(height, y => {
    var row = Row {}
    for start in 0..width by 64 {
      for x in 0..64 { row.pixels[start + x] = indexes[y * width + start + x] }
    }

    row
  })
}

// Flips every other row's color wave, as a broadcast does. That lets a comb filter tell upright
// stripes from colors. If `frame_number` counts up, the dots on colored edges crawl.
pub fn Frame.alternate_wave(edit self, frame_number: Int = 0) {
  claim @palettes == old @palettes and @border == old @border
  claim every y, row in @rows {
    row == Row { ..(old @rows)[y], is_flipped: (y + frame_number) % 2 != 0 }
  }

  for y in 0..height { @rows[y].is_flipped = y % 2 != frame_number.floor_mod(2) }
}

// Returns a copy of a row's palette.
pub fn Frame.palette_of(self, y: Int) -> Palette {
  require 0 <= y < height

  if @palettes.is_empty() { Palette.built_in() } else { @palettes[y].value }
}

// Gives every row a copy of the palette.
pub fn Frame.set_palette(edit self, colors: Palette) {
  claim @rows == old @rows and every y in 0..height { @palette_of(y) == colors }
  claim @border == old @border

  @palettes = List.filled(height, Frozen.of(colors))
}

// Gives a copy of the palette to the rows from `first_row` to `last_row`, including both.
pub fn Frame.set_rows_palette(edit self, first_row: Int, last_row: Int, colors: Palette)
    fails RowsOutsideFrame {
  claim fails == (min(first_row, last_row) < 0 or max(first_row, last_row) > 239)
  claim if fails { self == old self }
  claim @rows == old @rows and @border == old @border
  claim if succeeds {
    every y in 0..height {
      @palette_of(y) == if first_row <= y <= last_row { colors } else { (old self).palette_of(y) }
    }
  }

  if not (0 <= first_row < height and 0 <= last_row < height) {
    fail RowsOutsideFrame { first_row, last_row }
  }

  if first_row > last_row { return }
  if @palettes.is_empty() { @set_palette(Palette.built_in()) }
  @palettes[first_row..last_row + 1].fill(Frozen.of(colors))
}

// Returns the frame's signal.
pub fn Frame.encode(self) -> List<u8> {
  claim result.size == signal.samples_per_frame
  claim result == @signal()

  // Whatever is drawn, each line's only pulse is the one at its start.
  claim signal.has_clean_pulses(result)

  var samples = List<u8>()
  samples.reserve(signal.samples_per_frame)
  for line in 0..signal.lines_per_frame {
    invariant samples.size == line * samples_per_line
    invariant every at in 0..samples.size {
      samples[at] == @without_border().level_at(at / samples_per_line, at % samples_per_line)
    }

    y = line - signal.first_picture_line
    samples.extend(
      if line < signal.long_pulse_lines {
        long_pulse_line
      } else if @rows.get(y) is some(row) {
        if @palettes.is_empty() {
          picture_line(row)
        } else {
          line_in_palette(row, @palettes[y].value)
        }
      } else {
        blank_line
      }
    )
  }

  if @border is some(index) { @add_border(edit samples, index) }
  samples
}

// This is a pass of its own, so that a frame with no border doesn't pay for it on each line.
fn Frame.add_border(self, edit samples: [u8], index: u8) {
  require samples.size == signal.samples_per_frame
  proved require @border == index, @has_border_above(samples, 0)
  claim @has_border_above(samples, height)

  for y, row in @rows {
    invariant @has_border_above(samples, y)

    start = (signal.first_picture_line + y) * samples_per_line
    fill_blanks(edit samples[start..start + samples_per_line], row, @palette_of(y).entries[index])
  }
}

spec fn Frame.without_border(self) -> Frame { Frame { ..self, border: none } }

// The samples are the frame's signal, but only the rows above y have their border so far.
spec fn Frame.has_border_above(self, samples: [u8], y: Int) -> Bool {
  every at in 0..samples.size {
    line = at / samples_per_line
    frame = if line < signal.first_picture_line + y { self } else { @without_border() }
    samples[at] == frame.level_at(line, at % samples_per_line)
  }
}

internal spec fn Frame.signal(self) -> List<u8> {
  opaque

  claim result.size == signal.samples_per_frame
  claim every at in 0..result.size {
    result[at] == @level_at(at / samples_per_line, at % samples_per_line)
  }

  claim signal.has_clean_pulses(result)

  range_list(0, signal.samples_per_frame)
    .map(at => @level_at(at / samples_per_line, at % samples_per_line))
}

// The level at each sample of each line. This and `Row.level_at` have README.md's numbers and not
// the code's constants, so that a slip in one of those breaks a proof.
internal spec fn Frame.level_at(self, line: Int, at: Int) -> u8 {
  if @rows.get(line - 19) is some(row) { return row.level_at(@palette_of(line - 19), @border, at) }
  if at < signal.pulse_size_of(line) { 0 } else { 80 }
}

internal type Line = [u8; samples_per_line]

internal const blank_line: Line = line_with_pulse(signal.pulse_size)
const long_pulse_line: Line = line_with_pulse(signal.long_pulse_size)

// These are indexed by whether the row is flipped.
const burst_lines = [plain_picture_line(Row {}), plain_picture_line(Row { is_flipped: true })]

internal fn Row.phase(self) -> Phase {
  if @is_flipped { 2 } else { 0 }
}

// The level at each sample of a row's line.
internal spec fn Row.level_at(self, colors: Palette, border: u8?, at: Int) -> u8 {
  quarter = (at + if @is_flipped { 2 } else { 0 }) % 4
  if at < 64 {
    0
  } else if @has_burst and 76 <= at < 140 {
    u8(80 + 32 * signal.cosine[quarter])
  } else if 200 <= at < 840 {
    colors.entries[@pixels[(at - 200) / 2]].level(quarter)
  } else if at < 908 and border is some(index) {
    // Where a burst is missing, the border has no wave.
    if 76 <= at < 140 { 80 + colors.entries[index].y } else { colors.entries[index].level(quarter) }
  } else {
    80
  }
}

// As many levels as fill a vector.
type Levels = [built_in_tables.Level; 64]

// Only the built-in palette has tables that are small enough for a vector.
internal simd fn picture_line(row: Row) -> Line {
  claim same as plain_picture_line
  claim every at in 0..samples_per_line { result[at] == row.level_at(Palette.built_in(), none, at) }

  // Whatever is drawn, the line's only pulse is the one at its start.
  claim every at in 0..samples_per_line {
    (result[at] < signal.pulse_threshold) == (at < signal.pulse_size)
  }

  simd512.enable()
  flip = u8(Int(row.is_flipped))
  var line = if row.has_burst { burst_lines[flip] } else { blank_line }
  for part in 0..width / 64 {
    start = 64 * part
    var first: Levels = [signal.black_level; 64], second: Levels = [signal.black_level; 64]
    for x in 0..64 {
      (first[x], second[x]) = built_in_tables.two_levels(row.pixels[start + x], u8(x % 2) != flip)
    }

    for x in 0..64 {
      at = signal.picture_start + 2 * (start + x)
      (line[at], line[at + 1]) = (first[x], second[x])
    }
  }

  line
}

fn plain_picture_line(row: Row) -> Line { line_in_palette(row, Palette.built_in()) }

fn line_in_palette(row: Row, colors: Palette) -> Line {
  claim every at in 0..samples_per_line { result[at] == row.level_at(colors, none, at) }

  // Whatever is drawn, the line's only pulse is the one at its start.
  claim every at in 0..samples_per_line {
    (result[at] < signal.pulse_threshold) == (at < signal.pulse_size)
  }

  var line = blank_line
  if row.has_burst {
    for at in signal.burst_start..signal.burst_start + signal.burst_size {
      wave = signal.burst_amplitude * signal.cosine[(at + row.phase()) % 4]
      line[at] = u8(Int(signal.black_level) + wave)
    }
  }

  for x, index in row.pixels {
    at = signal.picture_start + 2 * x
    quarter = (at + row.phase()) % 4
    line[at] = colors.entries[index].level(quarter)
    line[at + 1] = colors.entries[index].level(quarter + 1)
  }

  line
}

// Fills the parts of a row's line that have no pulse, burst or picture, up to the border's end.
fn fill_blanks(edit line: [u8], row: Row, color: Color) {
  require line.size == samples_per_line

  burst_end = signal.burst_start + signal.burst_size
  picture_end = signal.picture_start + signal.picture_size
  fill_with_color(edit line[signal.pulse_size..signal.burst_start], color, row.phase())
  fill_with_color(edit line[burst_end..signal.picture_start], color, row.phase())
  fill_with_color(edit line[picture_end..signal.border_end], color, row.phase())

  // A set would take a wave here for a burst, so a row that has none gets only the brightness.
  if not row.has_burst {
    line[signal.burst_start..burst_end].fill(signal.black_level + color.y)
  }
}

fn fill_with_color(edit samples: [u8], color: Color, phase: Phase) {
  for at in 0..samples.size { samples[at] = color.level((at + phase) % 4) }
}

fn line_with_pulse(size: Size) -> Line {
  require size <= samples_per_line

  var line = [signal.black_level; samples_per_line]
  line[..size].fill(signal.pulse_level)
  line
}
