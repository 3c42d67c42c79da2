// The console's frame, which callers draw in. encoder.stet turns it into a signal, and layout.stet
// says what that signal has to be.

part encoder, layout

import bytes { Bytes }
import cpu/simd512
import ./art { Art, ArtError }
import ./built_in_tables
import ./color { Color }
import ./palette { Palette }
import ./signal { Phase, samples_per_line }

pub const width = signal.pixels_per_line
pub const height = signal.picture_lines

pub data Row {
  pixels: [u8; width] = [0; width],
  // Without a burst, a television shows the row in gray.
  has_burst: Bool = true,
  // Turns the row's color wave upside down, along with its burst. Real colors stay as they are, and
  // false ones become their opposites.
  is_flipped: Bool = false,
}

internal fn Row.phase(self) -> Phase {
  if @is_flipped { 2 } else { 0 }
}

pub data Frame {
  rows: List<Row>,
  // Each row's palette, or nothing until the frame is given one. They're kept apart from the rows
  // so that a row stays a plain value, which is quicker to make and can go through `copy_from`.
  palettes: List<Frozen<Palette>> = [],
  // The index that's sent beside each row in place of black, in that row's own palette.
  border: u8? = none,
} where rows.size == height and (palettes.is_empty() or palettes.size == height)

Frame is Bytes

pub data WrongSize { size: Size }

WrongSize is Shown {
  fn text(self) -> Text {
    "a frame needs {width} x {height} palette indexes, but got {@size}"
  }
}

pub data RowsOutsideFrame { first_row: Int, last_row: Int }

RowsOutsideFrame is Shown {
  fn text(self) -> Text {
    "a frame has rows 0 to {height - 1}, but got {@first_row} to {@last_row}"
  }
}

// Returns a black frame.
pub fn Frame.new() -> Frame {
  claim result.palettes.is_empty() and result.border is none

  Frame { rows: List.filled(height, Row {}) }
}

// Makes a frame from its palette indexes, row by row from the top left.
pub fn Frame.from_indexes(indexes: [u8]) -> Frame fails WrongSize {
  claim fails == (indexes.size != width * height)
  claim if succeeds { result.palettes.is_empty() and result.border is none }
  claim if succeeds {
    every y, row in result.rows { row.is_plain(indexes[y * width..(y + 1) * width]) }
  }

  if indexes.size != width * height { fail WrongSize { size: indexes.size } }
  Frame { rows: rows_of(indexes) }
}

// Makes a frame from finished art, which has red, green, blue and alpha bytes for each pixel, row
// by row. Alpha is ignored. The palette has the distinct colors, in the order that they first
// appear.
pub fn Frame.from_rgba(rgba: [u8]) -> Frame fails ArtError {
  spec distinct = art.colors_in(rgba, 320 * 240)
  claim fails == (rgba.size != 4 * 320 * 240 or distinct.size > 256)
  claim if succeeds { result.border is none }
  claim if succeeds {
    every y, row in result.rows {
      result.palette_of(y).starts_with(distinct)
        and row.has_burst
        and not row.is_flipped
        and every x, index in row.pixels { distinct.get(index) == art.color_at(rgba, 320 * y + x) }
    }
  }

  Art { indexes, colors } = Art.from_rgba(rgba)
  var frame = Frame { rows: rows_of(indexes) }
  frame.set_palette(Palette.starting_with(colors))
  frame
}

spec fn Row.is_plain(self, pixels: [u8]) -> Bool {
  @pixels[..] == pixels and @has_burst and not @is_flipped
}

// This writes each row once, where filling in a black frame would write it twice.
simd fn rows_of(indexes: [u8]) -> List<Row> {
  require indexes.size == width * height
  claim result.size == height
  claim every y, row in result { row.is_plain(indexes[y * width..(y + 1) * width]) }

  simd512.enable()
  List.filled_by(height, y => {
    var row = Row {}
    for start in 0..width by 64 {
      for x in 0..64 { row.pixels[start + x] = indexes[y * width + start + x] }
    }

    row
  })
}

// Flips every other row's color wave, as a broadcast does. That lets a comb filter tell upright
// stripes from colors. If `frame_number` counts up, the dots on colored edges crawl.
pub fn Frame.alternate_wave(edit self, frame_number: Int = 0) {
  claim @palettes == old @palettes and @border == old @border
  claim every y, row in @rows {
    row == Row { ..(old @rows)[y], is_flipped: (y + frame_number) % 2 != 0 }
  }

  for y in 0..height { @rows[y].is_flipped = y % 2 != frame_number.floor_mod(2) }
}

// Returns a copy of a row's palette.
pub fn Frame.palette_of(self, y: Int) -> Palette {
  require 0 <= y < height

  if @palettes.is_empty() { Palette.built_in() } else { @palettes[y].value }
}

// Gives every row a copy of the palette.
pub fn Frame.set_palette(edit self, colors: Palette) {
  claim @rows == old @rows and every y in 0..height { @palette_of(y) == colors }
  claim @border == old @border

  @palettes = List.filled(height, Frozen.of(colors))
}

// Gives a copy of the palette to the rows from `first_row` to `last_row`, including both.
pub fn Frame.set_rows_palette(edit self, first_row: Int, last_row: Int, colors: Palette)
    fails RowsOutsideFrame {
  claim fails == (min(first_row, last_row) < 0 or max(first_row, last_row) > 239)
  claim if fails { self == old self }
  claim @rows == old @rows and @border == old @border
  claim if succeeds {
    every y in 0..height {
      @palette_of(y) == if first_row <= y <= last_row { colors } else { (old self).palette_of(y) }
    }
  }

  if not (0 <= first_row < height and 0 <= last_row < height) {
    fail RowsOutsideFrame { first_row, last_row }
  }

  if first_row > last_row { return }
  if @palettes.is_empty() { @set_palette(Palette.built_in()) }
  @palettes[first_row..last_row + 1].fill(Frozen.of(colors))
}
