// Turns a frame into its signal, which layout.stet specifies.

part of console

internal type Line = [u8; samples_per_line]

internal const blank_line: Line = line_with_pulse(signal.pulse_size)
const long_pulse_line: Line = line_with_pulse(signal.long_pulse_size)

// These are indexed by whether the row is flipped.
const burst_lines = [plain_built_in_line(Row {}), plain_built_in_line(Row { is_flipped: true })]

// Returns the frame's signal.
pub fn Frame.encode(self) -> List<u8> {
  claim result.size == signal.samples_per_frame
  claim result == @signal()

  // Whatever is drawn, each line's only pulse is the one at its start.
  claim signal.has_clean_pulses(result)

  var samples = List<u8>()
  samples.reserve(signal.samples_per_frame)
  for line in 0..signal.lines_per_frame {
    invariant samples.size == line * samples_per_line
    invariant every at in 0..samples.size {
      samples[at] == @without_border().level_at(at / samples_per_line, at % samples_per_line)
    }

    y = line - signal.first_picture_line
    samples.extend(
      if line < signal.long_pulse_lines {
        long_pulse_line
      } else if @rows.get(y) is some(row) {
        if @palettes.is_empty() {
          fast_built_in_line(row)
        } else {
          plain_line_in_palette(row, @palettes[y].value)
        }
      } else {
        blank_line
      }
    )
  }

  if @border is some(index) { @add_border(edit samples, index) }
  samples
}

// As many levels as fill a vector.
type Levels = [built_in_tables.Level; 64]

// Returns a row's line in the built-in palette, with no border. Only that palette has tables that
// are small enough for a vector.
internal simd fn fast_built_in_line(row: Row) -> Line {
  claim same as plain_built_in_line
  claim every at in 0..samples_per_line { result[at] == row.level_at(Palette.built_in(), none, at) }

  simd512.enable()
  flip = u8(Int(row.is_flipped))
  var line = if row.has_burst { burst_lines[flip] } else { blank_line }
  for part in 0..width / 64 {
    start = 64 * part
    var first: Levels = [signal.black_level; 64], second: Levels = [signal.black_level; 64]
    for x in 0..64 {
      (first[x], second[x]) = built_in_tables.two_levels(row.pixels[start + x], u8(x % 2) != flip)
    }

    for x in 0..64 {
      at = signal.picture_start + 2 * (start + x)
      (line[at], line[at + 1]) = (first[x], second[x])
    }
  }

  line
}

fn plain_built_in_line(row: Row) -> Line { plain_line_in_palette(row, Palette.built_in()) }

// Returns a row's line in any palette, with no border.
fn plain_line_in_palette(row: Row, colors: Palette) -> Line {
  claim every at in 0..samples_per_line { result[at] == row.level_at(colors, none, at) }

  var line = blank_line
  if row.has_burst {
    for at in signal.burst_start..signal.burst_start + signal.burst_size {
      wave = signal.burst_amplitude * signal.cosine[(at + row.phase()) % 4]
      line[at] = u8(Int(signal.black_level) + wave)
    }
  }

  for x, index in row.pixels {
    at = signal.picture_start + 2 * x
    quarter = (at + row.phase()) % 4
    line[at] = colors.entries[index].level(quarter)
    line[at + 1] = colors.entries[index].level(quarter + 1)
  }

  line
}

fn line_with_pulse(size: Size) -> Line {
  require size <= samples_per_line

  var line = [signal.black_level; samples_per_line]
  line[..size].fill(signal.pulse_level)
  line
}

// This is a pass of its own, so that a frame with no border doesn't pay for it on each line.
fn Frame.add_border(self, edit samples: [u8], index: u8) {
  require samples.size == signal.samples_per_frame
  proved require @border == index, @has_border_above(samples, 0)
  claim @has_border_above(samples, height)

  for y, row in @rows {
    invariant @has_border_above(samples, y)

    start = (signal.first_picture_line + y) * samples_per_line
    fill_with_border(
      edit samples[start..start + samples_per_line],
      row,
      @palette_of(y).entries[index],
    )
  }
}

// Puts the border's color in the parts of a row's line that have no pulse, burst or picture.
fn fill_with_border(edit line: [u8], row: Row, color: Color) {
  require line.size == samples_per_line

  burst_end = signal.burst_start + signal.burst_size
  picture_end = signal.picture_start + signal.picture_size
  fill_with_color(edit line[signal.pulse_size..signal.burst_start], color, row.phase())
  fill_with_color(edit line[burst_end..signal.picture_start], color, row.phase())
  fill_with_color(edit line[picture_end..signal.border_end], color, row.phase())

  // A set would take a wave here for a burst, so a row that has none gets only the brightness.
  if not row.has_burst {
    line[signal.burst_start..burst_end].fill(signal.black_level + color.y)
  }
}

fn fill_with_color(edit samples: [u8], color: Color, phase: Phase) {
  for at in 0..samples.size { samples[at] = color.level((at + phase) % 4) }
}

spec fn Frame.without_border(self) -> Frame { Frame { ..self, border: none } }

// The samples are the frame's signal, but only the rows above y have their border so far.
spec fn Frame.has_border_above(self, samples: [u8], y: Int) -> Bool {
  every at in 0..samples.size {
    line = at / samples_per_line
    frame = if line < signal.first_picture_line + y { self } else { @without_border() }
    samples[at] == frame.level_at(line, at % samples_per_line)
  }
}
