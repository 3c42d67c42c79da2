// The table-driven path, which goes from built-in indexes to pixels without making a signal.
//
// The filters are linear, so a row's brightness and color are the sum of each console pixel's
// response: what it would give alone, on black. The responses are worked out when the package is
// built, by running the plain color filter itself.
//
// A response reaches two pixels to each side. So the responses of a group of four pixels fall on a
// block of eight, whose four planes fill one vector. A pixel costs one lookup and one addition,
// under either filter, since a comb uses the sums that it already has for the row above.

part proofs/rows, proofs/sums, proofs/tables

import masks
import cpu/simd512
import ./built_in
import ./console { Frame, Row }
import ./filters { Filter }
import ./model { Drawing }
import ./palette { Palette }
import ./picture
import ./planes { ColorPart, Luma, Planes, Sign, StripNumber, Strips, lanes, margin }
import ./signal { Phase }

const group_size = 4
const block_size = 8

// Eight pixels of each plane in turn: the first luma, the second luma, u and v. The lumas have had
// half of their color wave taken out, and the row's partner gives the other half.
type Block = [i16; lanes]

// A block for each palette index, at each place in a group.
type Table = [i16; group_size * place_size]
const place_size = 256 * lanes

// These are indexed by whether the row is flipped. The build checks every entry.
type Tables = [Table; 2] where is_table(it[0], 0) and is_table(it[1], 2)
const tables: Tables = [tabulate(0), tabulate(2)]

// A response is kept in the top bits of its lane. The additions wrap, which needs no guard, and
// `sums_are_exact` shows that the whole sum always fits.
const luma_shift = 3
const color_shift = 5

// The color of one row, which is half of what's shown.
type HalfColor = i16 where -1024 <= it < 1024

// Where an index's response is, among those for a place.
type Offset = u16 where it <= place_size - lanes

// These are laid out like planes, with black in the margins.
type Offsets = [Offset; planes.size]
type RowColors = [[HalfColor; planes.size]; 2]

// The tables have only the built-in palette, with black on both sides of a row. Making them for
// another palette would take far longer than filtering its rows does.
pub fn can_draw(frame: Frame) -> Bool {
  // `watch` claims its speed in terms of this, so refusing more frames has to break a proof.
  claim if frame.palettes.is_empty() and frame.border is none { result }

  frame.palettes.is_empty() and frame.border is none
}

// Draws the whole picture.
pub simd fn draw(frame: Frame, filter: Filter, edit rgba: [u8]) {
  require rgba.size == picture.row_size * picture.height
  proved require can_draw(frame)
  claim model.has_rows(rgba, frame, filter, picture.height)

  simd512.enable()
  var offsets: Offsets = [0; planes.size], colors: RowColors = [[0; planes.size]; 2]
  var parts = Planes {}, has_color_above = false, repeats_above = Strips {}
  for y, row in frame.rows {
    invariant model.has_rows(rgba, frame, filter, y)
    invariant has_color_above == (y > 0 and frame.rows[y - 1].has_burst)
    invariant if y > 0 {
      are_colors(colors, frame.rows[y - 1]) and repeats_at(frame.rows[y - 1], repeats_above)
    }

    for strip in 0..planes.strips_per_row {
      for x in 0..lanes {
        offsets[margin + strip * lanes + x] = u16(row.pixels[strip * lanes + x]) * lanes
      }
    }

    prove are_offsets(offsets, row)
    proof margins_are_black(row, offsets)
    table = tables[Int(row.is_flipped)]
    spec work = Work { table, offsets, phase: row.phase(), is_comb: true, above: colors }
    repeats = find_repeats(row)
    edit line = rgba[y * picture.row_size..(y + 1) * picture.row_size]
    if filter is :comb and row.has_burst and has_color_above {
      separate(table, offsets, repeats, row.phase(), true, edit colors, edit parts)
      proof row_is_ready(work, row, frame.rows[y - 1], colors, parts, repeats, repeats_above)
      parts.draw(true, Strips { bits: repeats.bits & repeats_above.bits }, edit line)
    } else {
      separate(table, offsets, repeats, row.phase(), false, edit colors, edit parts)
      proof row_is_ready(Work { ..work, is_comb: false }, row, row, colors, parts, repeats, repeats)
      parts.draw(row.has_burst, repeats, edit line)
    }

    prove model.drawing_of(frame, filter, y)
      .is_in(rgba[y * picture.row_size..(y + 1) * picture.row_size])
    (has_color_above, repeats_above) = (row.has_burst, repeats)
  }
}

// How many console pixels to each side of a strip affect its picture.
const reach = filters.reach / 2

// Returns the strips that have the same pixels in reach as the one before, as in a flat area, a
// dither or a run of one tile. Those that would be compared with a margin are left out.
inline fn find_repeats(row: Row) -> Strips {
  claim repeats_at(row, result)

  var repeats = Strips {}
  for strip in 2..planes.strips_per_row - 1 {
    start = strip * lanes - reach
    changes = masks.bitmask_x64(x => row.pixels[start + x] != row.pixels[start + x - lanes])
    if changes.trailing_zeros() >= lanes + 2 * reach { repeats.bits |= 1 << strip }
  }

  repeats
}

// Adds up a row's responses. `colors` has those of the row above, and is left with this row's.
inline fn separate(
  table: Table,
  offsets: Offsets,
  repeats: Strips,
  phase: Phase,
  is_comb: Bool,
  edit colors: RowColors,
  edit parts: Planes,
) {
  spec work = Work { table, offsets, phase, is_comb, above: old colors }
  proved require offsets_repeat_at(offsets, repeats), has_black_margins(table, offsets)
  claim work.is_mixed(colors, parts, 0, margin, margin + console.width + 1)
  claim work.is_mixed(colors, parts, 1, margin - 1, margin + console.width)

  wave = planes.wave(phase)

  // Only one group reaches the pixel that's just past each end of the row. That's pixel 3 of the
  // first group's block, and pixel 4 of the last's.
  var left = add_group(table, offsets, margin - 2)
  (parts.second_luma[margin - 1], parts.v[margin - 1]) = mix(
    left[block_size + 3],
    left[3 * block_size + 3],
    wave[1],
    is_comb,
    edit colors[1][margin - 1],
  )

  // A strip that repeats has the sums of the one before it, and ends with the same group.
  var sums = four_rows()
  for strip in 0..planes.strips_per_row {
    invariant is_group(left, table, offsets, margin + strip * lanes - 2)
    invariant work.is_mixed(colors, parts, 0, margin, margin + strip * lanes)
      and work.is_mixed(colors, parts, 1, margin - 1, margin + strip * lanes)
    invariant work.is_waiting(colors, margin + strip * lanes)

    proof if repeats.has(strip) { sums_repeat(table, offsets, strip, sums, left) }
    if not repeats.has(strip) { sums = add_strip(table, offsets, strip, edit left) }
    for x in 0..lanes {
      invariant work.is_mixed(colors, parts, 0, margin, margin + strip * lanes + x)
      invariant work.is_mixed(colors, parts, 1, margin - 1, margin + strip * lanes + x)
      invariant work.is_waiting(colors, margin + strip * lanes + x)

      at = margin + strip * lanes + x
      (parts.first_luma[at], parts.u[at]) =
        mix(sums[0][x], sums[2][x], wave[x], is_comb, edit colors[0][at])
      (parts.second_luma[at], parts.v[at]) =
        mix(sums[1][x], sums[3][x], wave[x], is_comb, edit colors[1][at])
    }
  }

  end = margin + console.width
  (parts.first_luma[end], parts.u[end]) =
    mix(left[4], left[2 * block_size + 4], wave[0], is_comb, edit colors[0][end])
}

// Adds the partner's half of the color, and takes that half's wave out of the luma.
inline fn mix(
  luma_sum: i16,
  color_sum: i16,
  wave: Sign,
  is_comb: Bool,
  edit above: HalfColor,
) -> (Luma, ColorPart) {
  own = color_sum >> color_shift
  partner = if is_comb { above } else { own }
  above = own
  ((luma_sum >> luma_shift) - 2 * wave * partner, own + partner)
}

// Returns the sums for each plane of a strip. `left` is the group that straddles the strip's start,
// and is left as the one that straddles its end.
inline fn add_strip(
  table: Table,
  offsets: Offsets,
  strip: StripNumber,
  edit left: Block,
) -> [[i16; lanes]; 4] {
  proved require is_group(left, table, offsets, margin + strip * lanes - 2)
  claim is_group(left, table, offsets, margin + (strip + 1) * lanes - 2)
  claim is_strip(result, table, offsets, strip)

  var blocks = four_rows()
  for block in 0..4 {
    start = margin + strip * lanes + block * block_size
    middle = add_group(table, offsets, start + 2)
    right = add_group(table, offsets, start + 6)
    for lane in 0..lanes {
      sides = if lane % block_size < 4 { left[lane + 4] } else { right[lane - 4] }
      blocks[block][lane] = middle[lane] +% sides
    }

    prove is_block(blocks[block], table, offsets, start)
    left = right
  }

  deal(deal(blocks))
}

// Returns the block that's centered on the four pixels from `start`.
inline fn add_group(table: Table, offsets: Offsets, start: Size) -> Block {
  require start + group_size <= planes.size
  proved require start % group_size == 2
  claim is_group(result, table, offsets, start)

  // In JavaScript, a pass for each response would take twice as long.
  (a, b) = (Int(offsets[start]), place_size + offsets[start + 1])
  (c, d) = (2 * place_size + offsets[start + 2], 3 * place_size + offsets[start + 3])
  var sums: Block = [0; lanes]
  for lane in 0..lanes {
    sums[lane] = table[a + lane] +% table[b + lane] +% table[c + lane] +% table[d + lane]
  }

  sums
}

// Of the 16 runs of eight lanes, puts the even ones first and the odd ones after them. Doing that
// twice turns four blocks into four planes.
inline fn deal(rows: [[i16; lanes]; 4]) -> [[i16; lanes]; 4] {
  claim every row in 0..4 {
    every lane in 0..lanes {
      result[row][lane] == rows[row % 2 * 2 + lane / 16][lane / 8 % 2 * 16 + row / 2 * 8 + lane % 8]
    }
  }

  var dealt = four_rows()
  for row in 0..4 {
    for lane in 0..lanes {
      from = lane / 8 % 2 * 16 + row / 2 * 8 + lane % 8
      dealt[row][lane] = if lane < 16 {
        rows[row % 2 * 2][from]
      } else {
        rows[row % 2 * 2 + 1][from]
      }
    }
  }

  dealt
}

// JavaScript makes these much faster than it copies one row.
inline fn four_rows() -> [[i16; lanes]; 4] { [[0; lanes], [0; lanes], [0; lanes], [0; lanes]] }

// Measures what the filter makes of each of a group's samples, and scales that by each color.
fn tabulate(phase: Phase) -> Table {
  var table: Table = [0; group_size * place_size]
  for place in 0..group_size {
    for half in 0..2 {
      // The block that's measured is the screen's first.
      x = 2 * (place + 2) + half
      var window = [signal.black_level; filters.window_size]
      window[filters.reach + x] += 1
      chroma = filters.demodulate(window, phase)
      colors = if half == 0 { chroma.u } else { chroma.v }

      for index in 0..256 {
        height = Int(built_in.level_of_index(u8(index), (signal.picture_start + x + phase) % 4))
          - signal.black_level
        for pixel in 0..block_size {
          color = height * colors[2 * pixel + half + 1] / 2
          own = if pixel == place + 2 {
            32 * (height + signal.black_level - planes.mid_gray) + planes.rounding
          } else {
            0
          }

          luma = own - 2 * color * signal.cosine[(signal.picture_start + 2 * pixel + phase) % 4]
          at = place * place_size + index * lanes + half * block_size + pixel
          table[at] = to_lane(luma * (1 << luma_shift))
          table[at + 2 * block_size] = to_lane(color * (1 << color_shift))
        }
      }
    }
  }

  table
}

fn to_lane(scaled: Int) -> i16 {
  i16.of(scaled) else panic("one pixel's response fits in a lane")
}
