// The table-driven path, which goes from palette indexes to pixels without making a signal.
//
// The filters are linear, so a row's light is the sum of each console pixel's response: the light
// that it would give alone, on black. The responses are worked out when the package is built, by
// running the filters themselves.
//
// The console's pixels are taken in pairs, and the screen's in blocks of four, whose red, green,
// blue and alpha fill one vector of 16 lanes. Pair n is pixels 2n - 1 and 2n, which makes its light
// fall exactly on the four blocks n - 2 to n + 1.

import ./console { Frame, Row }
import ./filters { Chroma, Filter, Light }
import ./palette
import ./picture
import ./signal { Phase }

const lanes = 16
const blocks_per_row = picture.width / 4

type Block = [i16; lanes]
type Response = [Block; 4]

// The response of each palette index, as the first and as the second pixel of a pair.
type Table = [[Response; 256]; 2]

// These are indexed by whether the row is flipped.
const gray_tables = [gray_table(0), gray_table(2)]
const notch_tables = [notch_table(0), notch_table(2)]
const comb_tables = [comb_table(0), comb_table(2)]

// What a comb adds from the row above, by whether this row is flipped and then whether that one is.
const above_tables = [
  [above_table(0, 0), above_table(0, 2)],
  [above_table(2, 0), above_table(2, 2)],
]

// A lane can hold 1,024 steps, so its zero is moved to mid-gray to leave room on both sides. Part
// of a sum may wrap, but the whole never does. The tests check that, for the worst row there can
// be.
const mid_gray: i16 = 128
const step: i16 = 1 << filters.fraction_bits
const bias: Block = starting_block()

// A row's indexes with black on both sides, so that its first and last pairs are like the others.
type Pairs = [u8; 2 * (blocks_per_row + 2)]

pub fn draw_row(frame: Frame, y: Size, filter: Filter, edit rgba: [u8]) {
  require y < console.height, rgba.size == picture.row_size

  row = frame.rows[y]
  flip = Int(row.is_flipped)
  if not row.has_burst {
    draw_from_one(gray_tables[flip], row, edit rgba)
  } else if filter is :comb and frame.rows.get(y - 1) is some(above) and above.has_burst {
    above_table = above_tables[flip][Int(above.is_flipped)]
    draw_from_two(comb_tables[flip], row, above_table, above, edit rgba)
  } else {
    draw_from_one(notch_tables[flip], row, edit rgba)
  }
}

simd fn draw_from_one(table: Table, row: Row, edit rgba: [u8]) {
  require rgba.size == picture.row_size

  pairs = pairs_of(row)
  draw_pairs(edit rgba, (pair, edit sums) => add_pair(table, pairs, pair, edit sums))
}

simd fn draw_from_two(table: Table, row: Row, above_table: Table, above: Row, edit rgba: [u8]) {
  require rgba.size == picture.row_size

  pairs = pairs_of(row)
  above_pairs = pairs_of(above)
  draw_pairs(edit rgba, (pair, edit sums) => {
    add_pair(table, pairs, pair, edit sums)
    add_pair(above_table, above_pairs, pair, edit sums)
  })
}

type PairNumber = Int where 0 <= it < blocks_per_row + 2

// Slides four running sums along the row. Each pair finishes the oldest of them.
inline fn draw_pairs(edit rgba: [u8], add: fn(PairNumber, edit Response)) {
  require rgba.size == picture.row_size

  var sums = [bias; 4]
  for pair in 0..2 {
    add(pair, edit sums)
    sums = [sums[1], sums[2], sums[3], bias]
  }

  for block in 0..blocks_per_row {
    add(block + 2, edit sums)
    var bytes = [u8(0); lanes]
    for lane in 0..lanes {
      bytes[lane] = u8(((sums[0][lane] >> filters.fraction_bits) + mid_gray).clamp(0, 255))
    }

    rgba[block * lanes..(block + 1) * lanes].copy_from(bytes)
    sums = [sums[1], sums[2], sums[3], bias]
  }
}

inline fn add_pair(table: Table, pairs: Pairs, pair: PairNumber, edit sums: Response) {
  first = pairs[2 * pair]
  second = pairs[2 * pair + 1]
  for block in 0..4 {
    for lane in 0..lanes {
      sums[block][lane] =
        sums[block][lane] +% table[0][first][block][lane] +% table[1][second][block][lane]
    }
  }
}

inline fn pairs_of(row: Row) -> Pairs {
  var pairs: Pairs = [0; 2 * (blocks_per_row + 2)]
  pairs[1..1 + console.width].copy_from(row.pixels)
  pairs
}

// Adds half a step so that a shift will round, and makes the alpha lanes opaque.
fn starting_block() -> Block {
  var block = [step / 2 - mid_gray * step; lanes]
  for lane in 3..lanes by 4 { block[lane] = (i16(picture.opaque) - mid_gray) * step }
  block
}

fn gray_table(phase: Phase) -> Table { tabulate(phase, window => filters.gray(window)) }

fn notch_table(phase: Phase) -> Table {
  tabulate(phase, window => filters.notch(window, phase, filters.demodulate(window, phase)))
}

fn comb_table(phase: Phase) -> Table {
  tabulate(
    phase,
    window => filters.comb(window, phase, filters.demodulate(window, phase), Chroma {}),
  )
}

fn above_table(phase: Phase, above_phase: Phase) -> Table {
  black = [signal.black_level; filters.window_size]
  tabulate(above_phase, window => {
    filters.comb(black, phase, Chroma {}, filters.demodulate(window, above_phase))
  })
}

// Where the samples of pair 2 start. Its light falls on the screen's first four blocks.
const measured_pair = signal.picture_start + 6

// Measures what a filter makes of each of a pair's four samples, and scales that by each color.
fn tabulate(phase: Phase, filter: fn(filters.Window) -> Light) -> Table {
  var table = [[[[i16(0); lanes]; 4]; 256]; 2]
  for sample in 0..4 {
    var window = [signal.black_level; filters.window_size]
    window[measured_pair + sample - filters.window_start] += 1
    light = filter(window)

    for index in 0..256 {
      level = palette.level(u8(index), (measured_pair + sample + phase) % 4)
      add_light(light, i16(level) - i16(signal.black_level), edit table[sample / 2][index])
    }
  }

  table
}

fn add_light(light: Light, scale: i16, edit response: Response) {
  for x in 0..16 {
    for channel, value in [light.red[x], light.green[x], light.blue[x]] {
      edit lane = response[x / 4][x % 4 * 4 + channel]
      lane = i16.of(lane + Int(scale) * value) else panic("one pixel's light fits in a lane")
    }
  }
}
