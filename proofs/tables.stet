// Why a row's responses add up to what the filters find in its line, and fit in their lanes.

part of responses

// The color filter's weight for a console pixel that's this far away, times the wave.
fn weigh(height: i16, distance: i16) -> Int {
  match distance {
    0 => 2 * Int(height)
    -1 | 1 => -2 * Int(height)
    -2 | 2 => height
    else => 0
  }
}

// What a table should have in one lane.
fn response(phase: Phase, place: Place, index: u8, lane: Lane) -> Int {
  (source, pixel, plane) = (place + 2, lane % block_size, lane / block_size)
  height = i16(built_in.level_of_index(index, (2 * source + plane % 2 + phase) % 4))
    - i16(signal.black_level)
  ripple = weigh(height, i16(pixel - source))
  if plane < 2 {
    own = if pixel == source { 32 * Int(height) - planes.luma_offset } else { 0 }
    (own - 2 * ripple) * (1 << luma_shift)
  } else {
    (if (pixel % 2 == 0) == (phase == 0) { ripple } else { -ripple }) * (1 << color_shift)
  }
}

type Place = Int where 0 <= it < group_size
type Lane = Int where 0 <= it < lanes

fn is_table(table: Table, phase: Phase) -> Bool {
  every at in 0..table.size {
    table[at] == response(phase, at / place_size, u8(at % place_size / lanes), at % lanes)
  }
}

// The tables only have the built-in palette's responses.
spec fn built_in_line(row: Row) -> filters.ColorLine {
  model.line_of(row, Palette.built_in(), none)
}

spec fn are_offsets(offsets: Offsets, row: Row) -> Bool {
  every at in 0..planes.size { offsets[at] == lanes * (row.pixels.get(at - margin) else 0) }
}

// What the pixel at `source` adds to one lane of its group's block.
spec fn look_up(table: Table, offsets: Offsets, source: Int, lane: Int) -> Int {
  opaque

  require 0 <= source < planes.size, 0 <= lane < lanes

  table[(source + 2) % group_size * place_size + offsets[source] + lane]
}

// The sum of one lane, over the group that begins at `start`.
spec fn group_sum(table: Table, offsets: Offsets, start: Int, lane: Int) -> Int {
  require 0 <= start <= planes.size - group_size, 0 <= lane < lanes

  look_up(table, offsets, start, lane)
    + look_up(table, offsets, start + 1, lane)
    + look_up(table, offsets, start + 2, lane)
    + look_up(table, offsets, start + 3, lane)
}

// The sum for one plane at one pixel, from the two groups that reach it.
spec fn total(table: Table, offsets: Offsets, plane: Int, at: Int) -> Int {
  opaque

  require 0 <= plane < 4, margin - 1 <= at <= margin + console.width

  start = at - at % group_size
  lane = plane * block_size + at % group_size
  group_sum(table, offsets, start - 2, lane + 4) + group_sum(table, offsets, start + 2, lane)
}

spec fn sample_of(at: Int, half: Int) -> Int { filters.reach + 2 * (at - margin) + half }

// The sums that the model calls for.
spec fn luma_sum(row: Row, half: Int, at: Int) -> Int {
  (window, sample) = (built_in_line(row).window, sample_of(at, half))
  32 * model.height(window, sample) - planes.luma_offset - 2 * model.ripple(window, sample)
}

spec fn color_sum(row: Row, half: Int, at: Int) -> Int {
  ripple = model.ripple(built_in_line(row).window, sample_of(at, half))
  if planes.wave_at(row.phase(), at) == 1 { ripple } else { -ripple }
}

proof fn finds_response(table: Table, offsets: Offsets, row: Row, source: Int, lane: Int) {
  spec (pixel, plane) = (lane % block_size, lane / block_size)
  spec distance = pixel - ((source + 2) % group_size + 2)
  spec height = model.height(built_in_line(row).window, sample_of(source, plane % 2))

  require is_table(table, row.phase()), are_offsets(offsets, row)
  require 0 <= source < planes.size, 0 <= lane < lanes

  claim -10 <= height <= 138
  claim look_up(table, offsets, source, lane)
    == if plane < 2 {
      (
        (if distance == 0 { 32 * height - planes.luma_offset } else { 0 })
          - 2 * weigh(i16(height), i16(distance))
      ) * 8
    } else if planes.wave_at(row.phase(), pixel) == 1 {
      32 * weigh(i16(height), i16(distance))
    } else {
      -32 * weigh(i16(height), i16(distance))
    }

  spec index = row.pixels.get(source - margin) else 0
  prove height
    == built_in.level_of_index(index, (2 * source + plane % 2 + row.phase()) % 4)
      - signal.black_level
  prove look_up(table, offsets, source, lane)
    == response(row.phase(), (source + 2) % group_size, index, lane)
}

proof fn adds_up(table: Table, offsets: Offsets, row: Row, plane: Int, at: Int) {
  spec sum = total(table, offsets, plane, at)

  require is_table(table, row.phase()), are_offsets(offsets, row)
  require 0 <= plane < 4, margin - 1 <= at <= margin + console.width

  claim sum
    == if plane < 2 { 8 * luma_sum(row, plane, at) } else { 32 * color_sum(row, plane - 2, at) }
  claim -32_768 <= sum <= 32_767

  spec start = at - at % group_size
  spec lane = plane * block_size + at % group_size
  finds_response(table, offsets, row, start - 2, lane + 4)
  finds_response(table, offsets, row, start - 1, lane + 4)
  finds_response(table, offsets, row, start, lane + 4)
  finds_response(table, offsets, row, start + 1, lane + 4)
  finds_response(table, offsets, row, start + 2, lane)
  finds_response(table, offsets, row, start + 3, lane)
  finds_response(table, offsets, row, start + 4, lane)
  finds_response(table, offsets, row, start + 5, lane)
}

// No row can overflow a lane, and each lane's sum is what the filters would find.
pub proof fn sums_are_exact(row: Row, offsets: Offsets, plane: Int, at: Int) {
  spec sum = total(tables[Int(row.is_flipped)], offsets, plane, at)

  require are_offsets(offsets, row)
  require 0 <= plane < 4, margin - 1 <= at <= margin + console.width

  claim sum
    == if plane < 2 { 8 * luma_sum(row, plane, at) } else { 32 * color_sum(row, plane - 2, at) }
  claim -32_768 <= sum <= 32_767

  adds_up(tables[Int(row.is_flipped)], offsets, row, plane, at)
}
