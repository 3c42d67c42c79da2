// Why the vector code adds up the right responses for each pixel, even where it skips a strip.

part of responses

spec fn is_group(block: Block, table: Table, offsets: Offsets, start: Int) -> Bool {
  0 <= start <= planes.size - group_size and every lane in 0..lanes {
    block[lane] == i16.wrap(group_sum(table, offsets, start, lane))
  }
}

// These are the totals for the eight pixels from `start`, a plane at a time.
spec fn is_block(block: Block, table: Table, offsets: Offsets, start: Int) -> Bool {
  margin <= start <= margin + console.width - block_size and every lane in 0..lanes {
    block[lane] == lane_total(table, offsets, lane / block_size, start + lane % block_size)
  }
}

spec fn is_strip(sums: [[i16; lanes]; 4], table: Table, offsets: Offsets, strip: Int) -> Bool {
  0 <= strip < planes.strips_per_row and every plane in 0..4 {
    every x in 0..lanes {
      sums[plane][x] == lane_total(table, offsets, plane, margin + strip * lanes + x)
    }
  }
}

spec fn lane_total(table: Table, offsets: Offsets, plane: Int, at: Int) -> i16 {
  opaque

  require 0 <= plane < 4, margin - 1 <= at <= margin + console.width

  i16.wrap(total(table, offsets, plane, at))
}

// Each of these strips has the same pixels in reach as the one before it.
spec fn repeats_at(row: Row, repeats: Strips) -> Bool {
  every strip in 0..planes.strips_per_row {
    if repeats.has(strip) {
      2 <= strip < planes.strips_per_row - 1
        and every x in strip * lanes - reach..(strip + 1) * lanes + reach {
          row.pixels[x] == row.pixels[x - lanes]
        }
    }
  }
}

spec fn offsets_repeat_at(offsets: Offsets, repeats: Strips) -> Bool {
  every strip in 0..planes.strips_per_row {
    if repeats.has(strip) { offsets_repeat(offsets, strip) }
  }
}

spec fn offsets_repeat(offsets: Offsets, strip: StripNumber) -> Bool {
  strip > 0 and every at in margin + strip * lanes - 2..margin + (strip + 1) * lanes + 2 {
    offsets[at] == offsets[at - lanes]
  }
}

proof fn sums_repeat(
  table: Table,
  offsets: Offsets,
  strip: StripNumber,
  sums: [[i16; lanes]; 4],
  left: Block,
) {
  spec start = margin + strip * lanes

  require offsets_repeat(offsets, strip)
  require is_strip(sums, table, offsets, strip - 1), is_group(left, table, offsets, start - 2)

  claim is_strip(sums, table, offsets, strip), is_group(left, table, offsets, start + lanes - 2)

  prove every at in start - 2..start + lanes + 2 {
    every lane in 0..lanes {
      look_up(table, offsets, at, lane) == look_up(table, offsets, at - lanes, lane)
    }
  }
}

// What `separate` starts from.
spec data Work { table: Table, offsets: Offsets, phase: Phase, is_comb: Bool, above: RowColors }

// The first or the second samples are done, in this part of the planes.
spec fn Work.is_mixed(
  self,
  colors: RowColors,
  parts: Planes,
  half: Int,
  start: Int,
  end: Int,
) -> Bool {
  require 0 <= half < 2, margin - 1 <= start, end <= margin + console.width + 1

  every at in start..end {
    (luma, color) = if half == 0 {
      (parts.first_luma[at], parts.u[at])
    } else {
      (parts.second_luma[at], parts.v[at])
    }

    own = lane_total(@table, @offsets, 2 + half, at) >> color_shift
    partner = if @is_comb { @above[half][at] } else { own }
    wave = if planes.wave_at(@phase, at) == 1 { partner } else { -partner }
    colors[half][at] == own
      and color == own + partner
      and luma == (lane_total(@table, @offsets, half, at) >> luma_shift) - 2 * wave
  }
}

// From here on, the colors are still those of the row above.
spec fn Work.is_waiting(self, colors: RowColors, start: Int) -> Bool {
  require start >= 0

  every at in start..planes.size {
    colors[0][at] == @above[0][at] and colors[1][at] == @above[1][at]
  }
}

// The groups that are wholly in a margin add nothing to the pixel past each end of the row.
spec fn has_black_margins(table: Table, offsets: Offsets) -> Bool {
  every plane in 0..4 {
    group_sum(table, offsets, margin - 6, plane * block_size + 7) == 0
      and group_sum(table, offsets, margin + console.width + 2, plane * block_size) == 0
  }
}
