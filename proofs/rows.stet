// Why the planes that come from the tables paint the model's pixels, and may copy a strip.

part of responses

proof fn margins_are_black(row: Row, offsets: Offsets) {
  spec table = tables[Int(row.is_flipped)]

  require are_offsets(offsets, row)

  claim has_black_margins(table, offsets)
}

// These are a row's own colors, wherever a comb will need them.
spec fn are_colors(colors: RowColors, row: Row) -> Bool {
  every half in 0..2 {
    every at in margin - half..margin + console.width + 1 - half {
      colors[half][at] == color_sum(row, half, at)
    }
  }
}

// Once a row is separated, painting it gives the model's pixels, even where a strip is copied.
proof fn row_is_ready(
  work: Work,
  row: Row,
  partner: Row,
  colors: RowColors,
  parts: Planes,
  repeats: Strips,
  partner_repeats: Strips,
) {
  spec offsets = work.offsets
  spec copies = Strips { bits: repeats.bits & partner_repeats.bits }
  spec drawing = Drawing {
    line: built_in_line(row),
    partner: built_in_line(partner),
    has_color: row.has_burst,
  }

  require are_offsets(offsets, row)
  require work.table == tables[Int(row.is_flipped)], work.phase == row.phase()
  require if work.is_comb { are_colors(work.above, partner) } else { partner == row }
  require work.is_mixed(colors, parts, 0, margin, margin + console.width + 1)
  require work.is_mixed(colors, parts, 1, margin - 1, margin + console.width)
  require repeats_at(row, repeats), repeats_at(partner, partner_repeats)

  claim are_colors(colors, row)
  claim parts.repeat_at(row.has_burst, copies)
  claim every x in 0..picture.width {
    every channel in 0..4 {
      parts.byte(row.has_burst, x, channel) == drawing.byte(x, channel)
    }
  }

  prove every half in 0..2 {
    every at in margin - 1..margin + console.width + 1 {
      lane_total(work.table, offsets, half, at) >> luma_shift == luma_sum(row, half, at)
        and lane_total(work.table, offsets, 2 + half, at) >> color_shift == color_sum(row, half, at)
    }
  } by {
    shifted_sums(row, offsets, half, at)
  }

  prove every x in 0..console.width + 1 { parts.has_first(drawing, x) } by {
    mixes(row, partner, x, 0)
  }

  prove every x in 0..console.width + 1 { parts.has_second(drawing, x - 1) } by {
    mixes(row, partner, x - 1, 1)
  }

  planes.paints_the_model(parts, drawing)
  prove every x in 2 * lanes..picture.width {
    if copies.has(x / (2 * lanes)) { drawing.repeats(x, 2 * lanes) }
  } by {
    line_repeats(row, repeats, x)              // A strip is copied only if it repeats in this row,
    line_repeats(partner, partner_repeats, x)  // and under a comb, in the row above too.
    model.same_samples_same_pixel(drawing, x, 2 * lanes)
  }
}

proof fn shifted_sums(row: Row, offsets: Offsets, half: Int, at: Int) {
  spec table = tables[Int(row.is_flipped)]

  require are_offsets(offsets, row), 0 <= half < 2, margin - 1 <= at <= margin + console.width

  claim lane_total(table, offsets, half, at) >> luma_shift == luma_sum(row, half, at)
  claim lane_total(table, offsets, 2 + half, at) >> color_shift == color_sum(row, half, at)

  sums_are_exact(row, offsets, half, at)
  sums_are_exact(row, offsets, 2 + half, at)
}

// Mixing a row's sums with its partner's color gives the model's brightness and color.
proof fn mixes(row: Row, partner: Row, x: Int, half: Int) {
  spec drawing = Drawing {
    line: built_in_line(row),
    partner: built_in_line(partner),
    has_color: row.has_burst,
  }

  spec (at, sample) = (margin + x, filters.reach + 2 * x + half)
  spec other = color_sum(partner, half, at)

  require x >= -1, 0 <= half < 2

  claim drawing.luma(sample)
    == luma_sum(row, half, at)
      + planes.luma_offset
      - 2 * if planes.wave_at(row.phase(), at) == 1 { other } else { -other }
  claim (if half == 0 { drawing.u(sample) } else { drawing.v(sample) })
    == 2 * (color_sum(row, half, at) + other)

  model.parts_at(drawing, x, half)
}

proof fn line_repeats(row: Row, repeats: Strips, x: Int) {
  require repeats_at(row, repeats), 0 <= x < picture.width
  claim if repeats.has(x / (2 * lanes)) {
    model.samples_repeat(built_in_line(row).window, x, 2 * lanes)
  }
}
