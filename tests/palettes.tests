// Giving a frame's rows their palettes, and when those show.

import oldtv { Filter, Frame, Palette, RowsOutsideFrame, Television }
import ./helpers {
  filled, frame_of, is_gray_row, picture_on_both_paths, pure_blue, pure_red, random_frame,
  random_frame_with_palettes, rgb,
}

test "blue's samples, worked by hand" {
  samples = filled(1, Palette.from_colors([pure_red, pure_blue])).encode()
  for line in 19..259 {
    expect samples[line * 912 + 200..][..4] == [152, 83, 42, 111]
  }
}

test "a copied entry has exactly its original's signal" {
  var palette = Palette.built_in()
  palette.copy_entry(0, palette, 26)
  expect filled(0, palette).encode() == frame_of((_, _) => 26).encode()
  expect picture_on_both_paths(filled(0, palette)).pixel(320, 120) == rgb(170, 130, 255)
  expect picture_on_both_paths(Frame.new()) == Television.new().picture
}

test "a changed palette shows only once it's given, and then in the very next picture" {
  var palette = Palette.from_colors([pure_red])
  before = filled(0, palette)
  palette.set(0, pure_blue)
  var after = before
  after.set_palette(palette)

  var set = Television.new()
  is_watching = each(true, false)
  for (frame, color) in [
    (before, rgb(255, 0, 2)),
    (after, rgb(0, 0, 254)),
    (frame_of((_, _) => 88), rgb(236, 80, 120)),
  ] {
    if is_watching { set.watch(frame) } else { set.receive(frame.encode()) }
    expect set.picture.pixel(320, 120) == color and set.is_locked()
  }

  expect set.frames_scanned == 3
}

test "only the rows in the range get the palette, and nothing else changes" {
  (first, last) = each((0, 0), (0, 239), (239, 239), (30, 31), (31, 30), (200, 100))
  (before, palette) = (random_frame_with_palettes(1), Palette.from_colors([pure_red]))
  var frame = copy before
  frame.set_rows_palette(first, last, palette)
  expect frame.rows == before.rows
  for y in 0..240 {
    expect frame.palette_of(y) == if first <= y <= last { palette } else { before.palette_of(y) }
  }
}

test "a range that leaves the frame is refused, and changes nothing" {
  (first, last) = each((230, 240), (-1, 5), (240, 239), (0, -1), (0, Int.max_value()))
  var frame = random_frame(1)
  expect frame.set_rows_palette(first, last, Palette.from_colors([
    pure_red,
  ])) fails RowsOutsideFrame { .. }

  expect frame == random_frame(1) and frame.encode() == random_frame(1).encode()
}

test "rows have the built-in palette until they're given another" {
  var frame = random_frame(1)
  for y in 0..240 { expect frame.palette_of(y) == Palette.built_in() }
  frame.set_rows_palette(100, 239, Palette.from_colors([pure_red]))
  for y in 0..100 { expect frame.palette_of(y) == Palette.built_in() }

  frame.set_rows_palette(100, 239, Palette.built_in())
  expect frame.encode() == random_frame(1).encode()
}

test "rows can be scrolled under their palettes" {
  var frame = frame_of((_, y) => u8(y % 2))
  frame.set_rows_palette(120, 239, Palette.from_colors([pure_red, pure_blue]))
  before = frame
  frame.rows[..239].copy_from(before.rows[1..])
  expect picture_on_both_paths(frame).pixel(320, 119) == rgb(0, 0, 0)
  expect picture_on_both_paths(frame).pixel(320, 120) == rgb(0, 0, 254)
}

test "a palette on any one row is shown" {
  y = each(0, 100, 239)
  var frame = Frame.new()
  frame.set_rows_palette(y, y, Palette.from_colors([pure_red]))
  expect picture_on_both_paths(frame).pixel(320, y) == rgb(255, 0, 2)
}

test "whatever the palettes, only the pulses are low, and only a row with no burst is gray" (
  seed: u64,
  filter: Filter,
) {
  frame = random_frame_with_palettes(seed)
  picture = picture_on_both_paths(frame, filter)
  for y, row in frame.rows { expect is_gray_row(picture, y) == not row.has_burst }
  expect frame.encode().count(level => level < 40) == 3 * 848 + 259 * 64
}
