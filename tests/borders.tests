// How a border is sent, and what it changes in the picture.

import oldtv { Filter, Frame, Palette, Television }
import ./helpers {
  frame_of, is_gray_row, line_of, picture_from_signal, picture_on_both_paths, pure_red,
  random_frame, random_frame_with_palettes, rgb, sky, white,
}

const shown_sky = rgb(42, 174, 254)

test "the sky has fringes, until it has a border of its own color" {
  fringed = picture_on_both_paths(sky(none))
  expect fringed.pixel(0, 120) == rgb(65, 83, 199) and fringed.pixel(639, 120) == rgb(17, 148, 123)

  var frame = sky(0)
  is_flipped = each(false, true)
  for edit row in frame.rows { row.is_flipped = is_flipped }
  expect picture_on_both_paths(frame, each(Filter.all)).rgba
    == [u8(42), 174, 254, 255].repeat(640 * 240)
}

test "a red border's samples, worked by hand" {
  var frame = sky(1)
  frame.rows[1].is_flipped = true
  (samples, plain) = (frame.encode(), sky(none).encode())
  line = line_of(samples, 19)
  expect line[60..64] == [0, 0, 0, 0] and line[76..80] == [112, 80, 48, 80]
  expect line[200..204] == [179, 111, 123, 191]
  for at in [64, 140, 840, 904] {
    expect line[at..at + 4] == [101, 190, 141, 52]
    expect line_of(samples, 20)[at..at + 4] == [141, 52, 101, 190]
  }

  expect samples[..19 * 912] == plain[..19 * 912] and samples[259 * 912..] == plain[259 * 912..]
}

test "a red border tints the sky's sides, and a black one is the same as none" {
  picture = picture_on_both_paths(sky(1), each(Filter.all))
  expect picture.pixel(0, 120) == rgb(146, 59, 155)
  expect picture.pixel(639, 120) == rgb(139, 150, 147)
  for x in 5..=634 { expect picture.pixel(x, 120) == shown_sky }
  expect sky(2).encode() == sky(none).encode()
}

test "a water line carries on into the border" {
  var frame = Frame.new()
  frame.border = 0
  frame.set_rows_palette(0, 119, Palette.from_colors([pure_red]))
  frame.set_rows_palette(120, 239, Palette.from_colors([rgb(0, 0, 255)]))
  expect frame.border == 0

  (notch, comb) = (picture_on_both_paths(frame), picture_on_both_paths(frame, :comb))
  expect notch.pixel(0, 119) == rgb(255, 0, 2) and notch.pixel(0, 120) == rgb(0, 0, 254)
  expect comb.pixel(0, 120) == rgb(140, 13, 142) and comb.pixel(0, 121) == rgb(0, 0, 254)
}

test "a comb mixes a border's color into flipped rows, but not into a gray one or out of it" {
  var frame = Frame { ..frame_of((_, _) => white), border: 24 }, set = Television.new(:comb)
  frame.alternate_wave(0)
  frame.rows[100].has_burst = false
  set.watch(frame)
  expect [99, 100, 101, 102].map(y => set.picture.pixel(0, y))
    == [rgb(241, 226, 255), rgb(204, 204, 204), rgb(215, 237, 255), rgb(211, 196, 255)]

  frame.border = none
  set.watch(frame)
  expect set.picture.pixel(0, 102) == rgb(192, 192, 192)
}

test "a border comes and goes in the very next picture, and the set stays locked" {
  var frame = frame_of((_, _) => 88), set = Television.new()
  expect frame.border is none

  is_watching = each(true, false)
  borders: List<u8?> = [none, 88, none]
  for border in borders {
    frame.border = border
    if is_watching { set.watch(frame) } else { set.receive(frame.encode()) }
    expect set.is_locked()
    expect set.picture.pixel(0, 120)
      == if border is none { rgb(178, 58, 131) } else { rgb(236, 80, 120) }
  }

  expect set.frames_scanned == 3
}

test "a frame has no border until it's set, and then keeps it" {
  var frame = match each(0..3) {
    0 => Frame.new()
    1 => Frame.from_indexes(List.filled(320 * 240, u8(7)))
    else => Frame.from_rgba(List.filled(4 * 320 * 240, u8(7)))
  }

  expect frame.border is none
  frame.border = 9
  frame.set_rows_palette(5, 6, Palette.from_colors([pure_red]))
  frame.set_palette(Palette.built_in())
  frame.alternate_wave()
  expect frame.border == 9
}

// Where a burst is missing, the border is the middle of its wave.
test "the border is sent as a pixel of its index is, and the rest as it was" (
  seed: u64,
  index: u8,
) {
  plain = if each(true, false) { random_frame(seed) } else { random_frame_with_palettes(seed) }
  samples = Frame { ..plain, border: index }.encode()

  var flat = copy plain, expected = plain.encode()
  for edit row in flat.rows { row.pixels.fill(index) }
  flat_samples = flat.encode()
  for y, row in plain.rows {
    start = (19 + y) * 912
    for (from, to) in [(64, 76), (140, 200), (840, 908)] {
      for at in from..to { expected[start + at] = flat_samples[start + 200 + at % 4] }
    }

    if not row.has_burst {
      mean = (Int(flat_samples[start + 200]) + flat_samples[start + 202]) / 2
      expected[start + 76..start + 140].fill(u8(mean))
    }
  }

  expect samples == expected
}

test "a border changes only six pixels at each side, and leaves gray rows gray" (
  seed: u64,
  border: u8,
  filter: Filter,
) {
  frame = random_frame_with_palettes(seed)
  (plain, bordered) =
    (picture_on_both_paths(frame, filter), picture_on_both_paths(Frame { ..frame, border }, filter))
  for y, row in frame.rows {
    (from, to) = (4 * (640 * y + 6), 4 * (640 * y + 634))
    expect bordered.rgba[from..to] == plain.rgba[from..to]
    expect row.has_burst or is_gray_row(bordered, y)
  }
}

test "a row's line is black for its last four samples, whatever the row is like" {
  var frame = sky(1)
  frame.rows[5].is_flipped = true
  frame.rows[6].has_burst = false
  samples = frame.encode()
  for y in 0..240 {
    line = line_of(samples, 19 + y)
    expect line[904..908] == if y == 5 { [141, 52, 101, 190] } else { [101, 190, 141, 52] }
    expect line[908..] == [80, 80, 80, 80]
  }

  expect picture_from_signal(samples).pixel(639, 120) == rgb(139, 150, 147)
}
