import ./tests/helpers { random_frame }

test "a signal with a gap in it can be cut anywhere" (sizes: List<u8>, gap: u16) {
  var samples = random_frame(1).encode()
  samples.truncate(30 * 912)
  samples.remove_range(20 * 912, 20 * 912 + gap % 1000)
  cuts: List<Size> = sizes.map(size => Size(size) * 7)
  expect cutting_makes_no_difference(Television.new(:comb), samples, cuts)
}

// These show that the other rules' conditions can be met.
test "a set that's cut off in the middle of a frame keeps scanning, and then locks on again" {
  frame = random_frame(1)
  var set = Television.new(:comb)
  set.receive(frame.encode()[..100_000])
  expect scans_without_pulses(set, List.filled(932, u8(40)), List.filled(276 * 916, u8(255)), 1)
  expect locks_on_again(set, List.filled(20, frame), random_frame(2))
}

test "a set that's new, or has watched a frame, is locked all through the next" {
  var set = Television.new()
  if each(true, false) { set.watch(random_frame(1)) }
  expect stays_locked_throughout(
    set,
    random_frame(2),
    each(0, 20, 931, 932, 3 * 912 + 20, 262 * 912),
  )
}

test "the smallest flat area keeps its color, and the shortest dither melts" (a: u8, b: u8) {
  var frame = random_frame(1)
  for y in 9..=10 { frame.rows[y].pixels[..7].fill(a) }
  frame.rows[10].has_burst = true
  expect flat_areas_keep_their_color(frame, :comb, a, 3, 10)

  frame.rows[20].pixels[312..].copy_from([a, b].repeat(4))
  expect dithering_melts(frame, 315, 20)
}

test "the shortest run of the faintest stripes has a color" {
  (first, second) = each<(u8, u8)>((0, 1), (15, 14))
  var frame = random_frame(1)
  frame.rows[0].pixels[..8].copy_from([first, second].repeat(4))
  frame.rows[0].has_burst = true
  expect stripes_turn_into_colors(frame, first, second, 3, 0)
}

test "the smallest flat area keeps its color in any palette, and that's the one that was given" (
  color: Rgb,
) {
  var frame = random_frame(1)
  frame.set_rows_palette(9, 9, Palette.from_colors([color]))
  frame.set_rows_palette(10, 10, Palette.from_colors([color, color]))
  frame.rows[9].pixels[..7].fill(0)
  frame.rows[10].pixels[..7].fill(1)
  frame.rows[10].has_burst = true
  expect flat_areas_keep_their_color(frame, :comb, 1, 3, 10)
  expect colors_stay_true([color], 0, Palette.built_in())
}

test "the smallest flat area in the border's index keeps its color at either side" (index: u8) {
  var frame = Frame { ..random_frame(1), border: index }
  for y in 9..=10 {
    frame.rows[y].pixels[..4].fill(index)
    frame.rows[y].pixels[316..].fill(index)
  }

  frame.rows[10].has_burst = true
  expect flat_areas_keep_their_color(frame, :comb, index, each(0, 319), 10)
  expect borders_change_only_the_sides(frame, none, :comb, each(6, 633), 10)
}
