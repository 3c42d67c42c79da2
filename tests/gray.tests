// A row with no burst is gray. noise.tests has what noise does to one.

import oldtv { Filter, Frame }
import ./helpers {
  flat_color, frame_of, is_gray_row, line_of, picture_from_signal, picture_on_both_paths,
  random_frame, rgb, sky, white,
}

test "a row with no burst is gray, and the others aren't" (seed: u64, filter: Filter) {
  frame = random_frame(seed)
  picture = picture_from_signal(frame.encode(), filter)
  for y, row in frame.rows { expect is_gray_row(picture, y) == not row.has_burst }
}

test "a color without its burst keeps its brightness" {
  var frame = frame_of((_, y) => u8(y))
  for y in 0..240 { frame.rows[y].has_burst = false }
  picture = picture_from_signal(frame.encode())
  for y in 0..240 { expect flat_color(picture, y) == oldtv.color_of(u8(y % 16)) }
}

test "on a row with no burst, a gray border fills the burst's place too" {
  var frame = Frame { ..Frame.new(), border: white }
  frame.rows[0].has_burst = false
  expect line_of(frame.encode(), 19)[64..200].all(level => level == 208)
}

test "a colored border isn't taken for a burst" {
  var frame = sky(1)
  frame.rows[120].has_burst = false
  expect is_gray_row(picture_on_both_paths(frame, each(Filter.all)), 120)
  expect line_of(frame.encode(), 19 + 120)[72..144]
    == [u8(101), 190, 141, 52] + [u8(121)].repeat(64) + [u8(101), 190, 141, 52]
}

test "lost samples can bring a border into the burst's place, and color a gray row" {
  var frame = sky(1)
  frame.rows[100].has_burst = false
  var samples = frame.encode()
  samples.remove_range(119 * 912 + 64, 119 * 912 + 80)
  expect picture_from_signal(samples).pixel(320, 100) == rgb(72, 224, 0)
}
