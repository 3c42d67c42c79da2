// What the viewer sees of flat areas, stripes and dithers, under each filter.

import oldtv { Filter, Frame, Palette, Rgb, Television }
import ./helpers {
  black, filled, flat_color, frame_of, is_gray, is_gray_row, picture_from_signal,
  picture_on_both_paths, pure_blue, pure_red, rgb, white,
}

test "some of the palette's colors" {
  expect oldtv.color_of(black) == Rgb { red: 0, green: 0, blue: 0 }
  expect oldtv.color_of(white) == Rgb { red: 255, green: 255, blue: 255 }
  expect oldtv.color_of(oldtv.color_index(1, 5)) == Rgb { red: 86, green: 46, blue: 246 }
}

test "every flat area keeps its palette color" {
  var frame = frame_of((x, y) => u8(y / 15 * 16 + x / 20))
  frame.alternate_wave()
  picture = picture_from_signal(frame.encode(), each(Filter.all))
  for index in 0..256 {
    for y in index / 16 * 15 + 1..index / 16 * 15 + 15 {
      for x in index % 16 * 40 + 6..index % 16 * 40 + 34 {
        expect picture.pixel(x, y) == oldtv.color_of(u8(index))
      }
    }
  }
}

test "a flat area is shown as its palette says" {
  palette = Palette.from_colors([pure_red, pure_blue, rgb(41, 173, 255), rgb(255, 255, 255)])
  shown = [rgb(255, 0, 2), rgb(0, 0, 254), rgb(42, 174, 254), rgb(255, 255, 255), rgb(0, 0, 0)]
  index = u8(each(0..5))
  expect picture_on_both_paths(filled(index, palette), each(Filter.all)).pixel(320, 120)
    == shown[index]
  expect palette.color_of(index) == shown[index]
}

test "gray stripes turn into a false color, and into its opposite if they move by a pixel" {
  frame = frame_of((x, y) => if (x + y / 120) % 2 == 0 { 0x09 } else { 0x06 })
  picture = picture_from_signal(frame.encode(), each(Filter.all))

  // The grays are 77 and 51, which is a mean of 64 and a swing of 13 in both u and v.
  expect flat_color(picture, 60) == Rgb { red: 161, green: 96, blue: 180 }
  expect flat_color(picture, 180) == Rgb { red: 96, green: 161, blue: 76 }
}

test "stripes of a palette's own colors turn into false ones" {
  var frame = frame_of((x, _) => u8(x % 2))
  frame.set_palette(Palette.from_colors([rgb(154, 154, 154), rgb(102, 102, 102)]))
  expect picture_on_both_paths(frame).pixel(320, 120) == rgb(161, 96, 180)
  frame.rows[120].has_burst = false
  expect picture_on_both_paths(frame).pixel(320, 120) == rgb(128, 128, 128)

  frame.rows[120].has_burst = true
  frame.set_palette(Palette.from_colors([rgb(255, 255, 0), pure_blue]))
  expect picture_on_both_paths(frame).pixel(320, 120) == rgb(202, 0, 255)
  frame.rows[120].is_flipped = true
  expect picture_on_both_paths(frame).pixel(320, 120) == rgb(52, 255, 0)
}

test "stripes of two grays that are one step apart have a color only if they're sent unalike" {
  (other, expected) = each<(u8, Rgb)>((99, rgb(100, 100, 100)), (101, rgb(100, 102, 99)))
  var frame = frame_of((x, _) => u8(x % 2))
  frame.set_palette(Palette.from_colors([rgb(100, 100, 100), rgb(other, other, other)]))
  expect picture_on_both_paths(frame).pixel(320, 120) == expected
}

test "dithering melts: any two colors that take turns become one flat color" (
  a: [u8; 240],
  b: [u8; 240],
) {
  picture =
    picture_from_signal(frame_of((x, y) => if (x + y) % 2 == 0 { a[y] } else { b[y] }).encode())
  for y in 0..240 { expect flat_color(picture, y) is not none }
}

test "with an alternating wave, a checkerboard's rows all melt into the same color" (
  a: u8,
  b: u8,
  filter: Filter,
) {
  var frame = frame_of((x, y) => if (x + y) % 2 == 0 { a } else { b })
  frame.alternate_wave()
  picture = picture_from_signal(frame.encode(), filter)
  for y in 0..240 { expect flat_color(picture, y) == picture.pixel(320, 120) }
}

test "with an alternating wave, a comb keeps stripes sharp and gray, and a notch can't" {
  var frame = frame_of((x, _) => if x % 2 == 0 { white } else { black })
  frame.alternate_wave()
  expect not is_gray_row(picture_from_signal(frame.encode(), :notch), 100)

  picture = picture_from_signal(frame.encode(), :comb)
  for y in 1..240 {
    expect [100, 101, 102, 103].map(x => picture.pixel(x, y).red) == [192, 192, 64, 64]
    for x in 6..634 { expect is_gray(picture.pixel(x, y)) }
  }
}

test "a comb lets color bleed down by one row" {
  picture =
    picture_from_signal(frame_of((_, y) => if y < 100 { 0x15 } else { 0x05 }).encode(), :comb)
  expect flat_color(picture, 99) == oldtv.color_of(0x15)
  expect picture.pixel(300, 100).blue > picture.pixel(300, 100).red + 50
  expect flat_color(picture, 101) == oldtv.color_of(0x05)
}

test "a comb takes no color from a gray row, or from the last frame" {
  var frame = frame_of((_, y) => if y % 2 == 0 { 0x18 } else { 0x88 })
  frame.rows[9].has_burst = false
  picture = picture_from_signal(frame.encode().repeat(2), :comb)
  expect flat_color(picture, 0) == oldtv.color_of(0x18)
  expect flat_color(picture, 10) == oldtv.color_of(0x18)
}

test "at a change of palette, a comb mixes in what the row above really sent" {
  var frame = Frame.new()
  frame.set_rows_palette(0, 119, Palette.from_colors([pure_red]))
  frame.set_rows_palette(120, 239, Palette.from_colors([pure_blue]))
  notch = picture_on_both_paths(frame)
  expect notch.pixel(320, 119) == rgb(255, 0, 2) and notch.pixel(320, 120) == rgb(0, 0, 254)

  comb = picture_on_both_paths(frame, :comb)
  expect comb.pixel(320, 120) == rgb(140, 13, 142) and comb.pixel(321, 120) == rgb(61, 0, 63)
  expect comb.pixel(320, 121) == rgb(0, 0, 254)

  frame.rows[120].has_burst = false
  gray = picture_on_both_paths(frame, :comb)
  expect gray.pixel(320, 120) == rgb(34, 34, 34) and gray.pixel(320, 121) == rgb(0, 0, 254)
}

test "the set doesn't correct a signal that's offset or weak, and stays locked" {
  clean = frame_of((_, _) => 88).encode()
  offset = clean.map(level => level + 10)
  weak = clean.map(level => if level == 0 { 0 } else { u8(80 + (Int(level) - 80) / 2) })
  for (samples, expected) in [(offset, rgb(255, 100, 140)), (weak, rgb(118, 40, 60))] {
    var set = Television.new()
    set.receive(samples)
    expect set.picture.pixel(320, 120) == expected and set.is_locked()
  }
}
