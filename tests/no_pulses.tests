// With no pulses, the set keeps scanning at its own pace.

import oldtv { Frame, Television }
import ./helpers { frame_of, is_gray_row, picture_from_signal, rgb, white }

test "when the signal stops, the set scans a black picture at its own pace" {
  var set = Television.new()
  set.receive(frame_of((_, _) => white).encode())
  expect set.is_locked() and set.frames_scanned == 1

  for count in 2..=4 {
    set.receive(List.filled(276 * 916, u8(80)))
    expect not set.is_locked() and set.frames_scanned == count
  }

  expect set.picture == Television.new().picture
}

test "without its pulses, an upright bar leans and loses its color" {
  frame = frame_of((x, _) => if 250 <= x < 270 { 0x1c } else { 0 })
  picture = picture_from_signal(frame.encode().map(level => if level == 0 { 80 } else { level }))
  for y in 0..80 {
    // The set scans 14 more lines before it starts a frame, and each line is four samples too long.
    left = 500 - 4 * (14 + 19 + y)
    expect is_gray_row(picture, y)
    expect picture.pixel(left + 20, y) == oldtv.color_of(0x0c)
    expect picture.pixel(left - 7, y).red == 0 and picture.pixel(left + 47, y).red == 0
  }
}

test "the border shows when the picture leans" {
  var frame = Frame.new(), set = Television.new()
  has_border = each(true, false)
  if has_border { frame.border = white }
  set.receive(frame.encode().map(level => if level == 0 { 80 } else { level }))
  expect not set.is_locked() and set.picture.pixel(320, 0) == rgb(0, 0, 0)
  expect set.picture.pixel(540, 0) == if has_border { rgb(255, 255, 255) } else { rgb(0, 0, 0) }
}
