// How the set copes with signals that are cut up, damaged or missing.

import oldtv { Television }
import ./helpers { frame_of, is_gray_row, picture_from_signal, random_frame, white }

test "it makes no difference how a signal is cut up" (sizes: List<u16>, seed: u64) {
  samples = random_frame(seed).encode()[seed % 3..60 * 912]
  var whole = Television.new(:comb), pieces = Television.new(:comb), at = 0
  whole.receive(samples)
  for size in sizes {
    end = min(at + size % 2000, samples.size)
    pieces.receive(samples[at..end])
    at = end
  }

  pieces.receive(samples[at..])
  expect pieces == whole
}

test "a signal can be cut anywhere near the end of a line" {
  samples = random_frame(2).encode()[..24 * 912]
  var whole = Television.new(:comb)
  whole.receive(samples)
  for cut in 21 * 912 - 3..21 * 912 + 24 {
    var pieces = Television.new(:comb)
    pieces.receive(samples[..cut])
    pieces.receive(samples[cut..])
    expect pieces == whole
  }
}

test "a signal can come one sample at a time" {
  frame = random_frame(2)
  samples = frame.encode()[..25 * 912]
  var set = Television.new()
  for sample in samples { set.receive([sample]) }
  expect set.picture == picture_from_signal(samples)
  for y in 0..5 {
    expect is_gray_row(set.picture, y) == not frame.rows[y].has_burst
  }
}

test "when the signal stops, the set scans a black picture at its own pace" {
  var set = Television.new()
  set.receive(frame_of((_, _) => white).encode())
  expect set.is_locked() and set.frames_scanned == 1

  for count in 2..=4 {
    set.receive(List.filled(276 * 916, u8(80)))
    expect not set.is_locked() and set.frames_scanned == count
  }

  expect set.picture == Television.new().picture
}

test "without its pulses, an upright bar leans and loses its color" {
  frame = frame_of((x, _) => if 250 <= x < 270 { 0x1c } else { 0 })
  picture = picture_from_signal(frame.encode().map(level => if level == 0 { 80 } else { level }))
  for y in 0..80 {
    // The set scans 14 more lines before it starts a frame, and each line is four samples too long.
    left = 500 - 4 * (14 + 19 + y)
    expect is_gray_row(picture, y)
    expect picture.pixel(left + 20, y) == oldtv.color_of(0x0c)
    expect picture.pixel(left - 7, y).red == 0 and picture.pixel(left + 47, y).red == 0
  }
}

test "the set locks on again after a break in the signal" {
  samples = random_frame(3).encode()
  var set = Television.new()
  set.receive(samples[..100_000])
  set.receive(List.filled(180_001, u8(80)))
  expect not set.is_locked()

  for _ in 0..5 { set.receive(samples) }
  expect set.is_locked() and set.picture == picture_from_signal(samples)
}

// At each of these, an ordinary pulse comes just where a long one would still be low.
test "a new set that's tuned in to the middle of a frame isn't locked before the next one" {
  var set = Television.new()
  set.receive(random_frame(3).encode()[100 * 912 + each(752, 780, 800)..])
  expect not set.is_locked()
}

test "after a jump, a set can be locked while its picture is out of place" {
  samples = random_frame(3).encode()
  var set = Television.new()
  set.receive(samples[..100 * 912])
  set.receive(samples[..50 * 912])
  expect set.is_locked()
    and set.picture.rgba[120 * 2560..121 * 2560]
      == picture_from_signal(samples).rgba[20 * 2560..21 * 2560]
}

// The worst noise looks like a burst itself.
test "a row with no burst stays gray under any noise of 15 levels, but not of 16" {
  noise = each(15, 16)
  var frame = frame_of((_, _) => 0x18)
  frame.rows[0].has_burst = false
  var samples = frame.encode()
  for at in 76..140 {
    samples[19 * 912 + at] = u8(80 + noise * [1, 0, -1, 0][at % 4])
  }

  expect is_gray_row(picture_from_signal(samples), 0) == (noise == 15)
}
