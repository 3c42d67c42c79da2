// A signal can be cut into pieces of any size.

import oldtv { Television }
import ./helpers { frame_of, is_gray_row, picture_from_signal, random_frame, rgb, white }

test "it makes no difference how a signal is cut up" (sizes: List<u16>, seed: u64) {
  samples = random_frame(seed).encode()[seed % 3..60 * 912]
  var whole = Television.new(:comb), pieces = Television.new(:comb), at = 0
  whole.receive(samples)
  for size in sizes {
    end = min(at + size % 2000, samples.size)
    pieces.receive(samples[at..end])
    at = end
  }

  pieces.receive(samples[at..])
  expect pieces == whole
}

test "a signal can be cut anywhere near the end of a line" {
  samples = random_frame(2).encode()[..24 * 912]
  var whole = Television.new(:comb)
  whole.receive(samples)
  for cut in 21 * 912 - 3..21 * 912 + 24 {
    var pieces = Television.new(:comb)
    pieces.receive(samples[..cut])
    pieces.receive(samples[cut..])
    expect pieces == whole
  }
}

test "a signal can come one sample at a time" {
  frame = random_frame(2)
  samples = frame.encode()[..25 * 912]
  var set = Television.new()
  for sample in samples { set.receive([sample]) }
  expect set.picture == picture_from_signal(samples)
  for y in 0..5 {
    expect is_gray_row(set.picture, y) == not frame.rows[y].has_burst
  }
}

test "a row keeps its old pixels until 932 samples of its line have arrived" {
  (samples, cut) = (frame_of((_, _) => 88).encode(), 119 * 912 + 931)
  (before, after) = (rgb(255, 255, 255), rgb(236, 80, 120))
  var set = Television.new()
  set.watch(frame_of((_, _) => white))
  set.receive(samples[..cut])
  expect set.picture.pixel(320, 99) == after and set.picture.pixel(320, 100) == before
  expect set.frames_scanned == 1

  waiting = set
  set.receive([])
  expect set == waiting

  set.receive(samples[cut..cut + 1])
  expect set.picture.pixel(320, 100) == after and set.picture.pixel(320, 101) == before
}

test "a filter that's changed between two pieces is used from the next line that's scanned" {
  samples = frame_of((_, y) => if y % 2 == 0 { 24 } else { 136 }).encode()
  var set = Television.new(:notch)
  set.receive(samples[..119 * 912 + 20])
  set.filter = :comb
  set.receive(samples[119 * 912 + 20..])
  expect set.picture.pixel(320, 99) == rgb(156, 163, 0)
  expect set.picture.pixel(320, 100) == rgb(186, 169, 178)
}
