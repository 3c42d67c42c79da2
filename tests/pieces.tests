// A signal can be cut into pieces of any size.

import oldtv { Television }
import ./helpers { is_gray_row, picture_from_signal, random_frame }

test "it makes no difference how a signal is cut up" (sizes: List<u16>, seed: u64) {
  samples = random_frame(seed).encode()[seed % 3..60 * 912]
  var whole = Television.new(:comb), pieces = Television.new(:comb), at = 0
  whole.receive(samples)
  for size in sizes {
    end = min(at + size % 2000, samples.size)
    pieces.receive(samples[at..end])
    at = end
  }

  pieces.receive(samples[at..])
  expect pieces == whole
}

test "a signal can be cut anywhere near the end of a line" {
  samples = random_frame(2).encode()[..24 * 912]
  var whole = Television.new(:comb)
  whole.receive(samples)
  for cut in 21 * 912 - 3..21 * 912 + 24 {
    var pieces = Television.new(:comb)
    pieces.receive(samples[..cut])
    pieces.receive(samples[cut..])
    expect pieces == whole
  }
}

test "a signal can come one sample at a time" {
  frame = random_frame(2)
  samples = frame.encode()[..25 * 912]
  var set = Television.new()
  for sample in samples { set.receive([sample]) }
  expect set.picture == picture_from_signal(samples)
  for y in 0..5 {
    expect is_gray_row(set.picture, y) == not frame.rows[y].has_burst
  }
}
