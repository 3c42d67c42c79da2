import ./tests/helpers { random_frame }

test "a signal with a gap in it can be cut anywhere" (sizes: List<u8>, gap: u16) {
  var samples = random_frame(1).encode()
  samples.truncate(30 * 912)
  samples.remove_range(20 * 912, 20 * 912 + gap % 1000)
  cuts: List<Size> = sizes.map(size => Size(size) * 7)
  expect cutting_makes_no_difference(Television.new(:comb), samples, cuts)
}
