import ./tests/helpers { random_frame }

test "a set stays on the table-driven path, and gets back to it after a break" {
  frame = random_frame(4)
  var set = Television.new()
  for _ in 0..2 {
    expect set.is_in_step()
    set.watch(frame)
  }

  set.receive(frame.encode()[..each(1, 912, 5000, 200_000)])
  expect not set.is_in_step()
  for _ in 0..21 { set.watch(frame) }
  expect set.is_in_step()
}

test "the count of frames stops at its limit, on either path" {
  frame = random_frame(4)
  var set = Television { ..Television.new(), frames_scanned: Int.max_value() - 1 }
  for _ in 0..2 {
    if each(true, false) { set.watch(frame) } else { set.receive(frame.encode()) }
    expect set.frames_scanned == Int.max_value()
  }
}

test "a frame that only lost its lock leaves the set on the table-driven path" {
  var samples = random_frame(4).encode(), set = Television.new()
  samples[2 * 912 + 64..2 * 912 + 848].fill(80)
  set.receive(samples)
  expect set.is_in_step() and not set.is_locked()
}
