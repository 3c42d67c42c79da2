// The table-driven path against filtering sample by sample.

import oldtv { Filter, Frame, Television }
import random
import ./helpers {
  black, frame_of, picture_on_both_paths, random_frame, random_frame_with_palettes, white,
}

fn expect_paths_to_agree(frame: Frame, filter: Filter) { _ = picture_on_both_paths(frame, filter) }

test "a frame with every kind of row, under a comb" {
  frame = random_frame(0)
  expect_paths_to_agree(frame, :comb)
}

test "random frames" (seed: u64, filter: Filter) {
  frame = random_frame(seed)
  expect_paths_to_agree(frame, filter)
}

test "the harshest colors, which go far past black and white" (seed: u64, filter: Filter) {
  var rng = random.new(seed), frame = random_frame(seed)
  harsh = [black, white, 0x15, 0x1a, 0x35, 0x3a, 0x85, 0x8a, 0xa5, 0xaa]
  for y in 0..240 {
    for x in 0..320 {
      frame.rows[y].pixels[x] = harsh[rng.below(if y < 120 { 2 } else { 10 })]
    }
  }

  expect_paths_to_agree(frame, filter)
}

// This reaches every entry of every table, with the dots too far apart to meet. They're on gray, so
// that what they take away shows too.
test "every index alone, at each place in a group, under every kind of row" {
  (filter, has_burst) = each<(Filter, Bool)>((:notch, false), (:notch, true), (:comb, true))
  (is_flipped, is_flipped_above) = each((false, false), (false, true), (true, false), (true, true))
  var frame = frame_of((_, _) => 0x08)
  for y in 0..240 {
    frame.rows[y].has_burst = has_burst
    frame.rows[y].is_flipped = if y % 2 == 0 { is_flipped_above } else { is_flipped }
  }

  for dot in 0..1024 {
    frame.rows[dot / 16 * 3 + 1].pixels[dot % 16 * 20 + dot / 256] = u8(dot % 256)
  }

  expect_paths_to_agree(frame, filter)
}

// The tables' path copies a stretch that repeats, so these have stretches that nearly do.
test "a dot at each place on a dither, with and without one above it" {
  (filter, has_burst) = each<(Filter, Bool)>((:notch, false), (:notch, true), (:comb, true))
  first = each(0, 80, 160, 240)
  var frame = frame_of((x, y) => {
    if x == first + y / 3 and y % 3 == 1 { white } else if x % 2 == 0 { 0x35 } else { 0x88 }
  })

  for y in 0..240 { frame.rows[y].has_burst = has_burst }
  frame.alternate_wave()
  expect_paths_to_agree(frame, filter)
}

test "rows of one tile, with a few pixels changed" (seed: u64, filter: Filter) {
  var rng = random.new(seed), frame = random_frame(seed)
  for y in 0..240 {
    edit pixels = frame.rows[y].pixels
    period = 1 << rng.below(7)
    for x in period..320 { pixels[x] = pixels[x - period] }
    for _ in 0..rng.below(4) { pixels[rng.below(320)] = u8(rng.below(256)) }
  }

  expect_paths_to_agree(frame, filter)
}

type Step =
  | frame(u64)
  | with_palettes(u64)
  | with_border(u64, u8)
  | part_of_frame(u16, u8)
  | silence(u16)
  | switch_to(Filter)

type Steps = List<Step> where it.size <= 8

test "the two paths agree whatever the set was shown before" (steps: Steps) {
  set_time_limit(120s)
  var fast = Television.new(), slow = Television.new()
  for step in steps + [:frame(0)] {
    match step {
      :frame(seed) => {
        frame = random_frame(seed)
        fast.watch(frame)
        slow.receive(frame.encode())
      }
      :with_palettes(seed) => {
        frame = random_frame_with_palettes(seed)
        fast.watch(frame)
        slow.receive(frame.encode())
      }
      :with_border(seed, border) => {
        frame = Frame { ..random_frame(seed), border }
        fast.watch(frame)
        slow.receive(frame.encode())
      }
      :part_of_frame(lines, extra) => {
        samples = random_frame(1).encode()[..Int(lines % 262) * 912 + extra]
        fast.receive(samples)
        slow.receive(samples)
      }
      :silence(size) => {
        fast.receive(List.filled(size, u8(80)))
        slow.receive(List.filled(size, u8(80)))
      }
      :switch_to(filter) => (fast.filter, slow.filter) = (filter, filter)
    }

    expect fast == slow
  }
}

// Here the set is almost where the table-driven path expects it to be.
test "the two paths agree after a frame whose end is damaged" {
  var samples = random_frame(5).encode()
  last = 261 * 912
  match each(0..6) {
    0 => samples.truncate(last)
    1 => samples.truncate(last + 911)
    2 => samples.push(80)
    3 => samples[last..last + 64].fill(80)
    4 => samples[last..last + 848].fill(0)
    else => samples[last + 880..last + 900].fill(0)
  }

  var fast = Television.new(:comb)
  fast.receive(samples)
  var slow = copy fast
  for seed in u64(6)..8 {
    fast.watch(random_frame(seed))
    slow.receive(random_frame(seed).encode())
    expect fast == slow
  }
}
