// What noise can't do: move a row, stop the set from locking on, or color a gray row.

import random
import /console { Frame }
import /palette { Palette }
import /signal
import /sync { Beam, Scan }
import /television { Television }
import ./beam_helpers { first_scan, scan_all, stripes }
import ./helpers {
  frame_of, is_gray_row, line_of, picture_from_signal, pure_red, random_frame_with_palettes, rgb,
  sky, with_noise,
}

test "noise that stays clear of the threshold doesn't move the beam" (seed: u64) {
  var rng = random.new(seed), beam = Beam.new()
  noisy = with_noise(Frame.new().encode(), 39, edit rng)
  scans = scan_all(edit beam, noisy)
  expect beam.is_locked() and scans.all(scan => scan.size == 912) and scans[19].row == 0
}

// Red's wave falls to 52, which is only 12 levels above the threshold.
test "a dip just before a pulse doesn't move the row" {
  (depth, size) = each<(u8, Int)>((12, 1), (13, 1), (39, 40))
  var frame = sky(1)
  frame.rows[100].pixels[160] = 1
  var samples = frame.encode()
  for at in 119 * 912 - size..119 * 912 { samples[at] -= depth }
  expect picture_from_signal(samples) == picture_from_signal(frame.encode())
}

// The burst and the samples that the filters see are left clean, so only a move could show.
test "noise of 39 levels moves no row, whatever the palettes and the border" (
  seed: u64,
  border: u8,
) {
  var rng = random.new(seed), set = Television.new()
  clean = Frame { ..random_frame_with_palettes(seed), border }.encode()
  var noisy = copy clean
  for start in 0..clean.size by 912 {
    for (from, to) in [(0, 76), (140, 194), (846, 912)] {
      for edit level in noisy[start + from..start + to] {
        level = u8((level + 39 * (rng.below(3) - 1)).clamp(0, 255))
      }
    }
  }

  expected = picture_from_signal(clean)
  for _ in 0..2 {
    set.receive(noisy)
    expect set.is_locked() and set.picture == expected
  }
}

test "the beam locks through noise of 39 levels, wherever it joins the signal" (seed: u64) {
  set_time_limit(120s)
  var rng = random.new(seed), beam = Beam.new()
  noisy = with_noise(stripes(), 39, edit rng)
  scans = scan_all(edit beam, noisy.repeat(1 + 21)[rng.below(signal.samples_per_frame)..])
  expect beam.is_locked() and beam.lines_scanned == 261
  for row in 0..240 {
    // This noise is larger than a burst, and now and then it spoils one.
    burst = first_scan(noisy[(19 + row) * 912..(20 + row) * 912]).burst
    expect scans[scans.size - 242 + row] == Scan { size: 912, row, burst }
  }
}

test "the set locks on through noise with any border, wherever it joins" (seed: u64, border: u8) {
  set_time_limit(120s)
  var rng = random.new(seed), set = Television.new()
  clean = Frame { ..random_frame_with_palettes(seed), border }.encode()
  noisy = with_noise(clean, 15, edit rng)
  set.receive(noisy[rng.below(noisy.size)..])
  for _ in 0..21 { set.receive(noisy) }
  expect set.is_locked() and set.picture == picture_from_signal(noisy)
}

// The worst noise looks like a burst itself.
test "a row with no burst stays gray under any noise of 15 levels, but not of 16" {
  noise = each(15, 16)
  var frame = frame_of((_, _) => 0x18)
  frame.rows[0].has_burst = false
  var samples = frame.encode()
  for at in 76..140 {
    samples[19 * 912 + at] = u8(80 + noise * [1, 0, -1, 0][at % 4])
  }

  expect is_gray_row(picture_from_signal(samples), 0) == (noise == 15)
}

// This border's wave is one level high, which with that noise would be just enough for a burst.
test "the faintest border doesn't help noise of 15 levels to fake a burst" {
  var frame = Frame { ..Frame.new(), border: 1 }
  frame.set_palette(Palette.from_colors([pure_red, rgb(100, 100, 104)]))
  frame.rows[0].has_burst = false
  var samples = frame.encode()
  expect line_of(samples, 19)[64..68] == [131, 130, 129, 130]

  for at in 19 * 912 + 76..19 * 912 + 140 {
    samples[at] = u8(samples[at] + 15 * [1, 0, -1, 0][at % 4])
  }

  expect is_gray_row(picture_from_signal(samples), 0)
}

// If the line started a sample early, one of the border's samples would be in the burst's place.
test "noise of 14 levels doesn't color a row with no burst beside a red border" {
  var frame = sky(1)
  frame.rows[100].has_burst = false
  var samples = frame.encode()
  samples[119 * 912 - 1] -= 14
  for at in 119 * 912 + 75..119 * 912 + 139 by 4 {
    samples[at] -= 14
    samples[at + 2] += 14
  }

  expect picture_from_signal(samples).pixel(320, 100) == rgb(142, 142, 142)
}
