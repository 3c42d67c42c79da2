// The set against a slow, plain one, which is written from README.md and calls none of its code.

import oldtv { Filter, Rgb, Television }
import random
import ./helpers { random_frame, with_noise }

// A line that the model scanned: where it starts, and where its burst has a crest, if it has one.
data Line { start: Int, row: Int, crest: Int? }

fn is_low(samples: [u8], at: Int) -> Bool {
  every i in at..at + 16 { samples[i] < 40 }
}

fn cosine(quarters: Int) -> Int { [1, 0, -1, 0][quarters.floor_mod(4)] }

fn find_crest(samples: [u8], start: Int) -> Int? {
  var best: Int? = none, best_score = 32 * 32 / 2 - 1
  for crest in [start, start + 2, start + 1, start + 3] {
    var score = 0
    for at in start + 76..start + 140 { score += samples[at] * cosine(at - crest) }
    if score > best_score { (best, best_score) = (crest, score) }
  }

  best
}

fn scan(samples: [u8]) -> List<Line> {
  var lines = List<Line>(), start = 0, number = 262, is_at_pulse = true
  while start + 932 <= samples.size {
    is_long = is_at_pulse and is_low(samples, start) and is_low(samples, start + 160)
    if number == 276 or (number >= 259 and is_long) { number = 0 }

    crest = if is_at_pulse { find_crest(samples, start) } else { none }
    lines.push(Line { start, row: number - 19, crest })
    number += 1

    var next = start + 872
    while next <= start + 916 and not (samples[next - 1] >= 40 and is_low(samples, next)) {
      next += 1
    }

    is_at_pulse = next <= start + 916
    start = min(next, start + 916)
  }

  lines
}

// The wave that carries u if `lag` is 0, and v if it's 1.
fn wave(line: Line, x: Int, lag: Int) -> F64 {
  F64(cosine(line.start + 200 + x - (line.crest else 0) - lag))
}

fn height(samples: [u8], line: Line, x: Int) -> F64 { F64(samples[line.start + 200 + x]) - 80.0 }

// The mean of four means of eight samples. Every number here is exact, since it's only ever halved.
fn part_of_color(samples: [u8], line: Line, x: Int, lag: Int) -> F64 {
  var sum = 0.0
  for first in x - 5..x - 1 {
    for at in first..first + 8 { sum += 2.0 * height(samples, line, at) * wave(line, at, lag) }
  }

  sum / 32.0
}

fn pixel(samples: [u8], line: Line, partner: Line, x: Int) -> Rgb {
  var y = 0.0, u = 0.0, v = 0.0
  for (at, weight) in [(x - 1, 0.25), (x + 1, 0.25), (x, 0.5)] {
    u = (part_of_color(samples, line, at, 0) + part_of_color(samples, partner, at, 0)) / 2.0
    v = (part_of_color(samples, line, at, 1) + part_of_color(samples, partner, at, 1)) / 2.0
    y += weight * (height(samples, line, at) - u * wave(line, at, 0) - v * wave(line, at, 1))
  }

  if line.crest is none { (u, v) = (0.0, 0.0) }
  Rgb { red: byte(y + 1.25 * v), green: byte(y - 0.5 * u - 0.75 * v), blue: byte(y + 2.0 * u) }
}

fn byte(level: F64) -> u8 { u8((2.0 * level + 0.5).floor().to_int_clamped(0, 255)) }

// Compares both ends of each row that was drawn, and a few pixels in between.
fn expect_same_picture(samples: [u8], filter: Filter) {
  var set = Television.new(filter)
  set.receive(samples)

  lines = scan(samples)
  expect set.frames_scanned == lines.count(line => line.row == 239)
  for y in 0..240 {
    number = lines.find_last_where(line => line.row == y) else continue
    (line, above) = (lines[number], lines[number - 1])
    has_pair = y > 0 and line.crest is not none and above.crest is not none
    partner = if filter is :comb and has_pair { above } else { line }
    for x in [0, 1, 2 + y, 242 + y, 398 + y, 638, 639] {
      expect set.picture.pixel(x, y) == pixel(samples, line, partner, x)
    }
  }
}

test "a clean signal" (seed: u64, filter: Filter) {
  expect_same_picture(random_frame(seed).encode(), filter)
}

test "static" (seed: u64, filter: Filter) {
  var rng = random.new(seed)
  expect_same_picture(List.filled_by(300 * 912, _ => u8(rng.below(256))), filter)
}

test "a signal that's noisy, torn and spliced" (seed: u64, filter: Filter) {
  set_time_limit(120s)
  var rng = random.new(seed)
  levels = rng.below(45)
  var samples = with_noise(random_frame(seed).encode().repeat(2), levels, edit rng)
  for _ in 0..rng.below(12) {
    size = rng.below(1 << rng.below(13))
    at = rng.below(samples.size - size)
    match rng.below(3) {
      0 => samples.remove_range(at, at + size)
      1 => samples = concat([samples[..at + size], samples[at..]])
      else => samples[at..at + size].fill([u8(0), 80, 255][rng.below(3)])
    }
  }

  expect_same_picture(samples, filter)
}

test "the widest swings that a picture's samples can make" (seed: u64, filter: Filter) {
  var rng = random.new(seed), samples = random_frame(seed).encode()
  for line in 19..259 {
    cycle = List.filled_by(4, _ => u8(255 * rng.below(2)))
    for at in 190..850 { samples[line * 912 + at] = cycle[at % 4] }
  }

  expect_same_picture(samples, filter)
}
