// How the beam follows a signal, as README.md describes it. Only claims use this. It has
// README.md's numbers and not the code's constants, so that a slip in one of those breaks a proof.
//
// A `line` is the 932 samples from where a scan starts.

import ./signal { Phase }

pub spec fn is_low(samples: [u8], at: Int) -> Bool {
  0 <= at <= samples.size - 16 and every i in at..at + 16 { samples[i] < 40 }
}

// A pulse is a fall to 16 low samples.
pub spec fn is_pulse(samples: [u8], at: Int) -> Bool {
  at > 0 and is_low(samples, at) and samples[at - 1] >= 40
}

// A long pulse is one that's still low 160 samples after its start.
pub spec fn is_long_pulse(samples: [u8], at: Int) -> Bool {
  is_low(samples, at) and is_low(samples, at + 160)
}

// The first pulse that's near enough to the end of the line to cut it short.
pub spec fn next_pulse(line: [u8]) -> Size? {
  opaque

  claim if result is some(at) { 872 <= at <= 916 and is_pulse(line, at) }
  claim every at in 872..(result else 917) { not is_pulse(line, at) }

  for at in 872..917 {
    if is_pulse(line, at) { return at }
  }

  none
}

pub spec fn line_size(line: [u8]) -> Int { next_pulse(line) else 916 }

// How far the burst's first cycles swing in all: along the cosine if `lag` is 0, and along the sine
// if it's 1.
pub spec fn swing(line: [u8], lag: Int, cycles: Int) -> Int {
  if cycles <= 0 { return 0 }
  at = 76 + 4 * (cycles - 1) + lag
  swing(line, lag, cycles - 1) + (line.get(at) else 0) - (line.get(at + 2) else 0)
}

// A console's burst swings by 64 in each of 16 cycles. This has less than half of that.
pub spec fn has_weak_burst(line: [u8]) -> Bool {
  -512 < swing(line, 0, 16) < 512 and -512 < swing(line, 1, 16) < 512
}

pub spec fn burst_phase(line: [u8]) -> Phase? {
  (cosine, sine) = (swing(line, 0, 16), swing(line, 1, 16))
  if has_weak_burst(line) { return none }
  if max(cosine, -cosine) >= max(sine, -sine) {
    if cosine > 0 { 0 } else { 2 }
  } else {
    if sine > 0 { 3 } else { 1 }
  }
}

// Whether a long pulse started each of the signal's lines that can be scanned.
pub spec fn long_starts(samples: [u8], is_at_pulse: Bool) -> [Bool] {
  opaque

  decreases samples.size

  if samples.size < 932 { return [] }
  line = samples[..932]
  [is_at_pulse and is_long_pulse(line, 0)]
    + long_starts(samples[line_size(line)..], next_pulse(line) is not none)
}

// `lines` is how many of its frame's lines the beam has scanned.
pub spec data Beam { lines: Int, is_at_pulse: Bool, has_frame_lock: Bool }

// The beam once it has scanned a line.
pub spec fn Beam.after(self, line: [u8]) -> Beam {
  is_at_pulse = next_pulse(line) is not none
  is_long = @is_at_pulse and is_long_pulse(line, 0)
  if is_long and @lines >= 259 {
    Beam { lines: 1, is_at_pulse, has_frame_lock: true }
  } else if @lines == 276 {
    Beam { lines: 1, is_at_pulse, has_frame_lock: false }
  } else if @lines + 1 <= 3 and not is_long {
    Beam { lines: @lines + 1, is_at_pulse, has_frame_lock: false }
  } else {
    Beam { lines: @lines + 1, is_at_pulse, has_frame_lock: @has_frame_lock }
  }
}

// The row that the beam has just scanned, which may be above or below the picture.
pub spec fn Beam.row(self) -> Int { @lines - 1 - 19 }

// The color reference that the beam finds on its next line.
pub spec fn Beam.burst(self, line: [u8]) -> Phase? {
  if @is_at_pulse { burst_phase(line) } else { none }
}

pub spec fn Beam.has_no_reference(self, line: [u8]) -> Bool {
  not @is_at_pulse or has_weak_burst(line)
}

// The last of the signal's lines to land on row y has no color reference. If none lands there, this
// is `so_far`.
pub spec fn Beam.ends_without_color(self, samples: [u8], y: Int, so_far: Bool) -> Bool {
  opaque

  decreases samples.size

  if samples.size < 932 { return so_far }
  line = samples[..932]
  next = @after(line)
  next.ends_without_color(
    samples[line_size(line)..],
    y,
    if next.row() == y { @has_no_reference(line) } else { so_far },
  )
}

// No pulse ends a line of this signal, and the one that may have started it isn't long.
pub spec fn Beam.finds_no_pulse(self, samples: [u8]) -> Bool {
  not (@is_at_pulse and is_long_pulse(samples, 0))
    and every at in 872..samples.size { not is_pulse(samples, at) }
}

// Wherever it sits and whatever its shape, a burst is weak if it spans less than half of the usual
// 64 levels.
pub proof fn narrow_bursts_are_weak(line: [u8], lowest: Int) {
  require line.size >= 140, every at in 76..140 { lowest <= line[at] < lowest + 32 }
  claim has_weak_burst(line)
}
