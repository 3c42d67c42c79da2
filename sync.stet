// The television's timing: where each line and frame starts, and which way a line's color wave is
// turned.
//
// Left alone, the beam scans a little more slowly than the console. A pulse that comes near the end
// of a scan cuts it short, and one at any other time is ignored. So a set that's out of step drifts
// until the pulses come near enough, and from then on it stays locked.

import masks
import ./signal { Phase }
import ./timing

// The set's own pace, and the soonest that a pulse may cut it short, which is after the picture.
pub const own_line_size = 916
const min_line_size = 872
pub const own_frame_lines = 276
const min_frame_lines = signal.first_picture_line + signal.picture_lines

// A dip that's shorter than this is noise.
const min_pulse_size = 16

// Only a long pulse is low here, between the burst and the picture.
const long_pulse_probe = 160

// How many samples have to arrive before a line can be scanned.
pub const lookahead = own_line_size + min_pulse_size

pub type RowNumber = Int where 0 <= it < signal.picture_lines
type LineCount = Int where 0 <= it <= own_frame_lines

// A new beam is at the end of a frame, so it's in step with a console that starts when it does.
pub type Beam {
  pub readonly lines_scanned: LineCount = signal.lines_per_frame,
  is_at_pulse: Bool = true,
  has_frame_lock: Bool = false,
}

// What the beam made of one line. It has no row if it's above or below the picture.
pub data Scan { size: Size, row: RowNumber?, burst: Phase? }

Beam is Equal

pub fn Beam.new() -> Beam { Beam {} }

pub fn Beam.locked_at_last_line() -> Beam {
  Beam { lines_scanned: signal.lines_per_frame - 1, has_frame_lock: true }
}

pub fn Beam.is_at_last_line(self) -> Bool {
  @is_at_pulse and @lines_scanned == signal.lines_per_frame - 1
}

// Returns whether a pulse starts the next line, and long ones have started each of the frame's
// first three lines so far.
pub fn Beam.is_locked(self) -> Bool { @is_at_pulse and @has_frame_lock }

pub spec fn Beam.state(self) -> timing.Beam {
  timing.Beam { lines: @lines_scanned, is_at_pulse: @is_at_pulse, has_frame_lock: @has_frame_lock }
}

// Scans the line that starts at the first sample.
pub simd fn Beam.scan(edit self, samples: [u8]) -> Scan {
  spec line = samples[..lookahead]
  require samples.size >= lookahead
  claim @state() == (old self).state().after(line)
  claim result.size == timing.line_size(line)
  claim result.row == RowNumber.of(@state().row())
  claim result.burst == (old self).state().burst(line)

  // No signal can stall the beam, or make it skip part of the picture.
  claim signal.picture_start + signal.picture_size <= result.size <= own_line_size
  claim @lines_scanned == old @lines_scanned + 1
    or (@lines_scanned == 1 and old @lines_scanned >= min_frame_lines)

  // With no pulses, it keeps its own pace.
  claim if samples.all(level => level >= signal.pulse_threshold) {
    result.size == own_line_size
      and @lines_scanned == old @lines_scanned % own_frame_lines + 1
      and not @is_locked()
  }

  // Color is found on just those lines that a pulse started, and whose burst is strong enough.
  claim (result.burst is none) == (not old @is_at_pulse or timing.has_weak_burst(line))

  // The burst and the long pulse are found by their distance from the line's start. If that wasn't
  // a pulse, anything might be in their places. A new beam only supposes that it's at one, so a
  // long pulse has to be low at the start too.
  burst = if @is_at_pulse { find_burst(samples) } else { none }
  has_long_pulse = @is_at_pulse and is_low(samples, 0) and is_low(samples, long_pulse_probe)

  if has_long_pulse and @lines_scanned >= min_frame_lines {
    (@lines_scanned, @has_frame_lock) = (0, true)
  } else if @lines_scanned == own_frame_lines {
    (@lines_scanned, @has_frame_lock) = (0, false)
  }

  // One long pulse may be silence, or not the first of a frame's three.
  if @lines_scanned < signal.long_pulse_lines and not has_long_pulse { @has_frame_lock = false }

  row = RowNumber.of(@lines_scanned - signal.first_picture_line)
  next_pulse = find_next_pulse(samples)
  @lines_scanned += 1
  @is_at_pulse = next_pulse is not none
  Scan { size: next_pulse else own_line_size, row, burst }
}

inline fn find_next_pulse(samples: [u8]) -> Size? {
  require samples.size >= lookahead
  claim result == timing.next_pulse(samples[..lookahead])

  // Nothing before the first low sample can start a pulse.
  start = lookahead - 64
  lows = masks.bitmask_x64(k => samples[start + k] < signal.pulse_threshold)
  for at in max(start + lows.trailing_zeros(), min_line_size)..=own_line_size {
    invariant every before in min_line_size..at {
      not timing.is_pulse(samples[..lookahead], before)
    }

    if samples[at - 1] >= signal.pulse_threshold and is_low(samples, at) { return at }
  }

  none
}

inline fn is_low(samples: [u8], at: Size) -> Bool {
  require at + min_pulse_size <= samples.size
  claim result == timing.is_low(samples, at)

  masks.bitmask_x16(k => samples[at + k] >= signal.pulse_threshold) == 0
}

// Returns the phase that best matches the line's burst, or none if the burst has less than half of
// its usual strength. The set shares the console's clock, so a phase is a whole number of samples.
inline fn find_burst(samples: [u8]) -> Phase? {
  require samples.size >= lookahead
  claim result == timing.burst_phase(samples[..lookahead])

  var along_cosine = i32(0), along_sine = i32(0)
  for cycle in 0..signal.burst_size / 4 {
    at = signal.burst_start + 4 * cycle
    along_cosine += i32(samples[at]) - i32(samples[at + 2])
    along_sine += i32(samples[at + 1]) - i32(samples[at + 3])
  }

  full_strength = signal.burst_amplitude * signal.burst_size / 2
  if max(along_cosine.abs(), along_sine.abs()) < full_strength / 2 { return none }
  if along_cosine.abs() >= along_sine.abs() {
    if along_cosine > 0 { 0 } else { 2 }
  } else {
    if along_sine > 0 { 3 } else { 1 }
  }
}
