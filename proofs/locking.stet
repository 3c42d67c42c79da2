// Why any set locks on to a console. Its lines drift into step within one frame. After that, the
// start of its frame drifts by 14 lines in each of the console's, until a long pulse catches it.

part of scanning

// Each frame brings the set nearer to being ready for the next.
pub proof fn gets_nearer(state: State, held: [u8], frame: Frame) {
  spec all = held + frame.signal()

  require state.rgba.size == picture.height * picture.row_size, 0 <= state.beam.lines <= 276

  claim state.after(all).frames_to_lock(leftover(all)) <= max(state.frames_to_lock(held) - 1, 0)

  catches_a_line(state, held, frame)
  if state.is_ready(held) {
    follows_a_frame(state, held, frame)
  } else if state.beam.is_at_pulse and held == console.blank_line[..] {
    spec start = state.after_line(all[..lookahead])
    passes_the_held_line(state, held, frame, frame.signal())
    counts_lines(start, frame, 0)
  }
}

// The set ends the frame in step with its lines.
spec fn State.catches_a_line(self, samples: [u8]) -> Bool {
  beam = @after(samples).beam
  beam.is_at_pulse and 0 <= beam.lines <= 276 and leftover(samples) == console.blank_line[..]
}

// Whatever the set was holding, it gets past that within a line of the frame's start.
proof fn catches_a_line(state: State, held: [u8], frame: Frame) {
  spec all = held + frame.signal()

  require 0 <= state.beam.lines <= 276

  claim state.catches_a_line(all)

  decreases held.size

  spec line = all[..lookahead]
  spec size = timing.line_size(line)
  if size < held.size {
    catches_a_line(state.after_line(line), held[size..], frame)
  } else {
    drifts(state.after_line(line), frame, size - held.size)
  }
}

// How many lines of 916 samples it takes to drift from `start` to where a pulse can be caught.
spec fn lines_to_drift(start: Int) -> Int {
  late = start % 912
  if late <= 40 or late >= 908 { 0 } else { (908 - late + 3) / 4 }
}

proof fn drifts(state: State, frame: Frame, start: Int) {
  require 0 <= state.beam.lines <= 276, start >= 0, start / 912 + lines_to_drift(start) <= 250
  claim state.catches_a_line(frame.signal()[start..])
  decreases lines_to_drift(start)

  spec samples = frame.signal()[start..]
  spec line = samples[..lookahead]
  spec (size, next) = (timing.line_size(line), state.after_line(line))
  finds_line_starts(frame, start)
  if lines_to_drift(start) > 0 {
    drifts(next, frame, start + 916)
  } else {
    spec k = (start + 916) / 912
    prove timing.is_pulse(line, 912 * k - start)
    counts_lines(next, frame, k)
    leaves_the_last_line(next, frame, frame.signal(), k)
  }
}

// Wherever a scan starts, the only pulses that it can find are the console's own.
proof fn finds_line_starts(frame: Frame, start: Int) {
  spec line = frame.signal()[start..][..lookahead]

  require 0 <= start <= signal.samples_per_frame - lookahead

  claim every at in 872..917 { timing.is_pulse(line, at) == ((start + at) % 912 == 0) }
}

// In step with the console's lines, the beam counts them, and starts again if a long pulse comes
// late enough.
proof fn counts_lines(state: State, frame: Frame, k: Int) {
  spec (lines, end) = (state.beam.lines, state.after(from_line(frame, k)).beam)

  require 0 <= k <= 261, state.beam.is_at_pulse, 1 <= lines <= 276

  claim end.is_at_pulse and 1 <= end.lines <= 276
  claim if k >= 3 or lines + 2 - k < 259 {
    end.lines == (lines + 261 - k - 1) % 276 + 1
  } else {
    259 <= end.lines <= 261
  }

  decreases 261 - k

  if k < 261 {
    console_line(frame, frame.signal(), k)
    counts_lines(state.after_line(sent_line(frame.signal(), k)), frame, k + 1)
  }
}

// The beam has a frame's lock just if none of that frame's first three lines lacked a long pulse.
// `first` is where the frame began among the signal's lines, which may be before them all.
pub proof fn checks_long_pulses(state: State, samples: [u8]) {
  spec end = state.after(samples).beam
  spec starts = timing.long_starts(samples, state.beam.is_at_pulse)
  spec first = starts.size - end.lines

  require 1 <= state.beam.lines <= 276

  claim end.lines >= 1 and (first >= 0 or first == -state.beam.lines)
  claim end.has_frame_lock
    == ((first >= 0 or state.beam.has_frame_lock)
      and every line in max(first, 0)..min(first + 3, starts.size) { starts[line] })

  decreases samples.size

  if samples.size >= lookahead {
    spec line = samples[..lookahead]
    spec (next, rest) = (state.after_line(line), samples[timing.line_size(line)..])
    checks_long_pulses(next, rest)
  }
}

// A set that's ready for a frame is locked once it has scanned its first line, and as it was
// before.
pub proof fn locks_on_the_first_line(state: State, held: [u8], frame: Frame, size: Int) {
  spec samples = frame.signal()[..size]
  spec end = state.after(held + samples).beam

  require state.is_ready(held), 0 <= size <= signal.samples_per_frame

  claim end.is_at_pulse and end.has_frame_lock == (state.beam.has_frame_lock or size >= lookahead)

  if held.size + size >= lookahead {
    spec start = if held.size == 0 {
      state
    } else {
      state.after_line((held + samples)[..lookahead])
    }

    if held.size > 0 { passes_the_held_line(state, held, frame, frame.signal()) }

    if size >= lookahead {
      console_line(frame, frame.signal(), 0)
      keeps_the_lock(start.after_line(samples[..lookahead]), frame, 1, size)
    }
  }
}

proof fn keeps_the_lock(state: State, frame: Frame, k: Int, size: Int) {
  spec samples = frame.signal()[k * 912..size]
  spec end = state.after(samples).beam

  require k >= 1, k * 912 <= size <= signal.samples_per_frame
  require state.beam == Beam { lines: k, is_at_pulse: true, has_frame_lock: true }

  claim end.is_at_pulse and end.has_frame_lock

  decreases 262 - k

  if samples.size >= lookahead {
    console_line(frame, frame.signal(), k)
    keeps_the_lock(state.after_line(samples[..lookahead]), frame, k + 1, size)
  }
}
