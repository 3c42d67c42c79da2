// Why a set with no pulses keeps its own pace.

part of scanning

pub proof fn runs_free(state: State, samples: [u8]) {
  require 0 <= state.beam.lines <= 276, state.frames_scanned <= Int.max_value()
  claim if state.beam.finds_no_pulse(samples) {
    state.after(samples).kept_its_pace(state, samples.size, leftover(samples).size)
  }

  decreases samples.size

  if samples.size >= lookahead and state.beam.finds_no_pulse(samples) {
    spec line = samples[..lookahead]
    spec next = state.after_line(line)
    prove every at in 872..917 { timing.is_pulse(line, at) == timing.is_pulse(samples, at) }
    prove timing.next_pulse(line) is none
    prove next.beam.lines == state.beam.lines % 276 + 1
    prove every at in 872..samples.size - 916 {
      timing.is_pulse(samples[916..], at) == timing.is_pulse(samples, at + 916)
    }

    prove next.beam.finds_no_pulse(samples[916..])
    runs_free(next, samples[916..])
  }
}

// A set is left holding the end of what it was given.
pub proof fn holds_the_end(samples: [u8]) {
  spec held = leftover(samples)
  claim min(samples.size, 16) <= held.size <= min(samples.size, lookahead - 1)
  claim held == samples[samples.size - held.size..]

  decreases samples.size

  if samples.size >= lookahead {
    holds_the_end(samples[timing.line_size(samples[..lookahead])..])
  }
}
