// Why a set with no pulses keeps its own pace.

part of scanning

pub proof fn runs_free(state: State, samples: [u8]) {
  require 0 <= state.beam.lines <= 276, state.frames_scanned <= Int.max_value()
  claim if state.beam.finds_no_pulse(samples) {
    state.after(samples).kept_its_pace(state, samples.size, leftover(samples).size)
  }

  decreases samples.size

  if samples.size >= lookahead and state.beam.finds_no_pulse(samples) {
    runs_free(state.after_line(samples[..lookahead]), samples[916..])
  }
}

// A set is left holding the end of what it was given.
pub proof fn holds_the_end(samples: [u8]) {
  spec held = leftover(samples)
  claim min(samples.size, 16) <= held.size <= min(samples.size, lookahead - 1)
  claim held == samples[samples.size - held.size..]

  decreases samples.size

  if samples.size >= lookahead {
    holds_the_end(samples[timing.line_size(samples[..lookahead])..])
  }
}
