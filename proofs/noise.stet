// Why noise doesn't move a row: the beam finds the same pulses as it does in the clean signal.

part of scanning

// The set has scanned a noisy frame's first k lines, and row y is in place if it's among them.
spec fn State.has_kept_step(self, noisy: [u8], k: Int, y: Int) -> Bool {
  require noisy.size == 262 * 912, 0 <= y < 240

  @beam == Beam { lines: k, is_at_pulse: true, has_frame_lock: true }
    and @rgba.size == picture.height * picture.row_size
    and @above == (if 20 <= k < 260 { sent_color(noisy, k - 20) } else { none })
    and (k <= 19 + y or @has_row_in_place(noisy, y))
}

proof fn keeps_step_for_a_line(state: State, frame: Frame, noisy: [u8], k: Int, y: Int) {
  spec line = sent_line(noisy, k)
  spec next = state.after_line(line)

  require signal.is_near(noisy, frame.signal(), 39), 1 <= k < 261, 0 <= y < 240
  require state.has_kept_step(noisy, k, y)

  claim next.has_kept_step(noisy, k + 1, y)

  console_line(frame, noisy, k)
}

proof fn keeps_step(state: State, frame: Frame, noisy: [u8], k: Int, y: Int) {
  require signal.is_near(noisy, frame.signal(), 39), 1 <= k <= 261, 0 <= y < 240
  require state.has_kept_step(noisy, k, y)

  claim state.after(noisy[k * 912..]).has_kept_step(noisy, 261, y)

  decreases 261 - k

  if k < 261 {
    passes_a_line(state, frame, noisy, k)
    keeps_step_for_a_line(state, frame, noisy, k, y)
    keeps_step(state.after_line(sent_line(noisy, k)), frame, noisy, k + 1, y)
  }
}

pub proof fn follows_through_noise(state: State, held: [u8], frame: Frame, noisy: [u8], y: Int) {
  spec end = state.after(held + noisy)

  require state.rgba.size == picture.height * picture.row_size, state.is_steady(held)
  require signal.is_near(noisy, frame.signal(), 39), 0 <= y < 240

  claim end.beam.has_frame_lock and end.is_steady(leftover(held + noisy))
  claim end.has_row_in_place(noisy, y)

  spec start = if held.size == 0 { state } else { state.after_line((held + noisy)[..lookahead]) }
  if held.size > 0 { passes_the_held_line(state, held, frame, noisy) }
  console_line(frame, noisy, 0)
  keeps_step(start.after_line(sent_line(noisy, 0)), frame, noisy, 1, y)
  leaves_the_last_line(state, frame, noisy, 0)
}

pub proof fn stays_gray_in_noise(state: State, frame: Frame, noisy: [u8], y: Int) {
  require noisy.size == 262 * 912, 0 <= y < 240, state.has_row_in_place(noisy, y)
  claim if signal.is_near(noisy, frame.signal(), 15) and not frame.rows[y].has_burst {
    is_gray_row(state.rgba, y)
  }

  if signal.is_near(noisy, frame.signal(), 15) {
    spec line = sent_line(noisy, 19 + y)
    bursts_withstand_noise(frame.rows[y], frame.palette_of(y), frame.border, line)
  }
}
