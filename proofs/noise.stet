// Why noise doesn't move a row: the beam finds the same pulses as it does in the clean signal.

part of scanning

// One of two samples that are half a wave apart is at least black, so noise can't hold a border
// low for long enough to make a pulse. Nor can it join the border to the next line's pulse.
proof fn noisy_line(frame: Frame, noisy: [u8], k: Int) {
  spec line = sent_line(noisy, k)

  require signal.is_near(noisy, frame.signal(), 39), 0 <= k < 261

  claim timing.next_pulse(line) == 912
  claim timing.is_long_pulse(line, 0) == (k < 3)

  prove every at in 0..912 { -39 <= line[at] - frame.level_at(k, at) <= 39 }
  prove every at in 912..lookahead { line[at] < 40 }
  prove every at in 872..910 { line[at] >= 40 or line[at + 2] >= 40 }
  prove line[911] >= 40
  prove every at in 872..912 { not timing.is_low(line, at) } by {
    prove at >= 910 or line[at] >= 40 or line[at + 2] >= 40
  }

  prove k < 3 or line[160] >= 40 or line[162] >= 40
  prove timing.is_pulse(line, 912)
}

// The set has scanned a noisy frame's first k lines, and row y is in place if it's among them.
spec fn State.has_kept_step(self, noisy: [u8], k: Int, y: Int) -> Bool {
  require noisy.size == 262 * 912, 0 <= y < 240

  @beam == Beam { lines: k, is_at_pulse: true, has_frame_lock: true }
    and @rgba.size == picture.height * picture.row_size
    and @above == (if 20 <= k < 260 { sent_color(noisy, k - 20) } else { none })
    and (k <= 19 + y or @has_row_in_place(noisy, y))
}

proof fn keeps_step_for_a_line(state: State, frame: Frame, noisy: [u8], k: Int, y: Int) {
  spec line = sent_line(noisy, k)
  spec next = state.after_line(line)

  require signal.is_near(noisy, frame.signal(), 39), 1 <= k < 261, 0 <= y < 240
  require state.has_kept_step(noisy, k, y)

  claim next.has_kept_step(noisy, k + 1, y)

  noisy_line(frame, noisy, k)
}

proof fn passes_a_noisy_line(state: State, frame: Frame, noisy: [u8], k: Int) {
  require signal.is_near(noisy, frame.signal(), 39), 0 <= k < 261

  claim state.after(noisy[k * 912..])
    == state.after_line(sent_line(noisy, k)).after(noisy[(k + 1) * 912..])
  claim leftover(noisy[k * 912..]) == leftover(noisy[(k + 1) * 912..])

  noisy_line(frame, noisy, k)
}

proof fn keeps_step(state: State, frame: Frame, noisy: [u8], k: Int, y: Int) {
  require signal.is_near(noisy, frame.signal(), 39), 1 <= k <= 261, 0 <= y < 240
  require state.has_kept_step(noisy, k, y)

  claim state.after(noisy[k * 912..]).has_kept_step(noisy, 261, y)
  claim leftover(noisy[k * 912..]) == noisy[261 * 912..]

  decreases 261 - k

  if k < 261 {
    passes_a_noisy_line(state, frame, noisy, k)
    keeps_step_for_a_line(state, frame, noisy, k, y)
    keeps_step(state.after_line(sent_line(noisy, k)), frame, noisy, k + 1, y)
  }
}

proof fn passes_a_noisy_held_line(state: State, held: [u8], frame: Frame, noisy: [u8]) {
  spec line = (held + noisy)[..lookahead]

  require signal.is_near(noisy, frame.signal(), 39)

  claim if signal.is_near(held, console.blank_line, 39) {
    timing.next_pulse(line) == 912
      and not timing.is_long_pulse(line, 0)
      and state.after(held + noisy) == state.after_line(line).after(noisy)
      and leftover(held + noisy) == leftover(noisy)
  }

  if signal.is_near(held, console.blank_line, 39) {
    prove timing.is_pulse(line, 912)
    prove (held + noisy)[912..] == noisy
  }
}

proof fn leaves_a_noisy_line(frame: Frame, noisy: [u8]) {
  require signal.is_near(noisy, frame.signal(), 39)
  claim signal.is_near(noisy[261 * 912..], console.blank_line, 39)

  prove every at in 0..912 { frame.signal()[261 * 912 + at] == console.blank_line[at] }
}

pub proof fn follows_through_noise(state: State, held: [u8], frame: Frame, noisy: [u8], y: Int) {
  spec end = state.after(held + noisy)

  require state.rgba.size == picture.height * picture.row_size, state.is_steady(held)
  require signal.is_near(noisy, frame.signal(), 39), 0 <= y < 240

  claim end.beam.has_frame_lock and end.is_steady(leftover(held + noisy))
  claim end.has_row_in_place(noisy, y)

  spec start = if held.size == 0 { state } else { state.after_line((held + noisy)[..lookahead]) }
  passes_a_noisy_held_line(state, held, frame, noisy)
  noisy_line(frame, noisy, 0)
  keeps_step(start.after_line(sent_line(noisy, 0)), frame, noisy, 1, y)
  leaves_a_noisy_line(frame, noisy)
}

pub proof fn stays_gray_in_noise(state: State, frame: Frame, noisy: [u8], y: Int) {
  require noisy.size == 262 * 912, 0 <= y < 240, state.has_row_in_place(noisy, y)
  claim if signal.is_near(noisy, frame.signal(), 15) and not frame.rows[y].has_burst {
    is_gray_row(state.rgba, y)
  }

  if signal.is_near(noisy, frame.signal(), 15) {
    spec line = sent_line(noisy, 19 + y)
    bursts_withstand_noise(frame.rows[y], frame.palette_of(y), frame.border, line)
  }
}
