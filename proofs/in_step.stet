// Why a set that's in step with a console scans a frame just as the tables draw it.

part of scanning

// The samples from the start of a frame's line k.
spec fn from_line(frame: Frame, k: Int) -> [u8] {
  require 0 <= k < 262

  frame.signal()[k * 912..]
}

// The set has scanned a frame's first k lines.
spec fn State.has_followed(self, frame: Frame, k: Int) -> Bool {
  y = k - 19
  @beam == Beam { lines: k, is_at_pulse: true, has_frame_lock: true }
    and model.has_rows(@rgba, frame, @filter, min(max(y, 0), 240))
    and @above
      == if 0 < y <= 240 and frame.rows[y - 1].has_burst {
        model.line_at(frame, y - 1)
      } else {
        none
      }
}

proof fn follows_a_line(state: State, frame: Frame, k: Int) {
  spec line = sent_line(frame.signal(), k)
  spec next = state.after_line(line)

  require 1 <= k < 261, state.has_followed(frame, k)

  claim next.has_followed(frame, k + 1)
  claim next.frames_scanned
    == if k == 258 { counted(state.frames_scanned, 1) } else { state.frames_scanned }

  console_line(frame, frame.signal(), k)
  if 19 <= k < 259 {
    spec y = k - 19
    spec drawing = state.drawing(window_of(line), state.beam.burst(line))
    prove every at in 0..912 { line[at] == frame.level_at(k, at) }
    prove window_of(line) == model.line_at(frame, y).window
    bursts_withstand_noise(frame.rows[y], frame.palette_of(y), frame.border, line)
    model.gray_ignores_phase(model.line_at(frame, y))
    prove next.rgba == with_row(state.rgba, y, drawing)
    model.adds_a_row(state.rgba, next.rgba, frame, state.filter, y)
  }
}

proof fn follows_the_rest(state: State, frame: Frame, k: Int) {
  spec end = state.after(from_line(frame, k))

  require 1 <= k <= 261, state.has_followed(frame, k)

  claim end.filter == state.filter and end.has_followed(frame, 261)
  claim end.frames_scanned
    == if k <= 258 { counted(state.frames_scanned, 1) } else { state.frames_scanned }

  decreases 261 - k

  if k < 261 {
    spec line = sent_line(frame.signal(), k)
    passes_a_line(state, frame, frame.signal(), k)
    follows_a_line(state, frame, k)
    follows_the_rest(state.after_line(line), frame, k + 1)
  }
}

// A beam that's at a pulse, and has finished its picture, takes the next frame from its start.
pub proof fn follows_a_frame(state: State, held: [u8], frame: Frame) {
  spec end = state.after(held + frame.signal())

  require state.rgba.size == picture.height * picture.row_size, state.is_ready(held)

  claim end.filter == state.filter and end.frames_scanned == counted(state.frames_scanned, 1)
  claim end.beam == Beam { lines: 261, is_at_pulse: true, has_frame_lock: true }
    and end.above is none
  claim model.has_rows(end.rgba, frame, state.filter, picture.height)
  claim leftover(held + frame.signal()) == console.blank_line[..]

  spec start = if held.size == 0 {
    state
  } else {
    state.after_line((held + frame.signal())[..lookahead])
  }

  if held.size > 0 { passes_the_held_line(state, held, frame, frame.signal()) }
  spec first = start.after_line(sent_line(frame.signal(), 0))
  console_line(frame, frame.signal(), 0)
  passes_a_line(start, frame, frame.signal(), 0)
  follows_the_rest(first, frame, 1)
  leaves_the_last_line(state, frame, frame.signal(), 0)
}
