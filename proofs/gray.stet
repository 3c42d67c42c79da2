// Why a line with no color reference leaves its row gray.

part of scanning

pub proof fn leaves_gray_rows(state: State, samples: [u8]) {
  require state.rgba.size == picture.height * picture.row_size
  claim every y in 0..picture.height {
    if state.beam.ends_without_color(samples, y, false) {
      is_gray_row(state.after(samples).rgba, y)
    }
  } by {
    keeps_gray(state, samples, y, false)
  }
}

proof fn keeps_gray(state: State, samples: [u8], y: Int, is_gray: Bool) {
  require state.rgba.size == picture.height * picture.row_size, 0 <= y < picture.height
  require if is_gray { is_gray_row(state.rgba, y) }
  claim if state.beam.ends_without_color(samples, y, is_gray) {
    is_gray_row(state.after(samples).rgba, y)
  }

  decreases samples.size

  if samples.size >= lookahead {
    spec line = samples[..lookahead]
    spec next = state.after_line(line)
    spec is_still_gray = if next.beam.row() == y {
      state.beam.has_no_reference(line)
    } else {
      is_gray
    }

    keeps_gray(next, samples[timing.line_size(line)..], y, is_still_gray)
  }
}

// A frame's rows that have no burst are gray.
pub proof fn shows_gray_rows(rgba: [u8], frame: Frame, filter: Filter) {
  require model.has_rows(rgba, frame, filter, picture.height)
  claim every y, row in frame.rows { row.has_burst or is_gray_row(rgba, y) }
}
