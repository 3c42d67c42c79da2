// What a whole signal does to a set, a line at a time. Only claims use this.

part proofs/gray, proofs/in_step, proofs/locking, proofs/noise, proofs/pace, proofs/sent_lines

import ./console { Frame, Row }
import ./filters { ColorLine, Filter, Window }
import ./model { Drawing }
import ./palette { Palette }
import ./picture
import ./signal { Phase }
import ./sync { lookahead }
import ./timing { Beam }

// A television, apart from the samples that it's holding.
pub spec data State {
  filter: Filter,
  rgba: List<u8>,
  frames_scanned: Int,
  beam: Beam,
  above: ColorLine?,
}

// The state once every line that has arrived is scanned.
pub spec fn State.after(self, samples: [u8]) -> State {
  opaque

  decreases samples.size

  if samples.size < lookahead { return self }
  line = samples[..lookahead]
  @after_line(line).after(samples[timing.line_size(line)..])
}

// The samples that are then left over.
pub spec fn leftover(samples: [u8]) -> [u8] {
  opaque

  decreases samples.size

  if samples.size < lookahead { return samples }
  leftover(samples[timing.line_size(samples[..lookahead])..])
}

pub spec fn State.after_line(self, line: [u8]) -> State {
  opaque

  claim result.filter == @filter and result.beam == @beam.after(line)

  beam = @beam.after(line)
  y = beam.row()
  if not (0 <= y < picture.height) { return State { ..self, beam, above: none } }
  drawing = @drawing(window_of(line), @beam.burst(line))
  State {
    filter: @filter,
    rgba: with_row(@rgba, y, drawing),
    frames_scanned: if y == picture.height - 1 {
      counted(@frames_scanned, 1)
    } else {
      @frames_scanned
    },
    beam,
    above: if drawing.has_color { drawing.line } else { none },
  }
}

pub spec fn State.drawing(self, window: Window, burst: Phase?) -> Drawing {
  phase = burst else return model.gray(window)
  line = ColorLine { window, phase }
  Drawing { line, partner: if @filter is :comb { @above else line } else { line }, has_color: true }
}

pub spec fn counted(frames: Int, more: Int) -> Int { min(frames + more, Int.max_value()) }

pub spec fn window_of(line: [u8]) -> Window {
  opaque

  claim every at in 0..filters.window_size {
    result[at] == (line.get(filters.window_start + at) else 0)
  }

  var window = [u8(0); filters.window_size]
  for at in 0..filters.window_size { window[at] = line.get(filters.window_start + at) else 0 }
  window
}

// The picture with one row drawn.
pub spec fn with_row(rgba: [u8], y: Int, drawing: Drawing) -> List<u8> {
  opaque

  claim result.size == rgba.size
  claim every at in 0..rgba.size {
    x = at - y * picture.row_size
    result[at] == if 0 <= x < picture.row_size { drawing.byte(x / 4, x % 4) } else { rgba[at] }
  }

  range_list(0, rgba.size).map(at => {
    x = at - y * picture.row_size
    if 0 <= x < picture.row_size { u8(drawing.byte(x / 4, x % 4)) } else { rgba[at] }
  })
}

pub spec fn is_gray_row(rgba: [u8], y: Int) -> Bool {
  0 <= y and (y + 1) * picture.row_size <= rgba.size and picture.is_gray(model.row_of(rgba, y))
}

// Since `start`, the set has been through `size` samples in lines of 916 and frames of 276 lines,
// and still holds `held` of them. A picture is finished at a frame's line 259.
pub spec fn State.kept_its_pace(self, start: State, size: Int, held: Int) -> Bool {
  lines = max(size - 16, 0) / 916
  pictures = ((start.beam.lines + 276 - 259) % 276 + lines) / 276
  held == size - 916 * lines
    and @frames_scanned == counted(start.frames_scanned, pictures)
    and if lines == 0 {
      self == start
    } else {
      not @beam.is_at_pulse and @beam.lines == (start.beam.lines + lines - 1) % 276 + 1
    }
}

// There are three ways to say that a set will take a console's next frame from its first line.
//
// - `Television.is_in_step` is README.md's "in step", and the only one that runs. The set is new,
//   or is at the very end of a frame and holds its clean last line.
// - `is_ready` also allows a beam that's a few lines early or late. A set that's locking on gets
//   this far first, and one more clean frame puts it in step.
// - `is_steady` also allows noise on the line that's held. A noisy frame leaves a set like this, so
//   the proof about noise can go on from one frame to the next.
//
// A set that's in step is both ready and steady, but neither of those implies the other.

// The set is between two pictures, and a frame that came next would start one of its lines.
pub spec fn State.is_ready(self, held: [u8]) -> Bool {
  @beam.is_at_pulse
    and 259 <= @beam.lines < 276
    and (held.size == 0 or held == console.blank_line[..])
}

// The set is in step with a console, though there may have been noise on the line that it holds.
pub spec fn State.is_steady(self, held: [u8]) -> Bool {
  @beam.is_at_pulse
    and 261 <= @beam.lines <= 262
    and (held.size == 0 or signal.is_near(held, console.blank_line, 39))
}

// The samples from where the console starts one of a frame's lines.
spec fn sent_line(samples: [u8], k: Int) -> [u8] {
  require samples.size == 262 * 912, 0 <= k < 261

  samples[k * 912..][..lookahead]
}

spec fn sent_color(samples: [u8], y: Int) -> ColorLine? {
  require samples.size == 262 * 912, 0 <= y < 240

  line = sent_line(samples, 19 + y)
  phase = timing.burst_phase(line) else return none
  ColorLine { window: window_of(line), phase }
}

// Row y is drawn from just the samples where the console put it, whatever they now hold.
pub spec fn State.has_row_in_place(self, samples: [u8], y: Int) -> Bool {
  opaque

  require samples.size == 262 * 912, 0 <= y < 240

  drawing = if sent_color(samples, y) is some(line) {
    partner = if @filter is :comb and y > 0 { sent_color(samples, y - 1) else line } else { line }
    Drawing { line, partner, has_color: true }
  } else {
    model.gray(window_of(sent_line(samples, 19 + y)))
  }

  @rgba.size == picture.height * picture.row_size and drawing.is_in(model.row_of(@rgba, y))
}

// At most how many of a console's frames it takes until the set is ready for the next.
pub spec fn State.frames_to_lock(self, held: [u8]) -> Int {
  if @is_ready(held) { return 0 }
  if not (@beam.is_at_pulse and held == console.blank_line[..]) { return 20 }
  if @beam.lines >= 256 { 1 } else { @beam.lines / 14 + 1 }
}

// It makes no difference where a signal is cut.
pub proof fn pieces_join(state: State, first: [u8], second: [u8]) {
  claim state.after(first).after(leftover(first) + second) == state.after(first + second)
  claim leftover(leftover(first) + second) == leftover(first + second)
  decreases first.size

  if first.size >= lookahead {
    spec line = first[..lookahead]
    spec size = timing.line_size(line)
    pieces_join(state.after_line(line), first[size..], second)
  }
}
