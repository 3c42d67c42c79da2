// The television, which scans a signal onto its screen.

import ./console { Frame }
import ./filters { ColorLine, Filter }
import ./lines { Scratch }
import ./model
import ./picture { Picture }
import ./responses
import ./scanning { State }
import ./signal { Phase }
import ./sync { Beam }
import ./timing

pub type Television {
  // This can be changed at any time.
  pub filter: Filter,
  // Each row stays as it is until the beam next passes over it.
  pub readonly picture: Picture,
  // How many times the beam has reached the bottom of the picture.
  pub readonly frames_scanned: Int = 0,
  beam: Beam,
  // The samples from the start of the next line, of which there are too few to scan it.
  pending: List<u8> = [],
  // The last line, if that was a row of the picture and had a burst.
  above: ColorLine? = none,
} where pending.size <= sync.lookahead

internal spec fn Television.state(self) -> State {
  State {
    filter: @filter,
    rgba: @picture.rgba,
    frames_scanned: @frames_scanned,
    beam: @beam.state(),
    above: @above,
  }
}

internal spec fn Television.held(self) -> [u8] { @pending }

// A row is gray if the last line that the beam drew on it, from these samples, had no reference.
spec fn Television.has_gray_rows(self, beam: Beam, samples: [u8]) -> Bool {
  every y in 0..picture.height {
    if beam.state().ends_without_color(samples, y, false) { scanning.is_gray_row(@picture.rgba, y) }
  }
}

// Returns a set with a black screen, which is in step with a console that starts at the same time.
pub fn Television.new(filter: Filter = :notch) -> Television {
  claim result.is_in_step()

  Television { filter, picture: Picture.black(), beam: Beam.new() }
}

// Returns whether the set is following the signal's timing pulses, and not its own pace. It isn't
// for the rest of a frame, once one of that frame's first three lines has had no long pulse. A jump
// in the middle of a frame can still leave the picture out of place until the set's own frame ends,
// which may be most of the console's next one.
pub fn Television.is_locked(self) -> Bool { @beam.is_locked() }

// Shows one frame from a console, with exactly the effect of `receive(frame.encode())`. While the
// set is in step with the console, it takes the pixels of a frame that has no palette or border
// from tables, and makes no signal.
pub fn Television.watch(edit self, frame: Frame) {
  spec all = old @pending + frame.signal()
  spec end = (old self).state().after(all)
  claim never panics
  claim terminates
  claim same as Television.plain_watch
  claim @state() == end and @pending == scanning.leftover(all)

  // A line with no color reference is shown in gray. In step, that's each row that has no burst.
  claim @has_gray_rows(old @beam, all)
  claim if (old self).is_in_step() {
    every y, row in frame.rows { row.has_burst or scanning.is_gray_row(@picture.rgba, y) }
  }

  // A set that's in step stays in step, and shows the whole frame, whatever is in it.
  claim if (old self).is_in_step() {
    @is_in_step() and @is_locked() and model.has_rows(@picture.rgba, frame, @filter, picture.height)
  }

  // Falling back would give the same pixels, so this says that it doesn't.
  claim if (old self).is_in_step() and responses.can_draw(frame) { Television.receive never called }

  proof if @is_in_step() {
    scanning.follows_a_frame(@state(), @pending, frame)
    scanning.shows_gray_rows(end.rgba, frame, @filter)
    scanning.leaves_gray_rows(@state(), all)
  }

  // Out of step, the set's lines or frames straddle the console's, which the tables don't cover.
  if not (@is_in_step() and responses.can_draw(frame)) { return @plain_watch(frame) }

  @picture.draw((edit rgba) => responses.draw(frame, @filter, edit rgba))
  proof model.has_one_picture(@picture.rgba, end.rgba, frame, @filter)
  @skip_to_end_of_frame()
}

fn Television.plain_watch(edit self, frame: Frame) { @receive(frame.encode()) }

// The tables only draw pixels, so this leaves the rest of the set as scanning a clean frame would.
// The frame's last line is held until the next one begins. The line before that is blank, so it
// leaves no color for a comb.
fn Television.skip_to_end_of_frame(edit self) {
  @count_frame()
  @beam = Beam.locked_at_last_line()
  @pending.clear()
  @pending.extend(console.blank_line)
  @above = none
}

// Returns whether a console's frame that came next would be scanned from its first line. A line is
// only scanned once the next has begun, so a set that has followed a frame still holds its last.
// scanning.stet says how the proofs' `is_ready` and `is_steady` differ from this.
internal fn Television.is_in_step(self) -> Bool {
  (@beam.is_at_last_line() and @pending == console.blank_line)
    or (@beam == Beam.new() and @pending.is_empty())
}

// Filters the next part of a signal onto the screen, sample by sample. The part may be of any size,
// and may start and end anywhere.
pub fn Television.receive(edit self, samples: [u8]) {
  spec all = old @pending + samples
  spec end = (old self).state().after(all)
  claim never panics
  claim terminates
  claim @state() == end and @pending == scanning.leftover(all)

  // A line with no color reference is shown in gray.
  claim @has_gray_rows(old @beam, all)

  // With no pulses, the set keeps its own pace.
  claim if (old @beam).state().finds_no_pulse(all) {
    @state().kept_its_pace((old self).state(), all.size, @pending.size)
  }

  proof scanning.leaves_gray_rows(@state(), all)
  proof scanning.runs_free(@state(), all)
  if @pending.size + samples.size < sync.lookahead { return @pending.extend(samples) }

  // Only a line that began in an earlier part has to be copied.
  var scratch = Scratch.new(), rest = samples
  while not @pending.is_empty() and @pending.size + rest.size >= sync.lookahead {
    invariant @state().after(@pending + rest) == end
    decreases @pending.size

    held = @pending.size
    var joined = [u8(0); sync.lookahead]
    joined[..held].copy_from(@pending)
    joined[held..].copy_from(rest[..sync.lookahead - held])
    spec left = @pending + rest
    size = @scan_line(joined, edit scratch)
    @pending.remove_range(0, min(size, held))
    rest = rest[max(size - held, 0)..]
    prove @pending + rest == left[size..]
  }

  while rest.size >= sync.lookahead {
    invariant @pending.is_empty() or @pending.size + rest.size < sync.lookahead
    invariant @state().after(@pending + rest) == end
    invariant scanning.leftover(@pending + rest) == scanning.leftover(all)
    decreases rest.size

    rest = rest[@scan_line(rest, edit scratch)..]
  }

  @pending.extend(rest)
}

// Scans the line that starts at the first sample, and returns its size.
fn Television.scan_line(edit self, samples: [u8], edit scratch: Scratch) -> Size {
  require samples.size >= sync.lookahead
  claim 0 < result <= sync.own_line_size
  claim result == timing.line_size(samples[..sync.lookahead])
  claim @state() == (old self).state().after_line(samples[..sync.lookahead])
  claim @pending == old @pending

  scan = @beam.scan(samples)
  if scan.row is some(row) {
    @draw_line(samples, row, scan.burst, edit scratch)
  } else {
    @above = none
  }

  scan.size
}

fn Television.draw_line(
  edit self,
  samples: [u8],
  row: sync.RowNumber,
  burst: Phase?,
  edit scratch: Scratch,
) {
  require samples.size >= sync.lookahead

  spec drawing = (old self).state().drawing(scanning.window_of(samples[..sync.lookahead]), burst)
  claim @picture.rgba == scanning.with_row(old @picture.rgba, row, drawing)
  claim @above == if drawing.has_color { drawing.line } else { none }

  // A line with no color reference is shown in gray.
  claim if burst is none {
    picture.is_gray(@picture.rgba[row * picture.row_size..(row + 1) * picture.row_size])
  }

  var window = [u8(0); filters.window_size]
  window.copy_from(samples[filters.window_start..filters.window_start + filters.window_size])
  if burst is some(phase) {
    // With no color above it, a comb has nothing to compare, and works as a notch.
    line = ColorLine { window, phase }
    if @filter is :comb and @above is some(above) {
      @picture.draw_row(row, (edit rgba) => lines.draw(line, above, edit rgba, edit scratch))
    } else {
      @picture.draw_row(row, (edit rgba) => lines.draw(line, line, edit rgba, edit scratch))
    }

    @above = line
  } else {
    @picture.draw_row(row, (edit rgba) => lines.draw_gray(window, edit rgba, edit scratch))
    @above = none
  }

  if row == picture.height - 1 { @count_frame() }
}

// At sixty a second, the count would take billions of years to reach its limit.
fn Television.count_frame(edit self) { @frames_scanned = @frames_scanned.saturating_add(1) }
