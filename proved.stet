// Rules that take several calls to state. Each function makes the calls, and is proved to return
// true.

import bytes
import ./console { Frame }
import ./filters { Filter }
import ./model
import ./oldtv
import ./palette { Palette }
import ./picture { Rgb }
import ./scanning
import ./signal
import ./television { Television }
import ./timing

// Any set ends up the same, whether it gets a signal whole or in pieces of any sizes.
pub fn cutting_makes_no_difference(set: Television, samples: [u8], sizes: [Size]) -> Bool {
  claim result

  var whole = copy set, pieces = copy set, rest = samples
  whole.receive(samples)
  for size in sizes {
    invariant pieces.state().after(pieces.held() + rest) == whole.state()
    invariant scanning.leftover(pieces.held() + rest) == whole.held()

    cut = min(size, rest.size)
    proof scanning.pieces_join(pieces.state(), pieces.held() + rest[..cut], rest[cut..])
    pieces.receive(rest[..cut])
    rest = rest[cut..]
  }

  pieces.receive(rest)
  pieces == whole
}

// Whatever a set was showing, once the pulses have been gone for a line it's no longer locked, and
// finishes a picture in every 276 lines of 916 samples.
pub fn scans_without_pulses(take set: Television, first: [u8], rest: [u8], frames: Size) -> Bool {
  require first.size >= 932, frames > 0, rest.size == frames * 276 * 916
  require first.all(level => level >= 40), rest.all(level => level >= 40)
  claim result

  proof scanning.holds_the_end(set.held() + first)
  set.receive(first)
  count = set.frames_scanned
  set.receive(rest)
  not set.is_locked() and set.frames_scanned == count.saturating_add(frames)
}

// A set is locked just when a pulse starts its next line, and long pulses started the first three
// lines of its frame, or as many of them as it has scanned. That's at least one, so a new set isn't
// locked until it has had a long pulse. The samples are all that it was shown.
pub fn locks_on_three_long_pulses(filter: Filter, samples: [u8]) -> ProofOnly<Bool> {
  claim result

  var set = Television.new(filter)
  proof scanning.checks_long_pulses(set.state(), samples)
  set.receive(samples)
  spec (beam, starts) = (set.state().beam, timing.long_starts(samples, true))
  spec first = starts.size - beam.lines
  proof_only(
    first < starts.size
      and set.is_locked()
        == (beam.is_at_pulse
          and first >= 0
          and every line in first..min(first + 3, starts.size) { starts[line] })
  )
}

// On a clean signal, a set that's in step keeps its lock after every sample. If it had none, it has
// one from the first line that it scans.
pub fn stays_locked_throughout(take set: Television, frame: Frame, size: Size) -> Bool {
  require set.is_in_step(), size <= 262 * 912
  claim result

  was_locked = set.is_locked()
  proof scanning.locks_on_the_first_line(set.state(), set.held(), frame, size)
  set.receive(frame.encode()[..size])
  set.is_locked() == (was_locked or size >= 932)
}

// Whatever a set was showing, it follows a console's 21st frame and all that come after it. It's
// then locked, is back on the table-driven path, and has the picture that a new set would.
pub fn locks_on_again(take set: Television, frames: [Frame], last: Frame) -> Bool {
  require frames.size >= 20
  claim result

  for count, frame in frames {
    invariant set.state().frames_to_lock(set.held()) <= max(20 - count, 0)

    proof scanning.gets_nearer(set.state(), set.held(), frame)
    set.receive(frame.encode())
  }

  var fresh = Television.new(set.filter)
  proof scanning.follows_a_frame(set.state(), set.held(), last)
  proof scanning.follows_a_frame(fresh.state(), fresh.held(), last)
  set.receive(last.encode())
  fresh.receive(last.encode())
  proof model.has_one_picture(set.picture.rgba, fresh.picture.rgba, last, set.filter)
  set.is_locked() and set.is_in_step() and set.picture == fresh.picture
}

// Whatever the palettes and the border, noise of up to 39 levels either way moves no row, and up to
// 15 colors none that has no burst. The set is left steady, so that goes on for frame after frame.
pub fn noise_moves_no_row(
  take set: Television,
  frame: Frame,
  noisy: [u8],
  y: Int,
) -> ProofOnly<Bool> {
  proved require set.is_in_step() or set.state().is_steady(set.held())
  proved require signal.is_near(noisy, frame.signal(), 39), 0 <= y < 240
  claim result

  proof scanning.follows_through_noise(set.state(), set.held(), frame, noisy, y)
  set.receive(noisy)
  proof scanning.stays_gray_in_noise(set.state(), frame, noisy, y)
  proof_only(
    set.is_locked()
      and set.state().is_steady(set.held())
      and set.state().has_row_in_place(noisy, y)
      and if signal.is_near(noisy, frame.signal(), 15) and not frame.rows[y].has_burst {
        scanning.is_gray_row(set.picture.rgba, y)
      }
  )
}

// The index of a console pixel, or past either end of its row, the border's.
fn index_at(frame: Frame, x: Int, y: Int) -> u8? {
  require 0 <= y < 240

  if 0 <= x < 320 { frame.rows[y].pixels[x] } else { frame.border }
}

// A console pixel that has its own index for three pixels to each side is shown as its palette
// says. The border counts, so that holds right up to the side of the picture. Under a comb, the row
// above has to send that color there too.
pub fn flat_areas_keep_their_color(
  frame: Frame,
  filter: Filter,
  index: u8,
  x: Int,
  y: Int,
) -> Bool {
  require 0 <= x < 320, 0 <= y < 240, frame.rows[y].has_burst
  require every near in x - 3..x + 4 { index_at(frame, near, y) == index }
  require if filter is :comb and y > 0 {
    every near in x - 3..x + 4 {
      index_at(frame, near, y - 1) is some(above)
        and frame.palette_of(y - 1).entries[above] == frame.palette_of(y).entries[index]
    }
  }

  claim result

  var set = Television.new(filter)
  set.watch(frame)
  proof model.flat_pixels(model.drawing_of(frame, filter, y), frame.palette_of(y).entries[index], x)
  proof model.pixel_is_drawn(set.picture.rgba, frame, filter, 2 * x, y)
  proof model.pixel_is_drawn(set.picture.rgba, frame, filter, 2 * x + 1, y)
  color = frame.palette_of(y).color_of(index)
  set.picture.pixel(2 * x, y) == color and set.picture.pixel(2 * x + 1, y) == color
}

// Setting, changing or removing a border leaves all but the six pixels at each side as they were.
pub fn borders_change_only_the_sides(
  frame: Frame,
  border: u8?,
  filter: Filter,
  x: Int,
  y: Int,
) -> Bool {
  require 6 <= x < 634, 0 <= y < 240
  claim result

  var changed = copy frame, before = Television.new(filter), after = Television.new(filter)
  changed.border = border
  before.watch(frame)
  after.watch(changed)
  proof model.only_near_samples_count(
    model.drawing_of(frame, filter, y),
    model.drawing_of(changed, filter, y),
    x,
  )
  proof model.pixel_is_drawn(before.picture.rgba, frame, filter, x, y)
  proof model.pixel_is_drawn(after.picture.rgba, changed, filter, x, y)
  before.picture.pixel(x, y) == after.picture.pixel(x, y)
}

// Each of red, green and blue is within 2 steps of the given color's, and a gray has stayed gray.
fn is_true_to(shown: Rgb, given: Rgb) -> Bool {
  (Int(shown.red) - given.red).abs() <= 2
    and (Int(shown.green) - given.green).abs() <= 2
    and (Int(shown.blue) - given.blue).abs() <= 2
    and (shown.red == shown.green == shown.blue or not (given.red == given.green == given.blue))
}

// A palette says that a color is shown nearly as it was given, whether it was made with it or set.
pub fn colors_stay_true(given: [Rgb], index: u8, other: Palette) -> Bool {
  require index < given.size <= 256
  claim result

  made = Palette.from_colors(given) catch _ { return false }
  var changed = copy other
  changed.set(index, given[index])
  is_true_to(made.color_of(index), given[index])
    and is_true_to(changed.color_of(index), given[index])
}

// `color_of` is about the palette that a frame has until it's given one. Its first 16 indexes are
// different grays.
pub fn the_built_in_palette_is_the_default(frame: Frame, y: Int, index: u8, other: u8) -> Bool {
  require frame.palettes.is_empty(), 0 <= y < 240
  claim result

  colors = frame.palette_of(y)
  colors.color_of(index) == oldtv.color_of(index)
    and (index >= 16 or other >= 16 or index == other or colors.has_two_grays(index, other))
}

// Under a notch, any two indexes that take turns along a row are shown as one color.
pub fn dithering_melts(frame: Frame, x: Int, y: Int) -> Bool {
  require 3 <= x < 316, 0 <= y < 240
  require every near in x - 3..x + 3 {
    frame.rows[y].pixels[near] == frame.rows[y].pixels[near + 2]
  }

  claim result

  var set = Television.new(:notch)
  set.watch(frame)
  proof model.dithered_pixels(model.drawing_of(frame, :notch, y), x)
  proof model.pixel_is_drawn(set.picture.rgba, frame, :notch, 2 * x, y)
  proof model.pixel_is_drawn(set.picture.rgba, frame, :notch, 2 * x + 1, y)
  proof model.pixel_is_drawn(set.picture.rgba, frame, :notch, 2 * x + 2, y)
  proof model.pixel_is_drawn(set.picture.rgba, frame, :notch, 2 * x + 3, y)
  every next in 2 * x + 1..2 * x + 4 { set.picture.pixel(next, y) == set.picture.pixel(2 * x, y) }
}

// Under a notch, any two grays that take turns along a row are shown as a color that isn't gray,
// unless they're sent alike.
pub fn stripes_turn_into_colors(frame: Frame, first: u8, second: u8, x: Int, y: Int) -> Bool {
  require 3 <= x < 317, 0 <= y < 240, frame.rows[y].has_burst
  require frame.palette_of(y).has_two_grays(first, second)
  require every near in x - 3..x + 4 {
    frame.rows[y].pixels[near] == if near % 2 == 0 { first } else { second }
  }

  claim result

  var set = Television.new(:notch)
  set.watch(frame)
  proof model.striped_pixels(frame, first, second, x, y)
  proof model.pixel_is_drawn(set.picture.rgba, frame, :notch, 2 * x, y)
  proof model.pixel_is_drawn(set.picture.rgba, frame, :notch, 2 * x + 1, y)
  every at in 2 * x..2 * x + 2 {
    set.picture.pixel(at, y).red != set.picture.pixel(at, y).green
  }
}

// A frame that's saved reads back equal, and is sent exactly as the original is.
pub fn frames_read_back(frame: Frame) -> Bool {
  claim result

  back = bytes.try_decode<Frame>(bytes.encode(frame)) else return false
  back == frame and back.encode() == frame.encode()
}

pub fn palettes_read_back(colors: Palette) -> Bool {
  claim result

  bytes.try_decode<Palette>(bytes.encode(colors)) == colors
}

// Whatever the bytes are, a frame or a palette that's read from them sends no pulse of its own.
pub proof fn nothing_read_looks_like_a_pulse(saved: [u8], index: u8, quarter: signal.Phase) {
  claim if bytes.try_decode<Frame>(saved) is some(frame) { signal.has_clean_pulses(frame.encode()) }
  claim if bytes.try_decode<Palette>(saved) is some(colors) {
    colors.entries[index].level(quarter) >= 40
  }
}
