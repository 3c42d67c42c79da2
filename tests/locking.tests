// When the set is locked, and how it locks on again. noise.tests has how it does through noise.

import oldtv { Frame, Television }
import ./helpers { bar, picture_from_signal, random_frame, rgb }

// Returns where the bar's white row is shown.
fn bar_row(set: Television) -> Int? {
  for y in 0..240 {
    if set.picture.pixel(320, y) == rgb(255, 255, 255) { return y }
  }

  none
}

fn watching_the_bar() -> Television {
  var set = Television.new()
  set.watch(bar())
  expect set.is_locked() and bar_row(set) == 120
  set
}

fn without_lines(first: Int, count: Int) -> List<u8> {
  var samples = bar().encode()
  samples.remove_range(first * 912, (first + count) * 912)
  samples
}

test "silence at level 0 and then the middle of a frame doesn't lock a new set" {
  var set = Television.new()
  set.receive(List.filled(9120, u8(0)))
  set.receive(bar().encode()[100 * 912..250 * 912])
  expect bar_row(set) == 30 and not set.is_locked()
}

test "after four or five lost lines, the next frame is too high, and the set isn't locked" {
  (lost, row) = each((4, 119), (5, 118))
  var set = watching_the_bar()
  set.receive(without_lines(200, lost))
  set.watch(bar())
  expect bar_row(set) == row and not set.is_locked()
  set.watch(bar())
  expect bar_row(set) == 120 and set.is_locked()
}

test "three lost lines don't disturb the lock" {
  var set = watching_the_bar()
  set.receive(without_lines(200, 3))
  expect bar_row(set) == 120 and set.is_locked()
  for _ in 0..2 {
    set.watch(bar())
    expect bar_row(set) == 120 and set.is_locked()
  }
}

test "on a clean signal, the set is locked after every line" {
  var set = watching_the_bar()
  for line in bar().encode().chunks(912) {
    set.receive(line)
    expect set.is_locked()
  }
}

test "a short second or third pulse loses the lock for that frame, though the picture is in place" {
  var set = watching_the_bar(), samples = bar().encode()
  line = each(2, 1)
  samples[line * 912 + 64..line * 912 + 848].fill(80)
  for number, part in samples.chunks(912).list() {
    // A line is scanned when the next one arrives.
    set.receive(part)
    expect set.is_locked() == (number <= line)
  }

  expect bar_row(set) == 120 and set.frames_scanned == 2
  set.watch(bar())
  expect bar_row(set) == 120 and set.is_locked()
}

test "after any run of lost lines, the next frame is locked just if it's in place" {
  (first, lost) = (each(3, 130), each(0..=20))
  var set = watching_the_bar()
  set.receive(without_lines(first, lost))
  set.watch(bar())
  expect set.is_locked() == (set.picture == watching_the_bar().picture)
}

test "a brief dropout or a few lost samples can roll the picture, which then comes back" {
  var set = watching_the_bar(), samples = bar().encode()
  if each(true, false) {
    samples[259 * 912 + 880..259 * 912 + 896].fill(0)
  } else {
    samples.remove_range(100 * 912 + 400, 100 * 912 + 441)
  }

  set.receive(samples)
  for _ in 0..19 {
    set.watch(bar())
    expect not set.is_locked() and set.picture != watching_the_bar().picture
  }

  set.watch(bar())
  expect set.is_locked() and bar_row(set) == 120
}

test "a short silence at level 0 passes for a long pulse, but only until the next line is scanned" {
  var set = Television.new()
  samples = bar().encode()
  set.receive(List.filled(500, u8(0)))
  set.receive(samples[99 * 912 + 500..101 * 912])
  expect set.is_locked()
  set.receive(samples[101 * 912..102 * 912])
  expect not set.is_locked()
}

test "a frame's ordinary lines don't lock a new set" {
  var set = Television.new()
  set.receive(random_frame(1).encode()[3 * 912 + 780..60 * 912])
  expect not set.is_locked()
}

// At each of these, an ordinary pulse comes just where a long one would still be low.
test "a new set that's tuned in to the middle of a frame isn't locked before the next one" {
  var set = Television.new()
  set.receive(random_frame(3).encode()[100 * 912 + each(752, 780, 800)..])
  expect not set.is_locked()
}

test "after a jump, a set can be locked while its picture is out of place" {
  samples = random_frame(3).encode()
  var set = Television.new()
  set.receive(samples[..100 * 912])
  set.receive(samples[..50 * 912])
  expect set.is_locked()
    and set.picture.rgba[120 * 2560..121 * 2560]
      == picture_from_signal(samples).rgba[20 * 2560..21 * 2560]
}

test "after a jump, a locked picture can be out of place for the console's whole next frame" {
  var set = watching_the_bar()
  set.receive(bar().encode()[..10 * 912])
  set.watch(bar())
  expect bar_row(set) == 130 and set.is_locked() and set.frames_scanned == 2
  set.watch(bar())
  expect bar_row(set) == 120 and set.is_locked() and set.frames_scanned == 3
}

test "the set locks on again after a break in the signal" {
  samples = random_frame(3).encode()
  var set = Television.new()
  set.receive(samples[..100_000])
  set.receive(List.filled(180_001, u8(80)))
  expect not set.is_locked()

  for _ in 0..5 { set.receive(samples) }
  expect set.is_locked() and set.picture == picture_from_signal(samples)
}

test "a signal that's a few samples late gives the same picture" {
  samples = random_frame(1).encode()
  late = concat([samples[..9000], samples[9000 - each(1..=4)..]])
  expect picture_from_signal(late) == picture_from_signal(samples)
}
