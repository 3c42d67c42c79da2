// Prints how many microseconds a frame takes on each path, and then a checksum of the pictures.
// test/pace.sh runs this as native code, Wasm and JavaScript.

import oldtv { Filter, Frame, Television, samples_per_frame }
import ./loads { give_each_row_a_palette, noise, random_colors, with_early_pulses }

const rounds = 6
const frames_per_round = 5

type Path = watch | receive | odd_phase | single_samples

// Every path but the first has to make its signal too.
fn show(edit set: Television, frame: Frame, path: Path) {
  match path {
    :watch => set.watch(frame)
    :receive => set.receive(frame.encode())
    :odd_phase => set.receive(with_early_pulses(frame.encode()))
    :single_samples => for sample in frame.encode().chunks(1) { set.receive(sample) }
  }
}

// The best round is the one that other programs disturbed least.
fn time_a_frame(edit set: Television, frame: Frame, path: Path) -> Duration {
  var best = 1h
  for _ in 0..rounds {
    start = Clock.monotonic()
    for _ in 0..frames_per_round { show(edit set, frame, path) }
    best = min(best, Clock.monotonic() - start)
  }

  best / frames_per_round
}

// This is the mean of a whole second's frames, and includes making their palettes.
fn time_new_palettes(edit set: Television, take frame: Frame, path: Path) -> Duration {
  colors = random_colors(256 * oldtv.frame_height + 60)
  start = Clock.monotonic()
  for number in 0..60 {
    give_each_row_a_palette(edit frame, colors[number..])
    show(edit set, frame, path)
  }

  (Clock.monotonic() - start) / 60
}

fn add_picture(edit checksum: u32, set: Television) {
  for byte in set.picture.rgba { checksum = checksum *% 31 +% u32(byte) }
}

fn main() {
  var frame = noise(1, 256), checksum: u32 = 0
  for y in 0..oldtv.frame_height by 16 { frame.rows[y].has_burst = false }
  for path in Path.all {
    for filter in Filter.all {
      var set = Television.new(filter)
      Console.print("{time_a_frame(edit set, frame, path).micros()} us {path.name} {filter.name}")
      add_picture(edit checksum, set)
    }
  }

  for path in [Path.watch, :receive] {
    for filter in Filter.all {
      var set = Television.new(filter)
      time = time_new_palettes(edit set, frame, path)
      Console.print("{time.micros()} us new_palettes {path.name} {filter.name}")
      add_picture(edit checksum, set)
    }
  }

  // A border takes a frame off the table-driven path, and is sent in each row's own palette.
  frame.border = 0x18
  for filter in Filter.all {
    var set = Television.new(filter)
    Console.print("{time_a_frame(edit set, frame, :watch).micros()} us border {filter.name}")
    add_picture(edit checksum, set)

    time = time_new_palettes(edit set, frame, :watch)
    Console.print("{time.micros()} us new_palettes border {filter.name}")
    add_picture(edit checksum, set)
  }

  Console.print("pictures {checksum}")
}
