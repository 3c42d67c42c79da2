// Plays ten minutes of a game through a set, and prints a checksum of all the pictures.

import oldtv { Filter, Frame, Television, samples_per_frame }
import random
import ./arcade { Game }

const second = 60
const minute = 60 * second

// Each frame's noise starts at a different place in this much more than it needs.
const spare_noise = 4096

// Where the time went. The rest is the game's own.
data Times {
  indexes: Duration = 0s,
  watch: Duration = 0s,
  encode: Duration = 0s,
  receive: Duration = 0s,
}

fn timed<T>(edit total: Duration, work: fn() -> T) -> T {
  start = Clock.monotonic()
  answer = work()
  total += Clock.monotonic() - start
  answer
}

simd fn add_noise(edit samples: [u8], noise: [i8]) {
  require noise.size == samples.size

  for at in 0..samples.size {
    samples[at] = u8((i16(samples[at]) + i16(noise[at])).clamp(0, 255))
  }
}

// Reads every byte of a picture. A byte counts differently in each row, and in each of 16 columns.
simd fn checksum(rgba: [u8]) -> u64 {
  var sums = [u32(0); 16], sums_of_sums = [u32(0); 16], at: Size = 0
  while at + 64 <= rgba.size {
    for lane in 0..16 { sums[lane] = sums[lane] +% rgba.load_le32(at + 4 * lane) }
    for lane in 0..16 { sums_of_sums[lane] = sums_of_sums[lane] +% sums[lane] }
    at += 64
  }

  var total: u64 = 0
  for sum in sums_of_sums { total = total *% 1_000_003 +% u64(sum) }
  total
}

fn play(filter: Filter, frames: Size, noise: [i8], edit times: Times) -> u64 {
  game = Game.new()
  var set = Television.new(filter), total: u64 = 0
  var indexes = List.filled(oldtv.frame_width * oldtv.frame_height, u8(0))
  for time in 0..frames {
    game.draw(time, edit indexes)
    var frame =
      timed(edit times.indexes, () => Frame.from_indexes(indexes) catch e { panic("{e}") })
    for y in arcade.status_top..oldtv.frame_height { frame.rows[y].has_burst = false }
    if filter is :comb { frame.alternate_wave(time) }

    if time / second % 10 == 9 {
      var samples = timed(edit times.encode, () => frame.encode())
      start = time * 61 % spare_noise
      add_noise(edit samples, noise[start..start + samples_per_frame])
      if time % minute == minute / 2 - 1 { samples.truncate(100_000 + time) }
      timed(edit times.receive, () => set.receive(samples))
    } else {
      timed(edit times.watch, () => set.watch(frame))
    }

    total = total *% 31 +% checksum(set.picture.rgba)
  }

  total
}

fn main() {
  var rng = random.new(2)
  noise = List.filled_by(samples_per_frame + spare_noise, _ => i8(rng.below(9) - 4))
  for filter in Filter.all {
    var times = Times {}
    Console.print("{filter.name}: {play(filter, 5 * minute, noise, edit times)}")
    Log.line(
      "from_indexes {times.indexes.ms()} ms, watch {times.watch.ms()} ms, encode {times.encode.ms()} ms, receive {times.receive.ms()} ms"
    )
  }
}
