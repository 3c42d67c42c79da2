// Times one frame through each path. At sixty frames a second, there are 16.7 ms for one.

import oldtv { Filter, Frame, Television }
import random
import extra/timing

// Noise in all 256 colors, with an alternating wave, is the hardest case for the tables' cache.
fn noise(seed: u64, colors: Int) -> Frame {
  require 1 <= colors <= 256

  var rng = random.new(seed), frame = Frame.new()
  for y in 0..oldtv.frame_height {
    for x in 0..oldtv.frame_width { frame.rows[y].pixels[x] = u8(rng.below(colors)) }
  }

  frame.alternate_wave()
  frame
}

// Returns a pixel, so that the work can't be left out.
fn watch(edit set: Television, frame: Frame) -> oldtv.Rgb {
  set.watch(frame)
  set.picture.pixel(320, 120)
}

fn main() {
  few_colors = timing.inputs([noise(1, 16), noise(2, 16)])
  frames = [noise(1, 256), noise(2, 256)]
  all_colors = timing.inputs(frames)
  signals = timing.inputs(frames.map(frame => frame.encode()))

  report = timing.run((edit bench) => {
    bench.time("encode", all_colors, frame => frame.encode())
    for filter in Filter.all {
      var set = Television.new(filter)
      bench.time("receive, {filter.name}", signals, samples => {
        set.receive(samples)
        set.picture.pixel(320, 120)
      })

      bench.time("watch, {filter.name}, 16 colors", few_colors, frame => watch(edit set, frame))
      bench.time("watch, {filter.name}, 256 colors", all_colors, frame => watch(edit set, frame))
    }
  })

  Console.print(report.text())
}
