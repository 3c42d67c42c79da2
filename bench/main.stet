// Times one frame through each path. At sixty frames a second, there are 16.7 ms for one.

import oldtv { Filter, Frame, Television }
import extra/timing
import ./loads { noise, with_early_pulses }

// Returns a pixel, so that the work can't be left out.
fn watch(edit set: Television, frame: Frame) -> oldtv.Rgb {
  set.watch(frame)
  set.picture.pixel(320, 120)
}

// Hands a signal over in pieces, and returns a pixel.
fn receive(edit set: Television, samples: [u8], piece_size: Size) -> oldtv.Rgb {
  require piece_size > 0

  for piece in samples.chunks(piece_size) { set.receive(piece) }
  set.picture.pixel(320, 120)
}

fn main() {
  few_colors = timing.inputs([noise(1, 16), noise(2, 16)])
  frames = [noise(1, 256), noise(2, 256)]
  all_colors = timing.inputs(frames)
  signals = timing.inputs(frames.map(frame => frame.encode()))
  early_signals = timing.inputs(frames.map(frame => with_early_pulses(frame.encode())))

  report = timing.run((edit bench) => {
    bench.time("encode", all_colors, frame => frame.encode())
    for filter in Filter.all {
      var set = Television.new(filter)
      for size in [oldtv.samples_per_frame, oldtv.samples_per_line, 1] {
        bench.time(
          "receive, {filter.name}, {size} at a time",
          signals,
          samples => receive(edit set, samples, size),
        )
      }

      bench.time("watch, {filter.name}, 16 colors", few_colors, frame => watch(edit set, frame))
      bench.time("watch, {filter.name}, 256 colors", all_colors, frame => watch(edit set, frame))

      var shifted = Television.new(filter)
      bench.time(
        "receive, {filter.name}, odd phase",
        early_signals,
        samples => receive(edit shifted, samples, oldtv.samples_per_frame),
      )
    }
  })

  Console.print(report.text())
}
