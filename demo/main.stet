// Saves pictures of a scene in the built-in palette, and of one in its own colors.

import cli
import io
import oldtv { Filter, Frame, Picture, Television }
import random
import ./bitmap
import ./harbor
import ./scene

// Saves six pictures of a sunset, and one of a harbor, in a folder.
data Options { folder: cli.File }

Options is cli.Cli { folder as "FOLDER" }

fn watch(frame: Frame, filter: Filter) -> Picture {
  var set = Television.new(filter)
  set.watch(frame)
  set.picture
}

// A signal is a list of bytes, which can be spoiled in any way before the set gets it.
fn receive_with_noise(frame: Frame) -> Picture {
  var rng = random.new(1), set = Television.new()
  set.receive(frame.encode().map(level => u8((level + rng.below(41) - 20).clamp(0, 255))))
  set.picture
}

fn receive_with_lost_pulses(frame: Frame) -> Picture {
  var samples = frame.encode(), set = Television.new()
  for edit level in samples[90 * oldtv.samples_per_line..100 * oldtv.samples_per_line] {
    if level == oldtv.pulse_level { level = oldtv.black_level }
  }

  set.receive(samples)
  set.picture
}

fn save(path: Path, picture: Picture) {
  io.save(path, bitmap.encode((x, y) => picture.pixel(x, y)))
}

fn main() -> u8 {
  options = cli.read<Options>("demo") catch e { return cli.report(e) }
  folder = options.folder.path()
  io.make_folders(folder)

  var frame = scene.sunset()
  sharp = bitmap.encode((x, y) => oldtv.color_of(frame.rows[y].pixels[x / 2]))
  io.save("{folder}/1-as-drawn.bmp", sharp)
  save("{folder}/2-notch.bmp", watch(frame, :notch))
  save("{folder}/3-noise.bmp", receive_with_noise(frame))
  save("{folder}/4-lost-pulses.bmp", receive_with_lost_pulses(frame))

  frame.alternate_wave()
  save("{folder}/5-notch-alternating.bmp", watch(frame, :notch))
  save("{folder}/6-comb-alternating.bmp", watch(frame, :comb))

  save("{folder}/7-own-colors.bmp", watch(harbor.buoy(), :notch))
  0
}
