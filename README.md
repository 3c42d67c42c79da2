# oldtv
An invented console's color signal, and the television that decodes it, as a Stet package. You give it rows of palette indexes, and it gives you the viewer's picture, in which fine stripes turn into false colors and dithering melts.

Add it to your program with `stet add PATH/TO/oldtv retro/oldtv`.

```stet
import retro/oldtv { Frame, Television }

fn main() {
  // Draw stripes of two grays, one pixel wide.
  var frame = Frame.new()
  for y in 0..oldtv.frame_height {
    for x in 0..oldtv.frame_width {
      frame.rows[y].pixels[x] = oldtv.color_index(0, if x % 2 == 0 { 9 } else { 6 })
    }
  }

  var set = Television.new(:notch)
  set.watch(frame)
  Console.print("{set.picture.pixel(320, 120)}")  // Purple: 161, 96, 180

  // Or go through the signal, and spoil it on the way. This takes out the timing pulses.
  samples = frame.encode().map(level => if level == oldtv.pulse_level { oldtv.black_level } else { level })
  for _ in 0..2 { set.receive(samples) }
  Console.print("{set.picture.pixel(320, 120)} {set.is_locked()}")  // Gray, and false
}
```

For a demo, run `stet build demo/main.stet -o tmp/demo && tmp/demo tmp/pictures`. It saves six BMP pictures of a sunset, whose balloon is drawn only in gray.

## Using it
| Call | What it does |
|-|-|
| `Frame.new()`, `Frame.from_indexes(bytes)` | Makes a frame of 320 x 240 palette indexes. Each of its `rows` has `pixels`, `has_burst` and `is_flipped`. A row without a burst, which is its color reference, is shown in gray. |
| `color_index(hue, brightness)`, `color_of(index)` | The palette has 16 hues, of which 0 is gray, at 16 brightnesses. Every byte is a color. |
| `frame.alternate_wave(frame_number)` | Flips the color wave on every other row. |
| `frame.encode()` | Returns the signal, a byte for each sample. |
| `Television.new(filter)` | Makes a set with a `:notch` or `:comb` filter. You can change `set.filter` later. |
| `set.receive(samples)` | Filters any signal sample by sample, in pieces of any size. |
| `set.watch(frame)` | Does exactly what `receive(frame.encode())` does, from precomputed tables. A set that's out of step filters the samples until it has locked on again. |
| `set.picture` | The screen: 640 x 240 pixels, as `rgba` bytes or by `pixel(x, y)`. Show each row twice. |
| `set.is_locked()`, `set.frames_scanned` | Whether the set is following the pulses, and how many pictures it has finished. |

The color wave is exactly two pixels long, so patterns of single pixels come out like this:

| | Upright stripes | A checkerboard |
|-|-|-|
| Notch | One false color | Melts, with opposite tints on alternate rows |
| Comb | One false color | Stays as fine dots |
| Notch, alternating wave | Melt, with opposite tints on alternate rows | One false color |
| Comb, alternating wave | Stay as fine lines | One false color |

## The signal and the set
A frame has 262 lines of 912 samples. Pulses are at level 0, black at 80 and white at 208. A line has its pulse at samples 0..64, its burst at 76..140 and its picture at 200..840. Lines 0..3 have a long pulse that starts the frame, and lines 19..259 carry the picture. A color rides on its brightness `y` as `u * cosine + v * sine`, on a wave of four samples. The burst is the cosine, 32 high.

- **Lines.** A pulse is a fall to 16 samples that are all below 40. A line ends at the first pulse that's 872 to 916 samples from its start, or else after 916.
- **Frames.** A frame ends at a long pulse once 259 lines have been scanned, or else after 276. A long pulse is one that's still low at samples 160..176.
- **Color.** The burst sets the line's phase, to the nearest sample. If it has less than half its strength, or no pulse started the line, the line is gray.
- **Filters.** `u` and `v` are the signal times each wave, smoothed by a mean of 8 samples and then of 4. A comb takes the mean of those and the row above's, if both rows have a burst. `y` is the signal less that color's wave, softened by weights of 1, 2 and 1.
- **Pixels.** Red, green and blue are twice `y + 1.25v`, `y - 0.5u - 0.75v` and `y + 2u`. It's all done in integers, and rounded once.

## Speed
Sixty frames a second allows 16.7 ms for each. These are a frame's times on one core of a shared 2.1 GHz Xeon with AVX-512, for noise in all 256 colors, through either filter. To measure your own, run `stet build bench/main.stet -o tmp/bench && tmp/bench`.

| | A frame takes |
|-|-|
| `watch` | 0.09 ms, and less where there are flat areas, dithers or runs of one tile |
| `encode` | 0.02 ms |
| `receive` | 0.07 ms |
| `receive`, if every line's pulse is moved by an odd number of samples | 0.6 ms |
| `receive`, one sample at a time | 2.2 ms |

bench/game.stet plays ten minutes of a game, with some noise and breaks in the signal, and reads every picture back. That takes 3.4 s and 1.6 MB, or 5.2 s with only AVX2.

## What's proved
- No frame or signal can make an index, a shift or a sum go wrong, short of overflowing the count of frames. That leaves out the 16-bit sums of `watch`'s tables, which are allowed to wrap along the way, and are tested. The coordinates that you give `pixel`, and the arguments of `color_index`, are checked at run time.
- The set finds no color reference on a line that's flat where its burst should be, or that no pulse started. A row that's drawn without a reference is gray. Passing the first result on to the drawing is only tested, and so are the gray rows of `watch`.
- Whatever the signal, a scan takes 840 to 916 samples, and a frame isn't cut short before the bottom of the picture. While no sample is below 40, the beam keeps its own pace of 916 samples and 276 lines, and isn't locked.
- Whatever a row holds, its line has no sample below 40 outside its own pulse.
- A frame's signal always has the same size, and `from_indexes` refuses exactly the wrong sizes.

## What's only tested
- `watch` gives the same pixels, and leaves the same set, as `receive`. That's compared on random frames, on every palette index alone, on rows that nearly repeat, and after breaks in the signal. Another test works out the worst row for the tables' 16-bit sums, and shows that it fits.
- The vector code in `receive` and `encode` gives what the plain versions beside it do. That's compared on random lines and rows, at every phase, and on the widest swings.
- `receive` agrees with a plain model of the section above, on a sample of each row's pixels, for clean, noisy and spliced signals and for static. It makes no difference how a signal is cut up.
- The set locks on within 22 frames, wherever it joins a signal.
- Flat areas keep their palette colors, stripes turn into false colors, and dithering melts.

Speed is measured by the benchmarks, and no test checks it.
