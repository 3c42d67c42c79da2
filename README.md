# oldtv
An invented console's color signal, and the television that decodes it, as a Stet package. You give it rows of palette indexes, and it gives you the viewer's picture, in which fine stripes turn into false colors and dithering melts.

Add it to your program with `stet add PATH/TO/oldtv retro/oldtv`.

```stet
import retro/oldtv { Frame, Television }

fn main() {
  // Draw stripes of two grays, one pixel wide.
  var frame = Frame.new()
  for y in 0..oldtv.frame_height {
    for x in 0..oldtv.frame_width {
      frame.rows[y].pixels[x] = oldtv.color_index(0, if x % 2 == 0 { 9 } else { 6 })
    }
  }

  var set = Television.new(:notch)
  set.watch(frame)
  Console.print("{set.picture.pixel(320, 120)}")  // Purple: 161, 96, 180

  // Or go through the signal, and spoil it on the way. This takes out the timing pulses.
  samples = frame.encode().map(level => if level == oldtv.pulse_level { oldtv.black_level } else { level })
  for _ in 0..2 { set.receive(samples) }
  Console.print("{set.picture.pixel(320, 120)} {set.is_locked()}")  // Gray, and false
}
```

A frame can also bring its own colors, and each row can have a different palette.

```stet
import retro/oldtv { Frame, Palette, Rgb, Television }

fn main() {
  // Every pixel of a new frame has index 0. For finished art, use `Frame.from_rgba(bytes)`.
  var frame = Frame.new()
  var palette = Palette.from_colors([Rgb { red: 255, green: 0, blue: 0 }])
  frame.set_palette(palette)

  // Below a water line, the same index is blue. The rows above it keep the palette as it was.
  palette.set(0, Rgb { red: 41, green: 173, blue: 255 })
  frame.set_rows_palette(130, 239, palette)

  var set = Television.new(:notch)
  set.watch(frame)
  Console.print("{set.picture.pixel(320, 129)}")  // 255, 0, 2
  Console.print("{set.picture.pixel(320, 130)}")  // 42, 174, 254, which is palette.color_of(0)
}
```

A scene that reaches the side of the picture fades into the black beside it, with a colored fringe. A border sends one of the frame's indexes there instead.

```stet
import retro/oldtv { Frame, Palette, Rgb, Television }

fn main() {
  var frame = Frame.new(), set = Television.new(:notch)
  frame.set_palette(Palette.from_colors([Rgb { red: 41, green: 173, blue: 255 }]))
  set.watch(frame)
  Console.print("{set.picture.pixel(0, 120)}")  // A purple fringe: 65, 83, 199

  frame.border = 0  // Set it to none to take it away.
  set.watch(frame)
  Console.print("{set.picture.pixel(0, 120)}")  // 42, 174, 254, like the rest of the sky
}
```

A frame can be saved in Stet's standard binary format, alone or in a record of your own, and so can a palette.

```stet
import bytes { Bytes }
import retro/oldtv { Frame, Palette, Rgb }

data Save is Bytes { level: Int, frame: Frame }

fn main() {
  var frame = Frame.new()
  frame.set_palette(Palette.from_colors([Rgb { red: 41, green: 173, blue: 255 }]))
  frame.border = 0

  saved = bytes.encode(Save { level: 3, frame })
  if bytes.try_decode<Save>(saved) is some(save) {
    Console.print("{save.frame == frame}")  // true
  } else {
    Console.print("That isn't a saved game.")
  }
}
```

For a demo, run `stet build demo/main.stet -o tmp/demo && tmp/demo tmp/pictures`. It saves six BMP pictures of a sunset, whose balloon is drawn only in gray, and one of a harbor in its own colors, with a change of palette at the water line and a border in its sky's index.

## Using it
| Call | What it does |
|-|-|
| `Frame.new()`, `Frame.from_indexes(bytes)` | Makes a frame of 320 x 240 palette indexes. Each of its `rows` has `pixels`, `has_burst` and `is_flipped`. A row without a burst, which is its color reference, is shown in gray. |
| `color_index(hue, brightness)`, `color_of(index)` | The built-in palette has 16 hues, of which 0 is gray, at 16 brightnesses. Every byte is a color. A frame has it until it's given another. |
| `Frame.from_rgba(bytes)` | Makes a frame from finished art, row by row. Alpha is ignored. Its palette has the distinct colors, in the order that they first appear. It fails with `:wrong_size` or `:too_many_colors`. |
| `Palette.from_colors(colors)`, `Palette.built_in()` | Makes a palette from 1 to 256 `Rgb`s, with the remaining indexes black, or copies the built-in one. Any other count fails with `WrongColorCount`. |
| `palette.color_of(index)` | The color that a flat area is shown in. That's within 2 steps of the one that you gave. |
| `palette.set(index, color)`, `palette.copy_entry(index, source, source_index)` | Changes an entry. A copied one is sent exactly as its original is. A frame has its own copy of a palette, so give it the palette again to see the change. |
| `frame.set_palette(palette)`, `frame.set_rows_palette(first_row, last_row, palette)` | Gives a palette to every row, or to a range that includes both ends. A range that leaves the frame fails with `RowsOutsideFrame`, and changes nothing. A backward range inside the frame, such as 200 to 100, has no rows and changes nothing. |
| `frame.palette_of(y)` | Returns a copy of a row's palette. |
| `frame.border` | One palette index for the whole frame, or `none`, as it is until you set it. It's sent beside each row, in that row's palette. The picture is still 640 x 240, so a border only shows in the six pixels at each side, or when the picture leans. |
| `frame.alternate_wave(frame_number)` | Flips the color wave on every other row. |
| `frame.encode()` | Returns the signal, a byte for each sample. |
| `bytes.encode(frame)`, `bytes.try_decode<Frame>(saved)` | Saves a frame with its rows, palettes and border, and reads it back. The same goes for a `Palette`. A frame that was given no palette still has none, and takes 78 KB. One that was takes up to 450 KB, since each row's palette is written out. Reading gives `none` for bytes that don't hold a sound frame or palette, such as ones that are cut short, have the wrong number of rows, or have a color whose wave would fall as low as a pulse. There's no checksum, so damage that leaves a sound frame isn't noticed. |
| `Television.new(filter)` | Makes a set with a `:notch` or `:comb` filter. You can change `set.filter` later. |
| `set.receive(samples)` | Filters any signal sample by sample, in pieces of any size. |
| `set.watch(frame)` | Does exactly what `receive(frame.encode())` does, from precomputed tables. A set that's out of step filters the samples until it has locked on again, and so does any set for a frame that was given a palette or has a border. |
| `set.picture` | The screen: 640 x 240 pixels, as `rgba` bytes or by `pixel(x, y)`. Show each row twice. |
| `set.is_locked()`, `set.frames_scanned` | Whether the set is following the pulses and has found the start of its frame, by the rule under "Lock" below, and how many pictures it has finished. A jump in the middle of a frame can still leave a locked picture out of place until that frame ends. |

The color wave is exactly two pixels long, so patterns of single pixels come out like this:

| | Upright stripes | A checkerboard |
|-|-|-|
| Notch | One false color | Melts, with opposite tints on alternate rows |
| Comb | One false color | Stays as fine dots |
| Notch, alternating wave | Melt, with opposite tints on alternate rows | One false color |
| Comb, alternating wave | Stay as fine lines | One false color |

## The signal and the set
A frame has 262 lines of 912 samples. Pulses are at level 0, black at 80 and white at 208. A line has its pulse at samples 0..64, its burst at 76..140 and its picture at 200..840. Lines 0..3 have a long pulse that starts the frame, and lines 19..259 carry the picture. A color rides on its brightness `y` as `u * cosine + v * sine`, on a wave of four samples. The burst is the cosine, 32 high.

The rest of a line is black, unless it carries a row and the frame has a border. Then each of those samples is what a pixel of the border's index would send there, in the row's palette and with its flip. There are two exceptions. A row with no burst sends only the border's `y` at 76..140, since the set would take a wave there for a burst. And the last four samples, 908..912, are always black, so that noise can't start the next pulse early.

Your own color R, G, B is sent as `y = (12R + 20G + 5B) / 74`, `u = (B - 2y) / 4` and `v = (R - 2y) * 2 / 5`. Each is rounded to the nearest whole number, halves upward, and `u` and `v` use the rounded `y`.

- **Lines.** A pulse is a fall to 16 samples that are all below 40. A line ends at the first pulse that's 872 to 916 samples from its start, or else after 916.
- **Frames.** A frame ends at a long pulse once 259 lines have been scanned, or else after 276. A long pulse is one that's still low at samples 160..176.
- **Lock.** The set is locked while a pulse starts its next line, in a frame that began with a long pulse. Once it scans the second or the third line of its frame, and that line wasn't started by a long pulse, it isn't locked for the rest of that frame, even if the picture is in place. Long pulses aren't looked for after that, so a jump in the middle of a frame can leave the picture out of place until the set ends that frame, by the rule above.
- **Color.** The burst sets the line's phase, to the nearest sample. If it has less than half its strength, or no pulse started the line, the line is gray.
- **Noise.** Up to 39 levels either way never moves a row of a steady picture. Each line's burst is judged alone. It withstands any noise of up to 15 levels either way. Evenly spread random noise can be larger. By calculation, at 30 levels a line with no burst flashes in color about once in 6 million, and at 39, once in 10,000, which is once in 40 frames of such lines. A line with a burst turns gray about a quarter as often.
- **Lost samples and dropouts.** Lost samples can bring a border or a picture into the burst's place, and so color a row that has no burst. A brief dropout or a few lost samples can roll the picture, just as missing pulses can. Sixteen samples at level 0 near the end of a frame, or 41 that are lost in its middle, can roll it for the next 19 frames.
- **Filters.** `u` and `v` are the signal times each wave, smoothed by a mean of 8 samples and then of 4. A comb takes the mean of those and the row above's, if both rows have a burst. `y` is the signal less that color's wave, softened by weights of 1, 2 and 1.
- **Pixels.** Red, green and blue are twice `y + 1.25v`, `y - 0.5u - 0.75v` and `y + 2u`. It's all done in integers, and rounded once.

## Speed
Sixty frames a second allows 16.7 ms for each. That has to hold natively and as Wasm, but not as JavaScript. These are a frame's times on one core of a shared Xeon, for noise in all 256 colors, through either filter. Wasm and JavaScript ran in node 22. To measure your own, run test/pace.sh.

| | AVX-512 | AVX2 | Wasm | JavaScript |
|-|-|-|-|-|
| `watch` | 0.07 ms | 0.1 ms | 0.7 ms | 11 ms |
| `encode` and `receive` | 0.07 ms | 0.1 ms | 0.5 ms | 8 ms |
| The same, if every line's pulse is moved by an odd number of samples | 0.4 ms | 0.4 ms | 0.7 ms | 11 ms |
| The same, one sample at a time | 1.1 ms | 1.2 ms | 2.3 ms | 15 to 17 ms |
| Making a new palette for every row, and then either path | 0.5 ms | 0.5 ms | 2.2 ms | 23 ms |

**In a browser or in node, build as Wasm.** JavaScript has no vector instructions, so it leaves little of a frame's time for your own work, and in the last two cases it may fall behind.

With a border, `watch` takes the time of `encode` and `receive`, and the border adds about 0.02 ms natively and up to 0.05 ms as Wasm.

`watch` takes less where there are flat areas, dithers or runs of one tile. bench/main.stet times each call more finely. bench/game.stet plays ten minutes of a game, with some noise and breaks in the signal, and reads every picture back. That takes 2.4 s and 1.6 MB, or 3.4 s with only AVX2.

## What's proved
These hold for every frame, palette, border and signal, and whatever the set was shown before.

- **`watch` does exactly what `receive(frame.encode())` does.** It gives the same pixels and leaves the same set. That rests on the tables' entries, each of which is checked when the package is built.
- **`receive` follows "The signal and the set", above,** to the last byte of the picture. The proof is against that section as it's written out in model.stet (pixels), timing.stet (the beam) and scanning.stet (the whole set). The odds under "Noise" are only calculated.
- **It makes no difference how a signal is cut into pieces.**
- **A line with no color reference is gray,** until the beam next draws that row. That's a line that no pulse started, or that has less than half of a burst in the burst's place.
- **With no pulses, the set keeps its own pace.** Once 932 samples have come with none below 40, and for as long as that lasts, each 276 lines of 916 samples finish one more picture, and the set isn't locked. Whatever the signal, a scan takes 872 to 916 samples, and a frame isn't cut short before the bottom of the picture.
- **A new set isn't locked until it has had a long pulse,** wherever it joins the signal.
- **Once its third line is scanned, the set is only locked in a frame that began with three long pulses.** In such a frame, it's locked whenever a pulse starts its next line.
- **Nothing can crash the set or hang it.** `watch` and `receive` always return, short of running out of memory, and no index, shift or sum in the package can go wrong.

The next rules are about a clean signal, which is one that you `watch`, or `receive` just as `encode` made it. They don't cover one that you've spoiled.

- **Nothing that you draw looks like a pulse.** `encode` lays out each line as described above, border and all. No sample is below 40 outside its line's own pulse.
- **The set locks on again,** whatever it was shown before. By the 21st whole frame in a row, it's locked, is in step, and shows what a new set would.

A set is *in step* when it's new, or has just scanned a whole clean frame from its first line. Being locked isn't enough. These hold for a clean signal, on a set that's in step. A *frame pixel* is one that you draw, and is two of the picture's pixels wide.

- **The set stays in step,** whatever the palettes and the border. If a frame was given no palette and has no border, `watch` draws it from the tables.
- **It stays locked throughout,** after every sample. A new set is locked from the first line that it scans.
- **A row without `has_burst` is gray.**
- **A flat area keeps its palette color.** A frame pixel is shown in its palette's `color_of` if its row has a burst, and its index goes on for three more to each side. Past the end of a row, the border's index counts, so that holds right up to the side of the picture. Under a comb, the row above has to send that color there too.
- **Dithering melts.** Under a notch, two indexes that take turns along a row are shown as one color, apart from three frame pixels at each end of the run.
- **Fine stripes turn into false colors.** Under a notch, two grays that are sent at different levels, and take turns along a row with a burst, aren't shown as gray, apart from three frame pixels at each end of the run.
- **A border changes no more than six of the picture's pixels at each side.**

These hold for a clean signal with noise added, whatever the palettes and the border. The set has to be in step before the first such frame, and any number of them may follow.

- **Noise of up to 39 levels either way never moves a row.** Each row is drawn from just the samples where the console put it, and the set is locked after each frame.
- **Noise of up to 15 never colors a row that has no burst.** Nor can it take a burst away or turn it.

The rest are about making and saving frames and palettes.

- **A frame has no border until you set one,** whether `new`, `from_indexes` or `from_rgba` made it. `set_palette`, `set_rows_palette` and `alternate_wave` keep the one that it has.
- **Your colors are sent by the formula above.** `palette.color_of` is within 2 steps of the color that you gave in each of red, green and blue, and a gray stays gray. `from_colors` refuses exactly the wrong counts. `set` and `copy_entry` change just their entry, and a copy equals its original.
- **A palette goes to just the rows that you name,** and leaves pixels, bursts and flips alone. `set_rows_palette` refuses exactly the ranges that have an end outside the frame, and then changes nothing.
- **`from_rgba` gives each pixel its own color's index,** in a palette of the distinct colors in the order that they first appear. It refuses exactly the wrong sizes and the art with over 256 colors.
- **`from_indexes` fills a frame row by row,** and refuses exactly the wrong sizes. `alternate_wave` flips the odd rows of an even frame and the even rows of an odd one, and changes nothing else.
- **A frame that you save reads back equal, and is sent exactly as the original is.** A palette reads back equal too.
- **Nothing that you can read back looks like a pulse,** whatever the bytes are.

proved.stet has the rules that take several calls to state, and proofs/ has the lemmas.

## What's checked as it runs
The coordinates that you give `pixel` and `palette_of`, the arguments of `color_index`, and that a frame whose `rows` or `palettes` you change still has 240 rows, and 240 palettes or none. `stet add` also mentions two calls of `panic`, which can only run while the package's tables are built.

## What's only tested
- The built-in palette's colors, and the levels that carry them. The proofs take that palette as it is.
- That the three files of the model say what this page does. A second plain model, which shares no code with the package, is compared with `receive` on a sample of each row's pixels, for clean, noisy and spliced signals and for static.
- Which color stripes or a dither turn into, and what a comb or an alternating wave makes of stripes and checkerboards.
- That noise which stays clear of the threshold doesn't stop a set that's out of step from locking on, and that it catches the next pulse after up to ten missing ones. With a border, locking on is tested through noise of 15 levels.
- That the border shows when the picture leans.
- The examples under "Lost samples and dropouts".
- Which bytes are refused, that a frame can be saved inside another program's record, and that one saved before there were palettes still opens.
- Sixty frames a second. test/pace.sh fails if a native or Wasm build takes over 16.7 ms on any row of the table above, or with a border, even in a new palette for every row. It also checks that all four builds draw the same pictures of that noise. The gate doesn't check JavaScript's times. bench/js-pace.sh, which is run by hand, checks all but the last two rows.
