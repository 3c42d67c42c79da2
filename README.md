# oldtv
This Stet package shows pixel art as it would look through a game console on an old television. You give it a frame of 320 x 240 pixels. An invented console turns that into a color signal, a simulated set decodes it, and you get the viewer's picture, in which fine stripes turn into false colors and dithering melts. It's fast enough to do that sixty times a second.

## From art to a picture
Add the package to your program with `stet add PATH/TO/oldtv retro/oldtv`. Then make a frame from your art, have a set watch it, and read the set's picture.

```stet
import retro/oldtv { Frame, Television }

fn main() {
  // Art has red, green, blue and alpha for each pixel. This is a blue sky over a gray fence, whose
  // stripes are one pixel wide.
  var art = List<u8>()
  for y in 0..oldtv.frame_height {
    for x in 0..oldtv.frame_width {
      gray: u8 = if x % 2 == 0 { 154 } else { 102 }
      art.extend(if y < 120 { [41, 173, 255, 255] } else { [gray, gray, gray, 255] })
    }
  }

  var set = Television.new(:notch)
  set.watch(Frame.from_rgba(art))
  Console.print("sky: {set.picture.pixel(320, 60)}")
  Console.print("fence: {set.picture.pixel(320, 180)}")
}
```

It prints this. The sky has kept its color, and the gray fence has turned purple.

```text
sky: Rgb { red: 42, green: 174, blue: 254 }
fence: Rgb { red: 161, green: 96, blue: 180 }
```

The whole picture is in `set.picture.rgba`, which has four bytes for each of 640 x 240 pixels. Show each row twice to give it its proper shape. For a game, keep one set and have it watch each frame in turn.

To see some pictures, run `stet build demo/main.stet -o tmp/demo && tmp/demo tmp/pictures`. It saves six BMP pictures of a sunset, whose balloon is drawn only in gray, and one of a harbor in its own colors, with a change of palette at the water line and a border in its sky's index.

## Frames
A frame holds a palette index for each pixel. Each of its `rows` has `pixels`, `has_burst` and `is_flipped`, which you can change. The *burst* is a row's color reference, and a row without one is shown in gray.

| Call | What it does |
|-|-|
| `Frame.new()` | Makes a black frame, in which every index is 0. |
| `Frame.from_indexes(bytes)` | Makes a frame from 320 x 240 indexes, row by row. |
| `Frame.from_rgba(bytes)` | Makes a frame and its palette from finished art, row by row. |
| `frame.alternate_wave(frame_number)` | Flips the color wave on every other row. |
| `frame.encode()` | Returns the signal, which has a byte for each sample. |

`from_rgba` ignores alpha. Its palette has the art's distinct colors, in the order that they first appear. It fails with `:wrong_size`, or with `:too_many_colors` if there are over 256. `from_indexes` fails with `WrongSize`.

### Palettes
A frame has the built-in palette until it's given another. That one has 16 hues, of which 0 is gray, at 16 brightnesses, so every byte is a color. Each row can have a different palette.

```stet
import retro/oldtv { Frame, Palette, Rgb, Television }

fn main() {
  var frame = Frame.new()
  var palette = Palette.from_colors([Rgb { red: 255, green: 0, blue: 0 }])
  frame.set_palette(palette)

  // Below a water line, the same index is blue. The rows above it keep the palette as it was.
  palette.set(0, Rgb { red: 41, green: 173, blue: 255 })
  frame.set_rows_palette(130, 239, palette)

  var set = Television.new(:notch)
  set.watch(frame)
  Console.print("above: {set.picture.pixel(320, 129)}")
  Console.print("below: {set.picture.pixel(320, 130)}")
}
```

```text
above: Rgb { red: 255, green: 0, blue: 2 }
below: Rgb { red: 42, green: 174, blue: 254 }
```

| Call | What it does |
|-|-|
| `color_index(hue, brightness)` | Returns an index of the built-in palette. |
| `color_of(index)` | Returns the color that a built-in index is shown in. |
| `Palette.built_in()` | Returns a copy of the built-in palette. |
| `Palette.from_colors(colors)` | Makes a palette from 1 to 256 `Rgb`s. |
| `palette.color_of(index)` | Returns the color that a flat area of an index is shown in. |
| `palette.set(index, color)` | Changes an entry. |
| `palette.copy_entry(index, source, source_index)` | Copies an entry, so that it's sent exactly as its original is. |
| `frame.set_palette(palette)` | Gives a palette to every row. |
| `frame.set_rows_palette(first_row, last_row, palette)` | Gives a palette to a range of rows, including both ends. |
| `frame.palette_of(y)` | Returns a copy of a row's palette. |

- `from_colors` leaves the remaining indexes black. With no colors or over 256, it fails with `WrongColorCount`.
- A color is shown within 2 steps of the one that you gave, in each of red, green and blue.
- A frame has its own copy of a palette, so give it the palette again to see a change.
- A range of rows that leaves the frame fails with `RowsOutsideFrame`, and changes nothing. A backward range inside the frame, such as 200 to 100, has no rows and changes nothing.

### Borders
A scene that reaches the side of the picture fades into the black beside it, with a colored fringe. A border sends one of the frame's indexes there instead.

```stet
import retro/oldtv { Frame, Palette, Rgb, Television }

fn main() {
  var frame = Frame.new(), set = Television.new(:notch)
  frame.set_palette(Palette.from_colors([Rgb { red: 41, green: 173, blue: 255 }]))
  set.watch(frame)
  Console.print("no border: {set.picture.pixel(0, 120)}")

  frame.border = 0
  set.watch(frame)
  Console.print("border: {set.picture.pixel(0, 120)}")
}
```

```text
no border: Rgb { red: 65, green: 83, blue: 199 }
border: Rgb { red: 42, green: 174, blue: 254 }
```

`frame.border` is one index for the whole frame, and is sent beside each row in that row's palette. It's `none` until you set it, and you can set it to `none` again. The picture is still 640 x 240, so a border only shows in the six pixels at each side, or when the picture leans.

### Saving
A frame can be saved in Stet's standard binary format, with its rows, palettes and border. You can save it alone or in a record of your own, and the same goes for a palette.

```stet
import bytes { Bytes }
import retro/oldtv { Frame }

data Save is Bytes { level: Int, frame: Frame }

fn main() {
  frame = Frame { ..Frame.new(), border: 24 }
  saved = bytes.encode(Save { level: 3, frame })
  if bytes.try_decode<Save>(saved) is some(save) {
    Console.print("same frame: {save.frame == frame}")
  } else {
    Console.print("That isn't a saved game.")
  }
}
```

```text
same frame: true
```

A frame that was given no palette still has none when it's read back, and takes 78 KB. One that was given any takes up to 450 KB, since each row's palette is written out.

Reading gives `none` for bytes that don't hold a sound frame or palette, such as ones that are cut short, have the wrong number of rows, or have a color whose wave would fall as low as a timing pulse. There's no checksum, so damage that leaves a sound frame isn't noticed.

## The television
| Call | What it does |
|-|-|
| `Television.new(filter)` | Makes a set with a `:notch` or a `:comb` filter. |
| `set.filter` | Holds the filter, which you can change at any time. |
| `set.watch(frame)` | Shows a frame, exactly as `receive(frame.encode())` would. |
| `set.receive(samples)` | Filters any signal sample by sample, in pieces of any size. |
| `set.picture` | Holds the screen, which you read as `rgba` bytes or by `pixel(x, y)`. |
| `set.is_locked()` | Says whether the set is following the signal, by the rule under "Lock" below. |
| `set.frames_scanned` | Counts the pictures that the set has finished. |

A set is *in step* when it's new, or has just scanned a whole clean frame from its first line. A *clean* frame or signal is one that you `watch`, or `receive` just as `encode` made it. So a set that only ever watches frames is always in step.

While the set is in step, `watch` draws from precomputed tables, unless the frame was given a palette or has a border. Otherwise it filters the samples, and the pixels are the same either way.

### Filters
The filter is how the set tells color from brightness. A notch looks at one row, and a comb compares it with the row above. The color wave is exactly two pixels long, so patterns of single pixels come out like this:

| | Upright stripes | A checkerboard |
|-|-|-|
| Notch | One false color | Melts, with opposite tints on alternate rows |
| Comb | One false color | Stays as fine dots |
| Notch, alternating wave | Melt, with opposite tints on alternate rows | One false color |
| Comb, alternating wave | Stay as fine lines | One false color |

### Spoiling a signal
A signal is a list of bytes, so you can spoil it before the set receives it. This takes out the timing pulses, and the set loses its lock and its color.

```stet
import retro/oldtv { Frame, Television, black_level, pulse_level }

fn main() {
  var frame = Frame.new(), set = Television.new(:notch)
  for edit row in frame.rows { row.pixels.fill(oldtv.color_index(5, 8)) }
  clean = frame.encode()
  set.receive(clean)
  Console.print("clean: {set.picture.pixel(320, 120)}, locked: {set.is_locked()}")

  spoiled = clean.map(level => if level == pulse_level { black_level } else { level })
  for _ in 0..2 { set.receive(spoiled) }
  Console.print("spoiled: {set.picture.pixel(320, 120)}, locked: {set.is_locked()}")
}
```

```text
clean: Rgb { red: 236, green: 80, blue: 120 }, locked: true
spoiled: Rgb { red: 136, green: 136, blue: 136 }, locked: false
```

Being locked isn't the same as being in step. After a jump in the signal, a locked picture can stay out of place until the set's own frame ends, which may be most of the console's next one. Say that a set watches a frame, receives only the first ten lines of another, and then watches a whole one. It's locked, but that picture is ten rows too low, and only the one after it is in place.

## The signal and the set
This is the exact description that the code is proved against. You don't need it just to show frames.

A frame has 262 lines of 912 samples. Pulses are at level 0, black at 80 and white at 208. A line has its pulse at samples 0..64, its burst at 76..140 and its picture at 200..840. Lines 0..3 have a long pulse that starts the frame, and lines 19..259 carry the picture. A color rides on its brightness `y` as `u * cosine + v * sine`, on a wave of four samples. The burst is the cosine, 32 high.

The rest of a line is black, unless it carries a row and the frame has a border. Then each of those samples is what a pixel of the border's index would send there, in the row's palette and with its flip. There are two exceptions. A row with no burst sends only the border's `y` at 76..140, since the set would take a wave there for a burst. And the last four samples, 908..912, are always black, so that noise can't start the next pulse early.

Your own color R, G, B is sent as `y = (12R + 20G + 5B) / 74`, `u = (B - 2y) / 4` and `v = (R - 2y) * 2 / 5`. Each is rounded to the nearest whole number, halves upward, and `u` and `v` use the rounded `y`.

- **Lines.** A pulse is a fall to 16 samples that are all below 40. A line ends at the first pulse that's 872 to 916 samples from its start, or else after 916.
- **Frames.** A frame ends at a long pulse once 259 lines have been scanned, or else after 276. A long pulse is one that's still low at samples 160..176.
- **Lock.** The set is locked while a pulse starts its next line, in a frame that began with a long pulse. Once it scans the second or the third line of its frame, and that line wasn't started by a long pulse, it isn't locked for the rest of that frame, even if the picture is in place. Long pulses aren't looked for after that, so a jump in the middle of a frame can leave the picture out of place until the set's own frame ends, by the rule under "Frames".
- **Color.** The burst sets the line's phase, to the nearest sample. If it has less than half its strength, or no pulse started the line, the line is gray.
- **Noise.** Up to 39 levels either way never moves a row of a steady picture. Each line's burst is judged alone. It withstands any noise of up to 15 levels either way. Evenly spread random noise can be larger. By calculation, at 30 levels a line with no burst flashes in color about once in 6 million, and at 39, once in 10,000, which is once in 40 frames of such lines. A line with a burst turns gray about a quarter as often.
- **Lost samples and dropouts.** Lost samples can bring a border or a picture into the burst's place, and so color a row that has no burst. A brief dropout or a few lost samples can roll the picture, just as missing pulses can. Sixteen samples at level 0 near the end of a frame, or 41 that are lost in its middle, can roll it for the next 19 frames.
- **Filters.** `u` and `v` are the signal times each wave, smoothed by a mean of 8 samples and then of 4. A comb takes the mean of those and the row above's, if both rows have a burst. `y` is the signal less that color's wave, softened by weights of 1, 2 and 1.
- **Pixels.** Red, green and blue are twice `y + 1.25v`, `y - 0.5u - 0.75v` and `y + 2u`. It's all done in integers, and rounded once.

## Speed
Sixty frames a second allows 16.7 ms for each. That has to hold natively and as Wasm, but not as JavaScript. These are a frame's times on one core of a shared Xeon, for noise in all 256 colors, through either filter. Wasm and JavaScript ran in node 22. To measure your own, run test/pace.sh.

| | AVX-512 | AVX2 | Wasm | JavaScript |
|-|-|-|-|-|
| `watch` | 0.07 ms | 0.1 ms | 0.7 ms | 11 ms |
| `encode` and `receive` | 0.07 ms | 0.1 ms | 0.5 ms | 8 ms |
| The same, if every line's pulse is moved by an odd number of samples | 0.4 ms | 0.4 ms | 0.7 ms | 11 ms |
| The same, one sample at a time | 1.1 ms | 1.2 ms | 2.3 ms | 15 to 17 ms |
| Making a new palette for every row, and then either path | 0.5 ms | 0.5 ms | 2.2 ms | 23 ms |

**In a browser or in node, build as Wasm.** JavaScript has no vector instructions, so it leaves little of a frame's time for your own work, and in the last two cases it may fall behind.

With a border, `watch` takes the time of `encode` and `receive`, and the border adds about 0.02 ms natively and up to 0.05 ms as Wasm.

`watch` takes less where there are flat areas, dithers or runs of one tile. bench/main.stet times each call more finely. bench/game.stet plays ten minutes of a game, with some noise and breaks in the signal, and reads every picture back. That takes 2.4 s and 1.6 MB, or 3.4 s with only AVX2.

## What's proved and what's tested
The compiler proves these for every input that they cover. "The proved rules in full", below, gives the exact conditions.

- `watch` gives exactly the pixels that filtering sample by sample does, and those follow "The signal and the set".
- No signal can crash or hang the set, and it makes no difference how you cut one into pieces.
- A line with no color reference is gray.
- With no pulses, the set keeps scanning at its own pace. It's locked and in step again by the 21st clean frame in a row.
- Nothing that you draw, or read back from bytes, looks like a pulse.
- When a set that's in step shows a clean frame, flat areas keep their colors. Under a notch, dithering melts, and stripes of two grays turn into a color unless they're sent alike.
- Noise of up to 39 levels on a clean signal moves no row, if the set began in step.
- A frame or a palette that you save reads back equal.

### What's only tested
Tests check these on some inputs, and nothing proves them.

- The built-in palette has the colors that it should, and the levels that carry them. The proofs take that palette as it is.
- The three files of the model, which are model.stet, timing.stet and scanning.stet, say what this page does. A second plain model, which shares no code with the package, is compared with `receive` on a sample of each row's pixels, for clean, noisy and spliced signals and for static.
- Stripes and dithers turn into the particular colors that they should, and a comb or an alternating wave treats stripes and checkerboards as the table under "Filters" says.
- Noise that stays clear of the threshold doesn't stop a set that's out of step from locking on. With a border, that's tested through noise of 15 levels.
- The set catches the next pulse after up to ten missing ones.
- The border shows when the picture leans.
- The examples under "Lost samples and dropouts" and "Spoiling a signal" go as they say, and each program on this page prints what's shown below it.
- Bytes that aren't sound are refused, a frame can be saved inside another program's record, and one that was saved before there were palettes still opens.
- The set keeps up with sixty frames a second. test/pace.sh fails if a native or Wasm build takes over 16.7 ms on any row of the table under "Speed", or with a border, even in a new palette for every row. It also checks that all four builds draw the same pictures of that noise. It doesn't check JavaScript's times. bench/js-pace.sh, which is run by hand, checks all but the last two rows of those.

### What's checked as it runs
A mistake in one of these panics: the coordinates that you give `pixel` and `palette_of`, and the arguments of `color_index`. So does changing a frame's `rows` or `palettes` so that it no longer has 240 rows, and 240 palettes or none. `stet add` also mentions two calls of `panic`, which can only run while the package's tables are built.

## The proved rules in full
Most of these are claims on the functions that they're about. proved.stet has the ones that take several calls to state, and proofs/ has the lemmas. "The television", above, says what *clean* and *in step* mean.

### For any signal
These hold for every frame, palette, border and signal, and whatever the set was shown before.

- **`watch` does exactly what `receive(frame.encode())` does.** It gives the same pixels and leaves the same set. That rests on the tables' entries, each of which is checked when the package is built.
- **`receive` follows "The signal and the set", above,** to the last byte of the picture. The proof is against that section as it's written out in model.stet (pixels), timing.stet (the beam) and scanning.stet (the whole set). The odds under "Noise" are only calculated.
- **It makes no difference how a signal is cut into pieces.**
- **A line with no color reference is gray,** until the beam next draws that row. That's a line that no pulse started, or that has less than half of a burst in the burst's place.
- **With no pulses, the set keeps its own pace.** Once 932 samples have come with none below 40, and for as long as that lasts, each 276 lines of 916 samples finish one more picture, and the set isn't locked. Whatever the signal, a scan takes 872 to 916 samples, and a frame isn't cut short before the bottom of the picture.
- **A new set isn't locked until it has had a long pulse,** wherever it joins the signal.
- **Once its third line is scanned, the set is only locked in a frame that began with three long pulses.** In such a frame, it's locked whenever a pulse starts its next line.
- **Nothing can crash the set or hang it.** `watch` and `receive` always return, short of running out of memory, and no index, shift or sum in the package can go wrong.

### For a clean signal
These hold whatever the set was shown before, but they don't cover a signal that you've spoiled.

- **Nothing that you draw looks like a pulse.** `encode` lays out each line as described above and in layout.stet, border and all. No sample is below 40 outside its line's own pulse.
- **The set locks on again.** By the 21st whole frame in a row, it's locked, is in step, and shows what a new set would.

### For a clean signal, on a set that's in step
Being locked isn't enough for these. A *frame pixel* is one that you draw, and is two of the picture's pixels wide.

- **The set stays in step,** whatever the palettes and the border. If a frame was given no palette and has no border, `watch` draws it from the tables.
- **It stays locked throughout,** after every sample. A new set is locked from the first line that it scans.
- **A row without `has_burst` is gray.**
- **A flat area keeps its palette color.** A frame pixel is shown in its palette's `color_of` if its row has a burst, and its index goes on for three more to each side. Past the end of a row, the border's index counts, so that holds right up to the side of the picture. Under a comb, the row above has to send that color there too.
- **Dithering melts.** Under a notch, two indexes that take turns along a row are shown as one color, apart from three frame pixels at each end of the run.
- **Fine stripes turn into false colors.** Under a notch, two grays that are sent at different levels, and take turns along a row with a burst, aren't shown as gray, apart from three frame pixels at each end of the run.
- **A border changes no more than six of the picture's pixels at each side.**

### For a clean signal with noise added
These hold whatever the palettes and the border. The set has to be in step before the first such frame, and any number of them may follow.

- **Noise of up to 39 levels either way never moves a row.** Each row is drawn from just the samples where the console put it, and the set is locked after each frame.
- **Noise of up to 15 never colors a row that has no burst.** Nor can it take a burst away or turn it.

### For making and saving frames and palettes
- **A frame has no border until you set one,** whether `new`, `from_indexes` or `from_rgba` made it. `set_palette`, `set_rows_palette` and `alternate_wave` keep the one that it has.
- **Your colors are sent by the formula above.** `palette.color_of` is within 2 steps of the color that you gave in each of red, green and blue, and a gray stays gray. `from_colors` refuses exactly the wrong counts. `set` and `copy_entry` change just their entry, and a copy equals its original.
- **A palette goes to just the rows that you name,** and leaves pixels, bursts and flips alone. `set_rows_palette` refuses exactly the ranges that have an end outside the frame, and then changes nothing.
- **`from_rgba` gives each pixel its own color's index,** in a palette of the distinct colors in the order that they first appear. It refuses exactly the wrong sizes and the art with over 256 colors.
- **`from_indexes` fills a frame row by row,** and refuses exactly the wrong sizes. `alternate_wave` flips the odd rows of an even frame and the even rows of an odd one, and changes nothing else.
- **A frame that you save reads back equal, and is sent exactly as the original is.** A palette reads back equal too.
- **Nothing that you can read back looks like a pulse,** whatever the bytes are.
