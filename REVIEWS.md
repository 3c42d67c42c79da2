# Reviews
The owner has since settled all five of the questions below. README.md and NOTES.md say what holds today.

## 2027-01-07, after borders
**No bug found.**

### For the owner to decide
README.md named both gaps, but each goes further than it said.

1. **Is it all right that a colored border makes a spoiled signal worse?** Rules 2 and 4 of NOTES.md hold for a clean signal. Take a frame of index 0, with a palette of (41, 173, 255) and (255, 0, 0), border 1, and no burst on row 100. That row's line starts at sample `119 * 912`.
   - Even random noise of 15 levels either way moves about 1 row in 10 a pixel to the right, and the demo's 20 levels move 1 in 5. It starts at 13 levels. With no border, or a blue or white one, no row moved at 30.
   - Remove the line's samples 64 to 79, and the border's wave is taken for a burst. Pixel (320, 100) is then green, (72, 224, 0), where it should be gray, (142, 142, 142). With no border, it takes a cut of 88 samples to color the row.
   - Noise of 14 levels can turn it the same green: take 14 from the sample before the line, and add 14 times 0, 1, 0, -1 in turn to its samples 76 to 138. That has to be aimed. Random noise of 15 levels colored none of 240,000 such rows.
2. **Should a set say that it's locked while a whole clean frame is out of place?** Draw row 120 white, and watch the frame. Have the set receive its signal without lines 200 to 203, and then watch it again. The set is locked, and the white row is at 119, or at 118 if five lines were lost. The frame after that is right. This follows README.md's rule for ending a frame, but README.md and the comment on `is_locked` said that the picture is only out of place until the frame with the jump ends. The comment still does.

### What I tried
- **A separate model in C,** against 150 random sessions of 40 steps. They mixed palettes, borders, flips, missing bursts, repeating tiles, changes of filter, `watch`, and noisy, cut and overwritten signals in pieces. After every step, a checksum of the whole picture, the count and the lock all agreed, in AVX-512, AVX2, development, Wasm and JavaScript builds.
- **Edges:** 0, 1, 256 and 257 colors, a 257th color in the last pixel of art, backward and outside ranges of rows, the least and greatest Int, and copying a palette's entry from itself.
- **Restarts:** a console that starts again at 2,000 random samples. The picture was always right from its 20th frame on.
- **Speed,** natively and as Wasm: `from_rgba` in every frame, every row's palette made by `set` or `copy_entry`, static, a signal stuck low, sixty frames in one call, and new palettes with a border and moved pulses, a sample at a time. The slowest took 3.5 ms a frame.
- README.md's three examples in a new program that adds the package, its table of patterns, and the demo with odd folder names, a link and a file in the folder's place.

## 2027-01-07, a second look
**No bug found.** This looked where the review above didn't, and its two questions are still open.

### For the owner to decide
In the first two, the frame is black with row 120 white.

1. **Should a brief dropout roll the picture for a third of a second?** Watch the frame, and then have the set receive its signal with samples 880 to 895 of line 259 set to 0. The next 19 clean frames are out of place, with the white row at 106, 92, 78 and so on, and the set says that it isn't locked. Removing 41 samples from the middle of line 100 does the same, though 40 do no harm to the next frame. Both follow README.md's rules, but no pulse was missing, and NOTES.md only tells of rolling after missing ones.
2. **Should silence at level 0 count as the start of a frame?** Have a new set receive 9,120 samples of 0, and then lines 100 to 249 of the frame's signal. It says that it's locked, with the white row at 30. After silence at level 80, it isn't locked. Rule 3 of NOTES.md says that a new set isn't locked before a frame has started. That holds only if silence is a long pulse, and it does begin just as one does.
3. **Should a caller be able to save a frame?** `data Save { frame: Frame }` with `Save is Bytes` worked before palettes were added, and is now a compile error. Nothing promises it. A caller can save the rows and the border, but can only read a palette by `color_of`, which doesn't give back exactly what's sent.

### What I tried
- **Signals with a known answer:** every run of 1 to 12 missing pulses from every line, with and without a border, and a dropout of 16 samples at every place in 18 lines. With random line lengths, flips and pulses up to 4 samples early, a flat color was exact in the middle of all 384,000 rows, under both filters.
- **Colors:** giving `color_of` back to `set` until it settles, from every one of the 16.7 million colors. None drifts by more than 4 steps.
- **Other builds:** 16 sessions of harsh colors, odd phases and spoiled signals gave the same pictures in a release, a debug build, `--min`, and Wasm with `--min` or relaxed SIMD. Wrapped as a Wasm, JavaScript and Python library, the package also gave the same pictures in each. `stet release --scripts` passes. I couldn't try ARM, a Mac or Windows, and didn't try a browser.
- **Callers:** sets on several threads that share one frame and edit copies of its palettes, which agreed with one thread and stayed under 6 MB over 48,000 frames. Also a set that's copied in the middle of a frame, one that receives its own picture, and a frame left with too few rows or palettes, which is refused as README.md says.
- **README.md's figures:** the noise odds, worked out exactly, and bench/game.stet's time and memory. A frame with no border takes no more instructions than it did before borders, on either path. `from_rgba` is no slower for colors that differ in only one channel.
- The demo's seven pictures, by eye.
