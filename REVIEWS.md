# Reviews

## 2027-01-07, after borders
**No bug found.**

### For the owner to decide
README.md named both gaps, but each goes further than it said.

1. **Is it all right that a colored border makes a spoiled signal worse?** Rules 2 and 4 of NOTES.md hold for a clean signal. Take a frame of index 0, with a palette of (41, 173, 255) and (255, 0, 0), border 1, and no burst on row 100. That row's line starts at sample `119 * 912`.
   - Even random noise of 15 levels either way moves about 1 row in 10 a pixel to the right, and the demo's 20 levels move 1 in 5. It starts at 13 levels. With no border, or a blue or white one, no row moved at 30.
   - Remove the line's samples 64 to 79, and the border's wave is taken for a burst. Pixel (320, 100) is then green, (72, 224, 0), where it should be gray, (142, 142, 142). With no border, it takes a cut of 88 samples to color the row.
   - Noise of 14 levels can turn it the same green: take 14 from the sample before the line, and add 14 times 0, 1, 0, -1 in turn to its samples 76 to 138. That has to be aimed. Random noise of 15 levels colored none of 240,000 such rows.
2. **Should a set say that it's locked while a whole clean frame is out of place?** Draw row 120 white, and watch the frame. Have the set receive its signal without lines 200 to 203, and then watch it again. The set is locked, and the white row is at 119, or at 118 if five lines were lost. The frame after that is right. This follows README.md's rule for ending a frame, but README.md and the comment on `is_locked` said that the picture is only out of place until the frame with the jump ends. The comment still does.

### What I tried
- **A separate model in C,** against 150 random sessions of 40 steps. They mixed palettes, borders, flips, missing bursts, repeating tiles, changes of filter, `watch`, and noisy, cut and overwritten signals in pieces. After every step, a checksum of the whole picture, the count and the lock all agreed, in AVX-512, AVX2, development, Wasm and JavaScript builds.
- **Edges:** 0, 1, 256 and 257 colors, a 257th color in the last pixel of art, backward and outside ranges of rows, the least and greatest Int, and copying a palette's entry from itself.
- **Restarts:** a console that starts again at 2,000 random samples. The picture was always right from its 20th frame on.
- **Speed,** natively and as Wasm: `from_rgba` in every frame, every row's palette made by `set` or `copy_entry`, static, a signal stuck low, sixty frames in one call, and new palettes with a border and moved pulses, a sample at a time. The slowest took 3.5 ms a frame.
- README.md's three examples in a new program that adds the package, its table of patterns, and the demo with odd folder names, a link and a file in the folder's place.
