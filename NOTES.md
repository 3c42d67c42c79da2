# Notes

## Open questions about the spec
- The spec gives no numbers, so the frame's size, the palette, the signal's timing and the filters' weights are all invented here.
- A color reference is found by its distance from the line's timing pulse. So a line whose pulse is missing counts as having no reference, and is gray too. Otherwise a drifting set would take part of the picture for a reference. Is that what's wanted?
- Should `is_locked` promise that the picture is in its place? It says that pulses started this frame and the next line. So if the signal jumps in the middle of a frame, it can be true of a rolled picture until the set's frame ends. A frame that was started by the second or third long pulse also counts, though it sits up to three rows high. The alternative is to drop the lock at any long pulse that doesn't start a frame or follow one.
- Should a line keep its color, or its lack of one, through heavy noise? Each line's burst is judged alone. Under noise of 39 levels either way, a row with no burst flashes in color about once in 40 frames, and one with a burst turns gray about once in 100. At 30 levels, neither was seen in 2,000 frames. The alternative is to judge several lines together, which would stop one row from being gray by itself.
- Does sixty frames a second have to hold as JavaScript, or is Wasm enough? In JavaScript, a whole frame takes up to two thirds of its time, and one that comes a sample at a time takes about all of it. Scalar code under `has_vectors()` could mend that, but a program that adds the package would then get it natively too, in every build but a release.

## Rules that must always hold
1. The table-driven path gives me exactly the pixels that filtering sample by sample does, whatever the set was shown before.
2. A line with no color reference is gray.
3. When the timing pulses disappear, the set keeps scanning at its own pace, and when they come back, it locks on again. A new set doesn't tell me that it's locked before a frame has started.
4. Nothing that I draw can be mistaken for a timing pulse.
5. A flat area keeps its palette color. Under a notch, fine stripes turn into false colors, and dithering melts.
6. No signal can crash the set, and it makes no difference how I cut a signal into pieces.
7. The set keeps up with sixty frames a second.

## Other rules that a user would notice
- The screen is never cleared. A row keeps its pixels until the beam next passes over it, so in the middle of a scan the picture has parts of two frames.
- `frames_scanned` stops at the largest Int.
- A line is scanned only once 932 samples from its start have arrived. A whole frame's picture is still complete when its last sample has, since the frame ends with blank lines.
- A new set is in step with a console that starts when it does, so its first picture is steady.
- The set catches the next pulse after up to ten missing ones. After more, the picture leans until the beam has drifted all the way around, and if it has missed the start of a frame, the picture rolls.
- A gray line has its color wave filtered out, so losing the burst doesn't bring fine stripes back.
- A comb lets color bleed down by one row. On the top row, and under a gray one, it works as a notch.
- The picture fades into the black beside it over the six pixels at each side, which may have colored fringes.
- Black is always level 80. The set doesn't correct a signal that's offset or weak.
