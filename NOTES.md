# Notes

## Open questions about the spec
None.

## Rules that must always hold
1. Watching a frame gives me exactly the pixels that filtering its signal sample by sample does, whatever its palettes and its border, and whatever the set was shown before.
2. A line with no color reference is gray, whatever its palette and its border. So is a line whose pulse is missing.
3. When the timing pulses disappear, the set keeps scanning at its own pace, and when they come back, it locks on again. A new set doesn't tell me that it's locked before a frame has started.
4. Nothing that I draw, in any palette or as a border, can be mistaken for a timing pulse.
5. A flat area is shown just as its palette says. That's within 2 steps of the color that I gave, in each of red, green and blue, and a gray stays gray. Under a notch, fine stripes turn into false colors, and dithering melts.
6. No signal can crash the set, and it makes no difference how I cut a signal into pieces.
7. The set keeps up with sixty frames a second, natively and as Wasm, even if every row gets a newly made palette in every frame. It needn't as JavaScript.
8. A frame that's given no palette has the built-in one. If it has no border either, it stays on the table-driven path.
9. Changing a palette never changes a frame that was already given it, or the built-in palette. A copied entry is sent exactly as its original is.
10. A new palette shows in the very next picture, and never disturbs the lock.
11. Giving rows a palette changes nothing else in the frame, and a range that's refused changes nothing at all.
12. A flat area in the border's index keeps its color right up to the side of the picture.
13. A border changes no more than the six pixels at each side of a steady picture.
14. A frame has no border until I set one, however it was made, and pays nothing for borders in speed. Setting one changes nothing else in the frame, and giving the frame a palette or flipping its rows keeps it.
15. Whatever the palettes and the border, noise of up to 39 levels either way never moves a row of a steady picture, and noise of up to 15 never colors a row that has no burst.
16. Once its third line is scanned, the set is only locked in a frame that began with three long pulses. On a clean signal it stays locked throughout.
17. A frame that I save and read back is sent exactly as the original is. Nothing that I can read back looks like a pulse.
18. A row with no burst sends only the border's brightness in the burst's place.

## Other rules that a user would notice
- The screen is never cleared. A row keeps its pixels until the beam next passes over it, so in the middle of a scan the picture has parts of two frames.
- `frames_scanned` stops at the largest Int.
- A line is scanned only once 932 samples from its start have arrived. A whole frame's picture is still complete when its last sample has, since the frame ends with blank lines.
- A new set is in step with a console that starts when it does, so its first picture is steady.
- The set catches the next pulse after up to ten missing ones. After more, the picture leans until the beam has drifted all the way around, and if it has missed the start of a frame, the picture rolls.
- Silence at level 0 begins just as a long pulse does. So if a pulse follows it at the right time, the set can say that it's locked for a line, until it has scanned the next.
- A gray line has its color wave filtered out, so losing the burst doesn't bring fine stripes back.
- A comb lets color bleed down by one row. On the top row, and under a gray one, it works as a notch.
- The picture fades into its border, or into black if it has none, over the six pixels at each side, which may have colored fringes.
- Black is always level 80. The set doesn't correct a signal that's offset or weak.
- A palette belongs to a place in the frame, so it stays there when I move or replace the frame's `rows`.
- A palette keeps what's sent for each color, and not the color that I gave. So two grays that are one step apart may be sent alike, and then their stripes have no false color.
