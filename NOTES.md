# Notes

## Rules that must always hold
1. Watching a frame gives me exactly the pixels that filtering its signal sample by sample does, whatever its palettes and its border, and whatever the set was shown before.
2. A line with no color reference is gray, and so is one whose pulse is missing. No palette or border changes that, since a row with no burst sends only the border's brightness in the burst's place.
3. When the timing pulses disappear, the set keeps scanning at its own pace, and when they come back, it locks on again.
4. The set isn't locked before a frame has started. Once a frame's third line is scanned, it's only locked if that frame began with three long pulses. On a clean signal it stays locked throughout.
5. Nothing that I draw, in any palette or as a border, and nothing that I read back from bytes, can be mistaken for a timing pulse.
6. Whatever the palettes and the border, noise of up to 39 levels either way never moves a row of a steady picture, and noise of up to 15 never colors a row that has no burst.
7. No signal can crash the set, and it makes no difference how I cut a signal into pieces.
8. A flat area is shown just as its palette says, and in the border's index that holds right up to the side of the picture. The color is within 2 steps of the one that I gave, in each of red, green and blue, and a gray stays gray.
9. Under a notch, fine stripes turn into false colors, and dithering melts.
10. A border changes no more than the six pixels at each side of a steady picture.
11. A frame has the built-in palette until it's given another, and no border until I set one, however it was made. While it has neither, a set that's in step draws it from the tables, and it pays nothing for borders in speed.
12. Giving rows a palette or setting a border changes nothing else in the frame, and flipping its rows keeps the border. A range of rows that's refused changes nothing at all.
13. Changing a palette never changes a frame that was already given it, or the built-in palette. A copied entry is sent exactly as its original is.
14. A new palette shows in the very next picture, and never disturbs the lock.
15. A frame that I save and read back is sent exactly as the original is.
16. The set keeps up with sixty frames a second, natively and as Wasm, even if every row gets a newly made palette in every frame. It needn't as JavaScript.

## Other rules that a user would notice
- The screen is never cleared. A row keeps its pixels until the beam next passes over it, so in the middle of a scan the picture has parts of two frames.
- `frames_scanned` stops at the largest Int.
- A line is scanned only once 932 samples from its start have arrived. A whole frame's picture is still complete when its last sample has, since the frame ends with blank lines.
- After more than ten missing pulses, the picture leans until the beam has drifted all the way around. If the set has missed the start of a frame, the picture rolls.
- Silence at level 0 begins just as a long pulse does. So if a pulse follows it at the right time, the set can say that it's locked for a line, until it has scanned the next.
- A gray line has its color wave filtered out, so losing the burst doesn't bring fine stripes back.
- A comb lets color bleed down by one row. On the top row, and under a gray one, it works as a notch.
- Black is always level 80. The set doesn't correct a signal that's offset or weak.
- A palette belongs to a place in the frame, so it stays there when I move or replace the frame's `rows`.
- A palette keeps what's sent for each color, and not the color that I gave. So two grays that are one step apart may be sent alike, and then their stripes have no false color.
