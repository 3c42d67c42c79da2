# Notes

## Open questions about the spec
- The spec gives no numbers, so the frame's size, the palette, the signal's timing and the filters' weights are all invented here.
- A color reference is found by its distance from the line's timing pulse. So a line whose pulse is missing counts as having no reference, and is gray too. Otherwise a drifting set would take part of the picture for a reference. Is that what's wanted?

## Rules that must always hold
1. The table-driven path gives me exactly the pixels that filtering sample by sample does, whatever the set was shown before.
2. A line with no color reference is gray.
3. When the timing pulses disappear, the set keeps scanning at its own pace, and when they come back, it locks on again.
4. Nothing that I draw can be mistaken for a timing pulse.
5. A flat area keeps its palette color, fine stripes turn into false colors, and dithering melts.
6. No signal can crash the set, and it makes no difference how I cut a signal into pieces.
7. The set keeps up with sixty frames a second.
