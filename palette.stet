// A palette, which says what color the console sends for each of a row's indexes.

import bytes { Bytes }
import ./built_in
import ./color { Color, black }
import ./picture { Rgb }

pub type Palette { internal readonly entries: [Color; 256] }

Palette is Equal

// It's saved as what's sent for each index. A reader refuses an entry that `Color` doesn't allow.
pub Palette is Bytes

pub data WrongColorCount { count: Size }

WrongColorCount is Shown {
  fn text(self) -> Text { "a palette needs 1 to 256 colors, but got {@count}" }
}

// Gives the colors to the indexes from 0 up. The remaining indexes are black.
pub fn Palette.from_colors(given: [Rgb]) -> Palette fails WrongColorCount {
  claim if 1 <= given.size <= 256 {
    succeeds and result.starts_with(given)
  } else {
    fails WrongColorCount { count } and count == given.size
  }

  if not (1 <= given.size <= 256) { fail WrongColorCount { count: given.size } }
  Palette.starting_with(given)
}

internal fn Palette.starting_with(given: [Rgb]) -> Palette {
  require given.size <= 256
  claim result.starts_with(given)

  var entries = [black; 256]
  for index, color in given { entries[index] = Color.from_rgb(color) }
  Palette { entries }
}

internal spec fn Palette.starts_with(self, given: [Rgb]) -> Bool {
  every index, entry in @entries {
    if index < given.size {
      entry.carries(given[index])
    } else {
      entry.y == 0 and entry.u == 0 and entry.v == 0
    }
  }
}

// Returns a copy of the palette that a frame has until it's given another.
pub fn Palette.built_in() -> Palette { Palette { entries: built_in.entries } }

// Returns the color that the television shows for a flat area of one index.
pub fn Palette.color_of(self, index: u8) -> Rgb { @entries[index].rgb() }

pub fn Palette.set(edit self, index: u8, color: Rgb) {
  claim every at, entry in @entries {
    if at == index { entry.carries(color) } else { entry == (old @entries)[at] }
  }

  @entries[index] = Color.from_rgb(color)
}

// Has an index be sent exactly as one of `source`'s is. Setting it to the color that's shown
// wouldn't do that, since some entries are beyond what a screen can show.
pub fn Palette.copy_entry(edit self, index: u8, source: Palette, source_index: u8) {
  claim every at, entry in @entries {
    entry == if at == index { source.entries[source_index] } else { (old @entries)[at] }
  }

  @entries[index] = source.entries[source_index]
}

// Two indexes are sent with no color wave, at different levels. Only the claims about stripes and
// their proofs use this.
internal fn Palette.has_two_grays(self, first: u8, second: u8) -> Bool {
  (a, b) = (@entries[first], @entries[second])
  a.u == 0 and a.v == 0 and b.u == 0 and b.v == 0 and a.y != b.y
}
