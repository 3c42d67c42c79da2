// An invented console's color signal, and the television that decodes it.

pub module

// No frame and no signal can make an index, a shift or a sum go wrong.
must only panic explicitly

import ./art
import ./built_in
import ./console
import ./filters
import ./palette
import ./picture
import ./signal
import ./television

pub const frame_width = console.width
pub const frame_height = console.height
pub const picture_width = picture.width
pub const picture_height = picture.height
pub const samples_per_line = signal.samples_per_line
pub const samples_per_frame = signal.samples_per_frame
pub const pulse_level: u8 = signal.pulse_level
pub const black_level: u8 = signal.black_level

pub type Frame = console.Frame
pub type Row = console.Row
pub type WrongSize = console.WrongSize
pub type ArtError = art.ArtError
pub type RowsOutsideFrame = console.RowsOutsideFrame
pub type Palette = palette.Palette
pub type WrongColorCount = palette.WrongColorCount
pub type Hue = built_in.Hue
pub type Brightness = built_in.Brightness
pub type Television = television.Television
pub type Filter = filters.Filter
pub type Picture = picture.Picture
pub type Rgb = picture.Rgb

// Returns a color's index in the built-in palette.
pub fn color_index(hue: Hue, brightness: Brightness) -> u8 { built_in.color_index(hue, brightness) }

// Returns the color that the television shows for a flat area of one built-in index.
pub fn color_of(index: u8) -> Rgb { built_in.entries[index].rgb() }
