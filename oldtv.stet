// An invented console's color signal, and the television that decodes it.

pub module

import ./console
import ./palette
import ./signal

pub const frame_width = console.width
pub const frame_height = console.height
pub const samples_per_line = signal.samples_per_line
pub const samples_per_frame = signal.samples_per_frame

pub type Frame = console.Frame
pub type Row = console.Row
pub type WrongSize = console.WrongSize
pub type Hue = palette.Hue
pub type Brightness = palette.Brightness

// Returns the palette index of a color.
pub fn color_index(hue: Hue, brightness: Brightness) -> u8 { palette.color_index(hue, brightness) }
