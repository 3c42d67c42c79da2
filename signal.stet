// The format of the signal, which the console and the television both follow.
//
// A sample is a byte. A frame has 262 lines of 912 samples, and each line is laid out like this:
//
//   0..64     the timing pulse, at the lowest level
//   76..140   the burst: 16 cycles of the color wave, as a reference for the line's hues
//   200..840  the picture: 320 pixels of two samples each
//
// The first three lines have a long pulse instead, which marks the start of a frame, and lines
// 19..259 carry the picture's rows. The rest of a line is black, or on a row's line, the frame's
// border if it has one. The last four samples are always black.
//
// The color wave takes four samples, which is exactly two pixels. So stripes that are one pixel
// wide look just like it, and a television can't tell them from a color.

pub const pulse_level: u8 = 0
pub const black_level: u8 = 80

// A sample below this may be part of a pulse.
pub const pulse_threshold: u8 = 40
pub const burst_amplitude = 32

pub const samples_per_line = 912
pub const pulse_size = 64
pub const long_pulse_size = 848
pub const burst_start = 76
pub const burst_size = 64
pub const picture_start = 200
pub const picture_size = 640
pub const pixels_per_line = picture_size / 2

// A wave that ran up to the next pulse would let slight noise start that pulse early.
pub const border_end = 908

pub const lines_per_frame = 262
pub const long_pulse_lines = 3
pub const first_picture_line = 19
pub const picture_lines = 240

pub const samples_per_frame = samples_per_line * lines_per_frame

pub spec fn pulse_size_of(line: Int) -> Int {
  if line % 262 < 3 { 848 } else { 64 }
}

// These are frames from their start, and a sample is low only in its line's pulse.
pub spec fn has_clean_pulses(samples: [u8]) -> Bool {
  every at in 0..samples.size {
    (samples[at] < pulse_threshold)
      == (at % samples_per_line < pulse_size_of(at / samples_per_line))
  }
}

// The samples are the clean ones, with noise of up to this many levels either way.
pub spec fn is_near(samples: [u8], clean: [u8], levels: Int) -> Bool {
  samples.size == clean.size
    and every at in 0..samples.size { -levels <= samples[at] - clean[at] <= levels }
}

// How many quarters of a cycle the color wave has turned at the start of a line.
pub type Phase = Int where 0 <= it < 4

// A color is carried as `u * cosine + v * sine`. The burst is a cosine.
pub const cosine: [Int; 4] = [1, 0, -1, 0]
pub const sine: [Int; 4] = [0, 1, 0, -1]
