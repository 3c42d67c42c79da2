// Frames and palettes in the standard binary format.

import bytes { Bytes }
import oldtv { Frame, Palette, Row }
import ./helpers { bar, random_frame, random_frame_with_palettes, sky, sky_palette }

data Save is Bytes { frame: Frame }

// These are written as a palette and a frame are, but can hold anything.
data Entry { y: Int, u: Int, v: Int }
data LoosePalette is Bytes { entries: List<Entry> }
data LooseRow { pixels: List<u8>, has_burst: Bool, is_flipped: Bool }

data LooseFrame is Bytes {
  rows: List<LooseRow>,
  palettes: List<Frozen<LoosePalette>>,
  border: Int?,
}

fn loose_palette() -> LoosePalette {
  bytes.try_decode<LoosePalette>(bytes.encode(sky_palette())) else panic("it has those fields")
}

fn checksum(saved: [u8]) -> u32 {
  var sum: u32 = 0
  for byte in saved { sum = sum *% 31 +% u32(byte) }
  sum
}

test "a frame reads back equal, with or without palettes and a border" (seed: u64, border: u8?) {
  plain = if each(true, false) { random_frame(seed) } else { random_frame_with_palettes(seed) }
  frame = Frame { ..plain, border }
  back = bytes.try_decode<Save>(bytes.encode(Save { frame }))?.frame else panic("it was refused")
  expect back == frame and back.encode() == frame.encode()
}

// `watch` is proved to draw such a frame from the tables.
test "a frame that was given no palette or border reads back with none" {
  back =
    bytes.try_decode<Save>(bytes.encode(Save { frame: bar() }))?.frame else panic("it was refused")
  expect back == bar() and back.palettes.is_empty() and back.border is none
}

test "palettes are saved once a row is given one, even if it's the built-in one" {
  var frame = Frame.new()
  frame.set_rows_palette(200, 100, sky_palette())
  expect frame == Frame.new() and bytes.encode(frame).size == 78_018

  frame.set_palette(Palette.built_in())
  saved = bytes.encode(frame)
  expect saved.size == 353_299
  back = bytes.try_decode<Frame>(saved) else panic("it was refused")
  expect back == frame and back != Frame.new() and back.encode() == Frame.new().encode()
}

test "a frame and a palette are saved as the bytes that they always were" {
  var frame = sky(1)
  frame.set_rows_palette(130, 239, Palette.built_in())
  frame.rows[5] = Row { pixels: [7; 320], has_burst: false, is_flipped: true }
  expect checksum(bytes.encode(frame)) == 505_593_289
  expect checksum(bytes.encode(sky_palette())) == 950_234_863
}

test "bytes that are cut short, or go on too long, are refused" {
  (saved, alone) = (bytes.encode(Save { frame: sky(1) }), bytes.encode(sky_palette()))
  for size in [0, 1, saved.size / 2, saved.size - 1] {
    expect bytes.try_decode<Save>(saved[..size]) is none
  }

  for size in 0..alone.size { expect bytes.try_decode<Palette>(alone[..size]) is none }
  expect bytes.try_decode<Save>(saved + [0]) is none
}

test "an entry is refused if its wave would be as low as a pulse, or it's out of range" {
  (y, swing, is_sound) = each(
    (0, 69, false),
    (0, 41, false),
    (0, 40, true),
    (29, 69, true),
    (60, 70, false),
    (60, 128, false),
    (128, 47, true),
    (128, 48, false),
    (129, 0, false),
    (-1, 0, false),
  )

  (u, v) = each((swing, 0), (-swing, 0), (0, swing), (0, -swing))
  var loose = loose_palette()
  loose.entries[each(0, 255)] = Entry { y, u, v }
  expect (bytes.try_decode<Palette>(bytes.encode(loose)) is not none) == is_sound
}

test "a frame is refused if any part of it isn't sound" {
  row = LooseRow { pixels: List.filled(320, u8(0)), has_burst: true, is_flipped: false }
  var loose = LooseFrame {
    rows: List.filled(240, row),
    palettes: List.filled(240, Frozen.of(loose_palette())),
    border: 255,
  }

  expect bytes.try_decode<Frame>(bytes.encode(loose)) is not none
  match each(0..11) {
    0 => loose.rows.clear()
    1 => loose.rows.truncate(239)
    2 => loose.rows.push(row)
    3 => loose.rows[7].pixels.truncate(319)
    4 => loose.rows[7].pixels.push(0)
    5 => loose.palettes.truncate(239)
    6 => loose.palettes.push(Frozen.of(loose_palette()))
    7 => loose.palettes[239].edit_value(last => last.entries.truncate(255))
    8 => loose.palettes[239].edit_value(last => last.entries.push(Entry { y: 0, u: 0, v: 0 }))
    9 => loose.palettes[239].edit_value(last => { last.entries[1] = Entry { y: 0, u: 69, v: 0 } })
    else => loose.border = 256
  }

  expect bytes.try_decode<Frame>(bytes.encode(loose)) is none
}

// These are the bytes that the package wrote when a frame had only its rows.
test "a frame that was saved before there were palettes still opens" {
  var frame = Frame.new()
  frame.rows[0].pixels[0] = 7
  frame.rows[0].is_flipped = true
  frame.rows[1].has_burst = false

  var saved: List<u8> = [0x81, 0xac, 0xa3, 0x81, 0xaf, 0x99, 0xb8, 0xf0, 0x03]
  saved.extend([0x49, 0x43, 0x5e, 0x4b, 0x26, 0x6e])
  for row in frame.rows {
    saved.extend([u8(Int(row.is_flipped)), 0x59, 0x40, 0x01])
    saved.extend(row.pixels)
    saved.push(u8(Int(row.has_burst)))
  }

  expect bytes.try_decode<Save>(saved) == Save { frame }
}
