// A buoy in a harbor, drawn as finished art. The water is only a change of palette.

import oldtv { Frame, Rgb }

const water_line = 130

const red = Rgb { red: 255, green: 0, blue: 0 }
const white = Rgb { red: 255, green: 241, blue: 232 }
const yellow = Rgb { red: 255, green: 236, blue: 39 }
const orange = Rgb { red: 255, green: 163, blue: 0 }
const green = Rgb { red: 0, green: 228, blue: 54 }
const sky = Rgb { red: 41, green: 173, blue: 255 }
const sand = Rgb { red: 255, green: 204, blue: 170 }
const iron = Rgb { red: 29, green: 43, blue: 83 }

pub fn buoy() -> Frame {
  var rgba = List<u8>()
  for y in 0..oldtv.frame_height {
    for x in 0..oldtv.frame_width {
      color = color_at(x, y)
      rgba.extend([color.red, color.green, color.blue, 255])
    }
  }

  var frame = Frame.from_rgba(rgba)
  frame.border = frame.rows[0].pixels[0]  // The top left corner is sky.
  var water = frame.palette_of(water_line)
  for index in u8(0)..=255 { water.set(index, under_water(water.color_of(index))) }
  frame.set_rows_palette(water_line, oldtv.frame_height - 1, water)
  frame
}

fn under_water(color: Rgb) -> Rgb {
  Rgb { red: color.red / 2, green: color.green / 2 + 16, blue: color.blue / 2 + 48 }
}

fn color_at(x: Int, y: Int) -> Rgb {
  if buoy_at(x - 150, y - water_line) is some(color) { return color }
  if is_fish(x - 70, y - 172) or is_fish(x - 236, y - 158) { return orange }
  if is_in_oval(x - 262, y - 40, 20, 20) { return yellow }
  if is_in_oval(x - 60, y - 44, 38, 9) or is_in_oval(x - 54, y - 35, 18, 11) { return white }
  if y > 216 + (x % 80 - 40).abs() / 6 { return sand }
  if y > 184 + x / 12 * 7 % 20 and (x + (y % 16 - 8).abs() / 3) % 36 < 4 { return green }
  sky
}

fn buoy_at(x: Int, depth: Int) -> Rgb? {
  if is_in_oval(x, depth + 70, 6, 6) { return yellow }
  if (-64 <= depth < 0 and x.abs() < 30 + depth / 3)
      or (depth >= 0 and is_in_oval(x, depth, 30, 34)) {
    return if (depth + 74) / 16 % 2 == 0 { red } else { white }
  }

  if 0 < depth < 94 and x.abs() <= depth / 4 % 2 + 1 { return iron }
  none
}

fn is_fish(x: Int, y: Int) -> Bool {
  is_in_oval(x, y, 14, 7) or (10 < x < 22 and y.abs() < x - 12)
}

fn is_in_oval(x: Int, y: Int, half_width: Int, half_height: Int) -> Bool {
  (x * half_height).pow(2) + (y * half_width).pow(2) < (half_width * half_height).pow(2)
}
