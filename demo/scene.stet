// A sunset, drawn with the tricks that artists used for a television.

import oldtv { Frame, color_index }

const horizon = 150
const banner_top = 216

// From the top of the sky to the horizon.
const sky: [u8; 10] = [0x12, 0x22, 0x23, 0x34, 0x45, 0x56, 0x67, 0x68, 0x79, 0x7b]

const title = [
  ".###..#.....####.....#####.#...#",
  "#...#.#.....#...#......#...#...#",
  "#...#.#.....#...#......#...#...#",
  "#...#.#.....#...#......#...#...#",
  "#...#.#.....#...#......#...#...#",
  "#...#.#.....#...#......#....#.#.",
  ".###..#####.####.......#.....#..",
]

pub fn sunset() -> Frame {
  var frame = Frame.new()
  for y in 0..oldtv.frame_height {
    for x in 0..oldtv.frame_width { frame.rows[y].pixels[x] = index_at(x, y) }

    // The banner is drawn in blue and gold, and has no burst.
    frame.rows[y].has_burst = y < banner_top
  }

  frame
}

fn index_at(x: Int, y: Int) -> u8 {
  if y >= banner_top { return banner_at(x, y - banner_top) }
  if balloon_at(x - 70, y - 52) is some(index) { return index }
  if y >= horizon { return sea_at(x, y - horizon) }
  if y > ridge(x, 20, 104) or y > ridge(x, 85, 126) or y > ridge(x, 315, 112) {
    return if is_checked(x, y) { 0x22 } else { 0x12 }
  }

  if is_in_circle(x - 205, y - 132, 30) {
    return if is_checked(x, y) { 0x7e } else { 0x7d }
  }

  // Every other band is a checkerboard of the two beside it.
  band = y * (2 * sky.size - 1) / horizon
  sky[(band + Int(is_checked(x, y))) / 2]
}

// The envelope is nothing but gray stripes. Where they fall on the color wave decides their color.
fn balloon_at(x: Int, y: Int) -> u8? {
  half_width = if y < 14 { max(30 * 30 - y * y, 0).isqrt() } else { 26 - (y - 14) * 5 / 6 }
  if -30 < y < 38 and x.abs() < half_width {
    panel = (x + half_width) * 5 / (2 * half_width)
    return if (x + panel).floor_mod(2) == 0 { 0x0b } else { 0x04 }
  }

  if 38 <= y < 44 and x.abs() is 4 | 5 { return 0x01 }
  if 44 <= y < 52 and x.abs() <= 5 { return 0x73 }
  none
}

fn sea_at(x: Int, depth: Int) -> u8 {
  ripple = (depth / 2 * 37 % 23) - 11
  glint = 26 - depth / 4 + ripple - (x - 205 + ripple / 2).abs()
  if depth % 4 < 2 and glint > 0 {
    return if glint > 8 { 0x7b } else { 0x67 }
  }

  // Upright stripes of two shades melt into a third.
  color_index(15, 5 - (depth / 8 + Int(x % 2 == 1)) / 2)
}

fn banner_at(x: Int, y: Int) -> u8 {
  (column, line) = ((x - 128).floor_div(2), (y - 5).floor_div(2))
  if title.get(line) is some(text) and text.get(column) == '#' { 0x8d } else { 0x13 }
}

fn ridge(x: Int, peak_x: Int, peak_y: Int) -> Int {
  peak_y + (x - peak_x).abs() * 3 / 5 + (x % 14 - 7).abs() / 2
}

fn is_in_circle(x: Int, y: Int, radius: Int) -> Bool { x * x + y * y < radius * radius }

fn is_checked(x: Int, y: Int) -> Bool { (x + y) % 2 == 0 }
