// A side-scrolling game that plays itself, in about 50 colors.

import oldtv { color_index, frame_width, frame_height }
import random

pub const status_top = frame_height - 24

const horizon = 72
const tile_size = 16
const tile_kinds = 12
const map_width = 64
const map_height = (status_top - horizon) / tile_size
const sprite_count = 12

// In a sprite, black is clear.
type Tile = [[u8; tile_size]; tile_size]

pub type Game { tiles: List<Tile>, map: List<u8>, sprites: List<Tile> }

pub fn Game.new() -> Game {
  var rng = random.new(1)
  tiles = List.filled_by(tile_kinds, kind => speckled(edit rng, 3 + kind % 8))
  map = List.filled_by(map_width * map_height, _ => u8(rng.below(tile_kinds)))
  sprites = List.filled_by(3, kind => rounded(speckled(edit rng, 12 + kind)))
  Game { tiles, map, sprites }
}

// Draws every pixel of one frame.
pub fn Game.draw(self, time: Size, edit indexes: [u8]) {
  require indexes.size == frame_width * frame_height

  for y in 0..frame_height {
    edit row = indexes[y * frame_width..(y + 1) * frame_width]
    if y < horizon {
      draw_sky(y, edit row)
    } else if y < status_top {
      @draw_tiles(time, y - horizon, edit row)
    } else {
      @draw_status(time, y - status_top, edit row)
    }
  }

  for number in 0..sprite_count {
    x = bounce(number * 53 + time * (1 + number % 3), frame_width - tile_size)
    y = bounce(number * 37 + time * (1 + number % 2), status_top - tile_size)
    for line, pixels in @sprites[number % 3] {
      at = (y + line) * frame_width + x
      draw_over(pixels, edit indexes[at..at + tile_size])
    }
  }
}

// Each band fades into the next by an ordered dither.
fn draw_sky(y: Size, edit row: [u8]) {
  thresholds = [[0, 8, 2, 10], [12, 4, 14, 6], [3, 11, 1, 9], [15, 7, 13, 5]][y % 4]
  var pattern = [u8(0); tile_size]
  for x in 0..tile_size {
    pattern[x] = color_index(1, 4 + (y + thresholds[x % 4]) / 16)
  }

  for x in 0..frame_width by tile_size { row[x..x + tile_size].copy_from(pattern) }
}

// The ground scrolls by a pixel in each frame.
fn Game.draw_tiles(self, time: Size, y: Size, edit row: [u8]) {
  var strip = [u8(0); frame_width + tile_size]
  for column in 0..strip.size / tile_size {
    kind = @map[y / tile_size * map_width + (time / tile_size + column) % map_width]
    strip[column * tile_size..(column + 1) * tile_size].copy_from(@tiles[kind][y % tile_size])
  }

  row.copy_from(strip[time % tile_size..time % tile_size + frame_width])
}

// The score has tiles for digits, and changes four times a second.
fn Game.draw_status(self, time: Size, y: Size, edit row: [u8]) {
  row.fill(color_index(0, 2))
  if not (4 <= y < 4 + tile_size) { return }
  var score = time / 15
  for x in 16..112 by tile_size {
    row[x..x + tile_size].copy_from(@tiles[score % 10][y - 4])
    score /= 10
  }
}

fn draw_over(pixels: [u8; tile_size], edit row: [u8]) {
  require row.size == tile_size

  for x in 0..tile_size {
    row[x] = if pixels[x] == 0 { row[x] } else { pixels[x] }
  }
}

fn bounce(distance: Int, limit: Int) -> Int { (distance % (2 * limit) - limit).abs() }

fn speckled(edit rng: random.Rng, hue: Int) -> Tile {
  var tile = [[u8(0); tile_size]; tile_size]
  for y in 0..tile_size {
    for x in 0..tile_size { tile[y][x] = color_index(hue, 4 + 2 * rng.below(4)) }
  }

  tile
}

fn rounded(take tile: Tile) -> Tile {
  for y in 0..tile_size {
    for x in 0..tile_size {
      if (2 * x - 15).pow(2) + (2 * y - 15).pow(2) > 256 { tile[y][x] = 0 }
    }
  }

  tile
}
