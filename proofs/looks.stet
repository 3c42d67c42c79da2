// What the model makes of flat areas, dithers and borders.

part of model

pub proof fn pixel_is_drawn(rgba: [u8], frame: Frame, filter: Filter, x: Int, y: Int) {
  require has_rows(rgba, frame, filter, picture.height),
    0 <= x < picture.width,
    0 <= y < picture.height
  claim every channel in 0..3 {
    rgba[y * picture.row_size + 4 * x + channel] == drawing_of(frame, filter, y).byte(x, channel)
  }

  prove every channel in 0..3 {
    row_of(rgba, y)[4 * x + channel] == drawing_of(frame, filter, y).byte(x, channel)
  }
}

// The samples that reach console pixel x all carry one color.
pub spec fn is_flat(line: ColorLine, color: Color, x: Int) -> Bool {
  every at in 2 * x..2 * x + 14 {
    height(line.window, at)
      == color.y + on_wave(color.u, line.phase, at) + on_wave(color.v, line.phase + 3, at)
  }
}

pub proof fn flat_pixels(drawing: Drawing, flat: Color, x: Int) {
  require x >= 0,
    drawing.has_color,
    is_flat(drawing.line, flat, x),
    is_flat(drawing.partner, flat, x)

  claim every half in 0..2 {
    drawing.byte(2 * x + half, 0) == flat.rgb().red
      and drawing.byte(2 * x + half, 1) == flat.rgb().green
      and drawing.byte(2 * x + half, 2) == flat.rgb().blue
  }

  prove every at in 2 * x + 5..2 * x + 9 {
    drawing.u(at) == 32 * flat.u
      and drawing.v(at) == 32 * flat.v
      and drawing.luma(at) == 32 * flat.y
  } by {
    flat_color(drawing.line, flat, x, at)
    flat_color(drawing.partner, flat, x, at)  // A comb averages two lines of the same color.
  }
}

proof fn flat_color(line: ColorLine, flat: Color, x: Int, at: Int) {
  require x >= 0, is_flat(line, flat, x), 2 * x + 5 <= at < 2 * x + 9
  claim color(line.window, line.phase, at) == 16 * flat.u
    and color(line.window, line.phase + 3, at) == 16 * flat.v
}

// Samples that repeat with the wave have a steady color, and softening evens out the rest.
pub proof fn dithered_pixels(drawing: Drawing, x: Int) {
  spec window = drawing.line.window

  require x >= 0, drawing.partner == drawing.line
  require every at in 2 * x..2 * x + 12 { height(window, at) == height(window, at + 4) }

  claim every next in 2 * x + 1..2 * x + 4 { drawing.repeats(next, 1) }

  prove every at in 2 * x + 5..2 * x + 10 {
    drawing.u(at) == drawing.u(at + 1) and drawing.v(at) == drawing.v(at + 1)
  } by {
    steady_color(window, drawing.line.phase, at)
    steady_color(window, drawing.line.phase + 3, at)
  }

  prove every at in 2 * x + 5..2 * x + 9 { drawing.luma(at) == drawing.luma(at + 2) } by {
    steady_color(window, drawing.line.phase, at)
    steady_color(window, drawing.line.phase + 3, at)
  }
}

proof fn steady_color(window: Window, phase: Int, at: Int) {
  require phase >= 0,
    at >= 5,
    every near in at - 5..at + 3 { height(window, near) == height(window, near + 4) }
  claim color(window, phase, at) == color(window, phase, at + 1)
  claim color(window, phase, at)
    == 8 * (
      product(window, phase, at) + product(window, phase, at + 1) + product(window, phase, at + 2)
        + product(window, phase, at + 3)
    )
}

// Gray stripes make just the signal that a flat color would.
pub proof fn striped_pixels(frame: Frame, first: u8, second: u8, x: Int, y: Int) {
  spec drawing = drawing_of(frame, :notch, y)

  require 3 <= x < 317, 0 <= y < 240, frame.rows[y].has_burst
  require frame.palette_of(y).has_two_grays(first, second)
  require every near in x - 3..x + 4 {
    frame.rows[y].pixels[near] == if near % 2 == 0 { first } else { second }
  }

  claim every half in 0..2 {
    drawing.byte(2 * x + half, 0) != drawing.byte(2 * x + half, 1)
  }

  spec colors = frame.palette_of(y).entries
  spec (a, b) = (Int(colors[first].y), Int(colors[second].y))
  spec swing = if frame.rows[y].is_flipped { b - a } else { a - b }
  prove every at in 2 * x..2 * x + 14 {
    height(drawing.line.window, at) == if (at + 2) % 4 < 2 { a } else { b }
  }

  prove every at in 2 * x + 5..2 * x + 9 {
    drawing.u(at) == 16 * swing and drawing.v(at) == 16 * swing and drawing.luma(at) == 16 * (a + b)
  }
}

// Two lines have the same phase, and the same samples in reach of pixel x.
pub spec fn agree_near(a: ColorLine, b: ColorLine, x: Int) -> Bool {
  a.phase == b.phase
    and every at in x..x + 2 * filters.reach + 1 { height(a.window, at) == height(b.window, at) }
}

// A pixel depends on no sample that's out of its reach.
pub proof fn only_near_samples_count(a: Drawing, b: Drawing, x: Int) {
  require x >= 0, a.has_color == b.has_color
  require agree_near(a.line, b.line, x), agree_near(a.partner, b.partner, x)
  claim every channel in 0..3 { a.byte(x, channel) == b.byte(x, channel) }

  prove every at in x + filters.reach - 1..x + filters.reach + 2 {
    a.u(at) == b.u(at) and a.v(at) == b.v(at) and a.luma(at) == b.luma(at)
  }
}
