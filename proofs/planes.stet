// What a line's planes hold, and why painting them gives the model's pixels.

part of planes

// Console pixel x's first sample is in the planes, as the model has it.
pub spec fn Planes.has_first(self, drawing: Drawing, x: Int) -> Bool {
  at = filters.reach + 2 * x
  0 <= margin + x < size
    and @first_luma[margin + x] + luma_offset == drawing.luma(at)
    and 2 * @u[margin + x] == drawing.u(at)
}

pub spec fn Planes.has_second(self, drawing: Drawing, x: Int) -> Bool {
  at = filters.reach + 2 * x + 1
  0 <= margin + x < size
    and @second_luma[margin + x] + luma_offset == drawing.luma(at)
    and 2 * @v[margin + x] == drawing.v(at)
}

pub spec fn Planes.are_of(self, drawing: Drawing) -> Bool {
  drawing.has_even_phases()
    and every x in 0..console.width + 1 { @has_first(drawing, x) and @has_second(drawing, x - 1) }
}

// The light that painting gives to pixel x of the picture, as the model measures it.
spec fn Planes.light(self, has_color: Bool, x: Int, channel: Int) -> Int {
  require 0 <= x < picture.width

  at = margin + x / 2
  (y, u, v) = if x % 2 == 0 {
    (@second_luma[at - 1] + 2 * @first_luma[at] + @second_luma[at], 2 * @u[at], @v[at - 1] + @v[at])
  } else {
    (@first_luma[at] + 2 * @second_luma[at] + @first_luma[at + 1], @u[at] + @u[at + 1], 2 * @v[at])
  }

  y + 4 * luma_offset + if has_color { model.tint(u, v, channel) } else { 0 }
}

pub spec fn Planes.byte(self, has_color: Bool, x: Int, channel: Int) -> Int {
  opaque
  if channel == 3 or not (0 <= x < picture.width) {
    picture.opaque
  } else {
    model.to_byte(@light(has_color, x, channel))
  }
}

// These are the bytes of the pixels from `start` on.
pub spec fn Planes.are_in(self, has_color: Bool, start: Int, rgba: [u8]) -> Bool {
  every at in 0..rgba.size { rgba[at] == @byte(has_color, start + at / 4, at % 4) }
}

// Each strip in `repeats` looks just like the one before it.
pub spec fn Planes.repeat_at(self, has_color: Bool, repeats: Strips) -> Bool {
  every x in 2 * lanes..picture.width {
    if repeats.has(x / (2 * lanes)) {
      every channel in 0..4 {
        @byte(has_color, x, channel) == @byte(has_color, x - 2 * lanes, channel)
      }
    }
  }
}

pub proof fn paints_the_model(parts: Planes, drawing: Drawing) {
  require parts.are_of(drawing)
  claim every x in 0..picture.width {
    every channel in 0..4 {
      parts.byte(drawing.has_color, x, channel) == drawing.byte(x, channel)
    }
  } by {
    paints_a_pixel(parts, drawing, x, channel)
  }
}

proof fn paints_a_pixel(parts: Planes, drawing: Drawing, x: Int, channel: Int) {
  require parts.are_of(drawing), 0 <= x < picture.width
  claim parts.byte(drawing.has_color, x, channel) == drawing.byte(x, channel)

  model.color_between(drawing, filters.reach + x)
}
