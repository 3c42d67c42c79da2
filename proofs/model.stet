// Facts about the model's filters, which the vector code and the tables rely on.

part of model

pub spec fn Drawing.has_even_phases(self) -> Bool {
  @line.phase % 2 == 0 and @partner.phase % 2 == 0
}

// At a sample that doesn't carry a part of the color, that part is the mean of its neighbors'.
pub proof fn color_between(drawing: Drawing, at: Int) {
  require drawing.has_even_phases(), at >= 0
  claim if at % 2 == 1 { 2 * drawing.u(at) == drawing.u(at - 1) + drawing.u(at + 1) }
  claim if at % 2 == 0 { 2 * drawing.v(at) == drawing.v(at - 1) + drawing.v(at + 1) }

  // The same holds of each part of each line's color.
  mean_of_neighbors(drawing.line.window, drawing.line.phase, at)
}

proof fn mean_of_neighbors(window: Window, phase: Int, at: Int) {
  require phase >= 0, at >= 0
  claim if (phase + at) % 2 == 1 {
    2 * color(window, phase, at) == color(window, phase, at - 1) + color(window, phase, at + 1)
  }
}

// While the phase is even, every other sample of the color's filter counts, with these weights.
pub spec fn ripple(window: Window, at: Int) -> Int {
  2 * height(window, at)
    - 2 * (height(window, at - 2) + height(window, at + 2))
    + height(window, at - 4)
    + height(window, at + 4)
}

// The two lines' ripples add up if their waves are the same way up.
pub spec fn Drawing.ripples(self, at: Int) -> Int {
  opaque
  (own, other) = (ripple(@line.window, at), ripple(@partner.window, at))
  if @line.phase == @partner.phase { own + other } else { own - other }
}

// The model at one of console pixel x's two samples, in terms of those ripples.
pub proof fn parts_at(drawing: Drawing, x: Int, half: Int) {
  spec at = filters.reach + 2 * x + half
  spec both = drawing.ripples(at)

  require drawing.has_even_phases(), x >= -1, 0 <= half < 2

  claim drawing.luma(at) == 32 * height(drawing.line.window, at) - 2 * both
  claim (if half == 0 { drawing.u(at) } else { drawing.v(at) })
    == if (x % 2 == 0) == (drawing.line.phase == 0) { 2 * both } else { -2 * both }

  color_is_ripple(drawing.line.window, drawing.line.phase + 3 * half, at)
  color_is_ripple(drawing.partner.window, drawing.partner.phase + 3 * half, at)
}

proof fn color_is_ripple(window: Window, phase: Int, at: Int) {
  require phase >= 0, at >= 0, (phase + at) % 2 == 0
  claim color(window, phase, at) == on_wave(2 * ripple(window, at), phase, at)
}

// Drawing a row leaves those above it alone.
pub proof fn adds_a_row(before: [u8], after: [u8], frame: Frame, filter: Filter, y: Int) {
  require has_rows(before, frame, filter, y), y < picture.height, after.size == before.size
  require every at in 0..y * picture.row_size { after[at] == before[at] }
  require drawing_of(frame, filter, y).is_in(row_of(after, y))
  claim has_rows(after, frame, filter, y + 1)
}

// The samples that reach pixel x are the same as those this far to the left.
pub spec fn samples_repeat(window: Window, x: Int, distance: Int) -> Bool {
  x >= distance and every at in x..x + 2 * filters.reach + 1 {
    height(window, at) == height(window, at - distance)
  }
}

pub spec fn Drawing.repeats(self, x: Int, distance: Int) -> Bool {
  every channel in 0..4 { @byte(x, channel) == @byte(x - distance, channel) }
}

pub proof fn same_samples_same_pixel(drawing: Drawing, x: Int, distance: Int) {
  require distance >= 0, distance % 4 == 0
  claim if samples_repeat(drawing.line.window, x, distance)
      and samples_repeat(drawing.partner.window, x, distance) {
    drawing.repeats(x, distance)
  }

  if not (samples_repeat(drawing.line.window, x, distance)
      and samples_repeat(drawing.partner.window, x, distance)) {
    return
  }

  prove every at in x + filters.reach - 1..x + filters.reach + 2 {
    drawing.u(at) == drawing.u(at - distance)
      and drawing.v(at) == drawing.v(at - distance)
      and drawing.luma(at) == drawing.luma(at - distance)
  } by {
    same_color(drawing.line.window, drawing.line.phase, at, distance)
    same_color(drawing.line.window, drawing.line.phase + 3, at, distance)
    same_color(drawing.partner.window, drawing.partner.phase, at, distance)
    same_color(drawing.partner.window, drawing.partner.phase + 3, at, distance)
  }
}

proof fn same_color(window: Window, phase: Int, at: Int, distance: Int) {
  require phase >= 0, at >= distance >= 0, distance % 4 == 0
  require every near in at - 5..at + 6 { height(window, near) == height(window, near - distance) }
  claim color(window, phase, at) == color(window, phase, at - distance)

  prove every near in at - 5..at + 6 {
    product(window, phase, near) == product(window, phase, near - distance)
  }
}

// Turning the wave over turns the color over too, which leaves the same brightness.
pub proof fn gray_ignores_phase(line: ColorLine) {
  spec turned = Drawing { line, partner: line, has_color: false }

  require line.phase % 2 == 0

  claim every x in 0..picture.width {
    every channel in 0..4 {
      gray(line.window).byte(x, channel) == turned.byte(x, channel)
    }
  }

  prove every at in filters.reach - 1..filters.reach + picture.width + 1 {
    gray(line.window).luma(at) == turned.luma(at)
  } by {
    parts_at(turned, at / 2 - 3, at % 2)
    parts_at(gray(line.window), at / 2 - 3, at % 2)
  }
}

// The model decides every byte of a picture.
pub proof fn has_one_picture(a: [u8], b: [u8], frame: Frame, filter: Filter) {
  require has_rows(a, frame, filter, picture.height), has_rows(b, frame, filter, picture.height)
  claim a == b

  prove every at in 0..picture.height * picture.row_size {
    (y, x) = (at / picture.row_size, at % picture.row_size)
    a[at] == row_of(a, y)[x] and b[at] == row_of(b, y)[x] and row_of(a, y)[x] == row_of(b, y)[x]
  }
}
