import random

// Static, or only the two ends of the range, which make the largest sums.
fn random_line(edit rng: random.Rng, phase: Phase, is_harsh: Bool) -> ColorLine {
  var window = [u8(0); filters.window_size]
  for edit level in window {
    level = u8(if is_harsh { 255 * rng.below(2) } else { rng.below(256) })
  }

  ColorLine { window, phase }
}

fn expect_plain_pixels(line: ColorLine, partner: ColorLine, edit scratch: Scratch) {
  var fast = [u8(0); picture.row_size], plain = [u8(0); picture.row_size]
  draw(line, partner, edit fast, edit scratch)
  plain_draw(line, partner, edit plain)
  expect fast == plain

  draw_gray(line.window, edit fast, edit scratch)
  plain_draw_gray(line.window, edit plain)
  expect fast == plain
}

test "random lines get the plain filters' pixels, at every pair of phases" (seed: u64) {
  var rng = random.new(seed), scratch = Scratch {}
  for phases in 0..16 {
    line = random_line(edit rng, phases / 4, seed % 2 == 0)
    expect_plain_pixels(line, random_line(edit rng, phases % 4, seed % 2 == 0), edit scratch)
    expect_plain_pixels(line, line, edit scratch)
  }
}

test "so do the widest swings, in every pattern of four samples" {
  var lines = List<ColorLine>(), scratch = Scratch {}
  for pattern in 0..16 {
    var window = [u8(0); filters.window_size]
    for at in 0..window.size { window[at] = u8(255 * ((pattern >> (at % 4)) & 1)) }
    lines.push(ColorLine { window, phase: 0 })
  }

  phase = each(0, 2)
  for line in lines {
    for partner in lines {
      expect_plain_pixels(line, ColorLine { ..partner, phase }, edit scratch)
    }
  }
}
