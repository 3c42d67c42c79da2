import ./tests/helpers { rgb }

test "a palette says how its colors are shown, and the remaining indexes are black" {
  own = Palette.from_colors([rgb(255, 0, 0), rgb(0, 0, 255), rgb(41, 173, 255), rgb(255, 255, 255)])
  expect [u8(0), 1, 2, 3].map(index => own.color_of(index))
    == [rgb(255, 0, 2), rgb(0, 0, 254), rgb(42, 174, 254), rgb(255, 255, 255)]
  for index in u8(4)..=255 { expect own.entries[index] == Color { y: 0, u: 0, v: 0 } }
}

test "a palette can have 1 color or 256" {
  count = each(1, 256)
  own = Palette.from_colors(List.filled(count, rgb(0, 0, 255)))
  expect own.color_of(u8(count - 1)) == rgb(0, 0, 254)
}

test "any other count is refused, with an error that gives it" {
  count = each(0, 257)
  message = "{Palette.from_colors(List.filled(count, rgb(1, 2, 3))).color_of(0)}" catch e { "{e}" }
  expect message == "a palette needs 1 to 256 colors, but got {count}"
}

test "a copied entry is sent as its original is, and not as the color that's shown" {
  var own = Palette.built_in()
  own.copy_entry(0, own, 26)
  expect own.entries[0] == Color { y: 85, u: 40, v: 0 } and own.color_of(0) == rgb(170, 130, 255)

  own.set(0, rgb(170, 130, 255))
  expect own.entries[0] == Color { y: 80, u: 24, v: 4 }
  expect own.entries[1..] == built_in.entries[1..]
    and Palette.built_in().color_of(0) == rgb(0, 0, 0)
}

test "colors cycle by being copied from the palette as it was" {
  (red, green, blue) = (rgb(255, 0, 0), rgb(0, 255, 0), rgb(0, 0, 255))
  var own = Palette.from_colors([red, green, blue])
  before = own
  for index in u8(0)..3 { own.copy_entry(index, before, (index + 1) % 3) }
  expect own == Palette.from_colors([green, blue, red])
}

test "an entry past the colors that were given can be set" {
  var own = Palette.from_colors([rgb(255, 0, 0)])
  own.set(255, rgb(0, 0, 255))
  expect own.color_of(255) == rgb(0, 0, 254) and own.color_of(254) == rgb(0, 0, 0)
}
