test "the small tables have every color's levels" {
  for index in u8(0)..=255 {
    expect two_levels(index, false) == (level_of_index(index, 0), level_of_index(index, 1))
    expect two_levels(index, true) == (level_of_index(index, 2), level_of_index(index, 3))
  }
}
