fn responses_at(table: Table, place: Int, lane: Int) -> List<Int> {
  List.filled_by(256, index => Int(table[place * place_size + index * lanes + lane]))
}

// Each console pixel adds its response whatever the others are. So a lane's lowest and highest sums
// come from choosing the worst index for each pixel separately. Two groups fall on each lane, half
// a block apart.
test "no row can overflow a lane" {
  table = tables[each(0..2)]
  for lane in 0..lanes {
    var low = 0, high = 0
    for place in 0..group_size {
      for source in [lane, lane ^ (block_size / 2)] {
        values = responses_at(table, place, source)
        low += values.min() else panic("there are 256")
        high += values.max() else panic("there are 256")
      }
    }

    expect -32_768 <= low and high <= 32_767
  }
}

test "the black that pads a row gives nothing but its own luma" {
  table = tables[each(0..2)]
  for place in 0..group_size {
    for lane in 0..lanes {
      is_own_luma = lane < 2 * block_size and lane % block_size == place + 2
      expect is_own_luma or responses_at(table, place, lane)[0] == 0
    }
  }
}

test "a dither repeats, apart from the strips that a dot reaches and the ones after them" {
  var row = Row {}
  for x in 0..console.width { row.pixels[x] = u8(x % 4) }
  expect find_repeats(row).bits == 0b01_1111_1100
  row.pixels[5 * lanes + 2] = 9
  expect find_repeats(row).bits == 0b01_1000_1100
}
