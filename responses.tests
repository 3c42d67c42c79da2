data Range { low: Int = 0, high: Int = 0 }

// Each console pixel adds its response whatever the others are. So a lane's lowest and highest sums
// come from choosing the worst index for each pixel separately.
fn range_of_sums(tables: [Table], lane: Int) -> Range {
  var range = Range { low: bias[lane], high: bias[lane] }
  for table in tables {
    for responses in table {
      for block in 0..4 {
        values = responses.map(response => Int(response[block][lane]))
        range.low += values.min() else panic("there are 256")
        range.high += values.max() else panic("there are 256")
      }
    }
  }

  range
}

test "no row can overflow a lane" {
  flip = each(0..2)
  for tables in [
    [gray_tables[flip]].list(),
    [notch_tables[flip]],
    [comb_tables[flip], above_tables[flip][0]],
    [comb_tables[flip], above_tables[flip][1]],
  ] {
    for lane in 0..lanes {
      range = range_of_sums(tables, lane)
      expect -32_768 <= range.low and range.high <= 32_767
    }
  }
}

test "the black that pads a row gives no light" {
  for tables in [gray_tables, notch_tables, comb_tables, above_tables[0], above_tables[1]] {
    for table in tables {
      for responses in table { expect responses[0] == [[0; lanes]; 4] }
    }
  }
}
