// The signal that a frame stands for, sample by sample. Only claims use this, and encoder.stet is
// proved to send it. The two `level_at` functions have README.md's numbers and not the code's
// constants, so that a slip in one of those breaks a proof.

part of console

internal spec fn Frame.signal(self) -> List<u8> {
  opaque

  claim result.size == signal.samples_per_frame
  claim every at in 0..result.size {
    result[at] == @level_at(at / samples_per_line, at % samples_per_line)
  }

  claim signal.has_clean_pulses(result)

  range_list(0, signal.samples_per_frame)
    .map(at => @level_at(at / samples_per_line, at % samples_per_line))
}

// The level at each sample of each line.
internal spec fn Frame.level_at(self, line: Int, at: Int) -> u8 {
  if @rows.get(line - 19) is some(row) { return row.level_at(@palette_of(line - 19), @border, at) }
  if at < signal.pulse_size_of(line) { 0 } else { 80 }
}

// The level at each sample of a row's line.
internal spec fn Row.level_at(self, colors: Palette, border: u8?, at: Int) -> u8 {
  quarter = (at + if @is_flipped { 2 } else { 0 }) % 4
  if at < 64 {
    0
  } else if @has_burst and 76 <= at < 140 {
    u8(80 + 32 * signal.cosine[quarter])
  } else if 200 <= at < 840 {
    colors.entries[@pixels[(at - 200) / 2]].level(quarter)
  } else if at < 908 and border is some(index) {
    // Where a burst is missing, the border has no wave.
    if 76 <= at < 140 { 80 + colors.entries[index].y } else { colors.entries[index].level(quarter) }
  } else {
    80
  }
}
