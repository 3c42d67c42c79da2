import ./console { Row }
import ./tests/beam_helpers { first_scan, scan_all, stripes }

test "a new beam is in step with a new console" {
  var beam = Beam.new()
  expect not beam.is_locked()
  scans = scan_all(edit beam, stripes().repeat(2))
  expect beam.is_locked() and scans.size == 2 * 262 - 1
  for number, scan in scans {
    row = RowNumber.of(number % 262 - 19)
    expect scan == Scan { size: 912, row, burst: if row is none { none } else { 0 } }
  }
}

test "with no pulses, the beam scans 276 lines of 916 samples" {
  var beam = Beam.new()
  scans = scan_all(edit beam, List.filled(600 * 916, each(u8(0), 80, 255)))
  expect not beam.is_locked() and scans.all(scan => scan.size == 916 and scan.burst is none)
  first = scans.find_where(scan => scan.row == 0) else panic("no picture was scanned")
  for row in 0..240 {
    expect scans[first + row].row == row and scans[first + 276 + row].row == row
  }
}

type Offset = Int where 0 <= it < signal.samples_per_frame

test "the beam locks by the 21st whole frame, wherever it joins the signal" (skipped: Offset) {
  var beam = Beam.new()
  scans = scan_all(edit beam, stripes().repeat(1 + 21)[skipped..])
  expect beam.is_locked() and beam.lines_scanned == 261
  for row in 0..240 {
    expect scans[scans.size - 242 + row] == Scan { size: 912, row, burst: 0 }
  }
}

test "after a few missing pulses, the beam catches the next one" {
  missing = each(1, 10)
  var samples = stripes(), beam = Beam.new()
  for line in 50..50 + missing { samples[line * 912..line * 912 + 64].fill(80) }
  scans = scan_all(edit beam, samples)
  expect scans[49..49 + missing].all(scan => scan.size == 916)
  expect scans[50..50 + missing].all(scan => scan.burst is none)
  expect scans[49 + missing].size == 912 - 4 * missing
  expect scans[50 + missing] == Scan { size: 912, row: 31 + missing, burst: 0 }
}

test "a burst gives the wave's phase" {
  phase = each(0..4)
  var line = console.blank_line
  for at in 76..140 { line[at] = u8(80 + 32 * signal.cosine[(at + phase) % 4]) }
  expect first_scan(line).burst == phase
}

test "a burst counts down to half of its strength" {
  (amplitude, expected) = each((16, Phase.of(0)), (15, none), (0, none))
  var line = console.fast_built_in_line(Row { pixels: [0x18; 320] })
  for at in 76..140 { line[at] = u8(80 + amplitude * signal.cosine[at % 4]) }
  expect first_scan(line).burst == expected
}
