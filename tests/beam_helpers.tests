// For tests that look at the beam's scans, which a user can't see.

import /console { Frame }
import /sync { Beam, Scan, lookahead }

// Scans as many lines as the samples allow.
pub fn scan_all(edit beam: Beam, samples: [u8]) -> List<Scan> {
  var scans = List<Scan>(), at = 0
  while samples.size - at >= lookahead {
    scan = beam.scan(samples[at..])
    scans.push(scan)
    at += scan.size
  }

  scans
}

pub fn first_scan(line: [u8]) -> Scan {
  var beam = Beam.new()
  beam.scan(concat([line, console.blank_line]))
}

pub fn stripes() -> List<u8> {
  indexes = List.filled_by(320 * 240, i => if i % 2 == 0 { u8(0x0f) } else { 0x00 })
  (Frame.from_indexes(indexes) catch _ { panic("the size is right") }).encode()
}
