// How the beam gets from each of a console's lines to the next. The samples may have noise of up to
// 39 levels. A clean signal is one with none, so the proofs about that pass `frame.signal()`.

part of scanning

// What the beam finds on a console's line. The last line isn't scanned until more has arrived.
//
// One of two samples that are half a wave apart is at least black, so noise can't hold a border
// low for long enough to make a pulse. Nor can it join the border to the next line's pulse.
proof fn console_line(frame: Frame, samples: [u8], k: Int) {
  spec line = sent_line(samples, k)

  require signal.is_near(samples, frame.signal(), 39), 0 <= k < 261

  claim timing.next_pulse(line) == 912
  claim timing.is_long_pulse(line, 0) == (k < 3)

  prove every at in 0..912 { -39 <= line[at] - frame.level_at(k, at) <= 39 }
  prove every at in 912..lookahead { line[at] < 40 }
  prove every at in 872..910 { line[at] >= 40 or line[at + 2] >= 40 }
  prove line[911] >= 40
  prove every at in 872..912 { not timing.is_low(line, at) } by {
    prove at >= 910 or line[at] >= 40 or line[at + 2] >= 40
  }

  prove k < 3 or line[160] >= 40 or line[162] >= 40
  prove timing.is_pulse(line, 912)
}

// Noise of up to 15 levels either way can't give a line a burst, take one away or turn it.
pub proof fn bursts_withstand_noise(row: Row, colors: Palette, border: u8?, line: [u8]) {
  require line.size >= 140,
    every at in 76..140 { -15 <= line[at] - row.level_at(colors, border, at) <= 15 }
  claim timing.burst_phase(line) == if row.has_burst { row.phase() } else { none }

  spec swing = if not row.has_burst { 0 } else if row.is_flipped { -64 } else { 64 }
  prove every cycles in 0..17 {
    -30 * cycles <= timing.swing(line, 0, cycles) - swing * cycles <= 30 * cycles
      and -30 * cycles <= timing.swing(line, 1, cycles) <= 30 * cycles
  }
}

proof fn passes_a_line(state: State, frame: Frame, samples: [u8], k: Int) {
  require signal.is_near(samples, frame.signal(), 39), 0 <= k < 261

  claim state.after(samples[k * 912..])
    == state.after_line(sent_line(samples, k)).after(samples[(k + 1) * 912..])
  claim leftover(samples[k * 912..]) == leftover(samples[(k + 1) * 912..])

  console_line(frame, samples, k)
}

// A set that holds the last line of one frame scans it as soon as the next frame comes.
proof fn passes_the_held_line(state: State, held: [u8], frame: Frame, samples: [u8]) {
  spec line = (held + samples)[..lookahead]

  require signal.is_near(held, console.blank_line, 39), signal.is_near(samples, frame.signal(), 39)

  claim timing.next_pulse(line) == 912 and not timing.is_long_pulse(line, 0)
  claim state.after(held + samples) == state.after_line(line).after(samples)
  claim leftover(held + samples) == leftover(samples)

  prove timing.is_pulse(line, 912)
}

// The set is left holding the frame's last line, which is sent blank.
proof fn leaves_the_last_line(state: State, frame: Frame, samples: [u8], k: Int) {
  require signal.is_near(samples, frame.signal(), 39), 0 <= k <= 261

  claim leftover(samples[k * 912..]) == samples[261 * 912..]
  claim frame.signal()[261 * 912..] == console.blank_line[..]

  decreases 261 - k

  if k < 261 {
    passes_a_line(state, frame, samples, k)
    leaves_the_last_line(state, frame, samples, k + 1)
  }
}
