// Rules that take several calls to state. Each function makes the calls, and is proved to return
// true.

import ./television { Television }
import ./scanning

// Any set ends up the same, whether it gets a signal whole or in pieces of any sizes.
pub fn cutting_makes_no_difference(set: Television, samples: [u8], sizes: [Size]) -> Bool {
  claim result

  var whole = copy set, pieces = copy set, rest = samples
  whole.receive(samples)
  for size in sizes {
    invariant pieces.state().after(pieces.held() + rest) == whole.state()
    invariant scanning.leftover(pieces.held() + rest) == whole.held()

    cut = min(size, rest.size)
    proof scanning.pieces_join(pieces.state(), pieces.held() + rest[..cut], rest[cut..])
    prove pieces.held() + rest[..cut] + rest[cut..] == pieces.held() + rest
    pieces.receive(rest[..cut])
    rest = rest[cut..]
  }

  pieces.receive(rest)
  pieces == whole
}
