// A reading of a clock that has been running for a year, plus `time`.
pub fn at(time: Duration) -> MonotonicTime { MonotonicTime.distant_past() + 8_760h + time }

pub fn flipped(frame: [u8], bits: [Int]) -> List<u8> {
  var damaged = copy frame
  for bit in bits { damaged[bit / 8] ^= u8(1) << (bit % 8) }
  damaged
}

// Calls `check` on each copy of the frame that has one, two or three wrong bits.
pub fn with_wrong_bits(frame: [u8], check: fn([u8])) {
  for a in 0..frame.size * 8 {
    check(flipped(frame, [a]))
    for b in 0..a {
      check(flipped(frame, [a, b]))
      for c in 0..b { check(flipped(frame, [a, b, c])) }
    }
  }
}
