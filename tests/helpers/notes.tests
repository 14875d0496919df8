// Pairs that are partway through sending a long note.

import meteor { Urgency }
import ./pair { Pair }

pub const long_note = "dry ".repeat(500)
pub const urgent_note = "wet ".repeat(500)

// The base holds one piece of the long note, on subject 1, but its receipt was lost.
pub fn half_sent() -> Pair {
  var pair = Pair {}
  pair.post(long_note, 6h, 1)
  pair.trail(4)
  pair
}

// An urgent note on subject 2 has interrupted the long one, and is half sent too.
pub fn both_half_sent(urgent_lifetime: Duration = 6h) -> Pair {
  var pair = half_sent()
  pair.post(urgent_note, urgent_lifetime, 2, :urgent)
  pair.trail(4)
  pair
}

// At 0 s the base gets one piece of the long note. At 1 s "ice" supersedes it, to last a minute.
pub fn briefly_superseded(urgency: Urgency) -> Pair {
  var pair = Pair {}
  pair.post(long_note, 6h, 1, urgency)
  pair.trail(4, wait: 0s)
  pair.time = 1s
  pair.post("ice", 1m, 1)
  pair
}
