// Holds a strip back while its hellos get it nowhere.

import random
import ./frames { StripId }
import ./modem { Rate }
import ./plan

pub type Backoff {
  // How many hellos in a row the base has missed on this trail, or heard too faintly for a piece.
  pub readonly missed_hellos: Size = 0,
  rng: random.Rng,
}

pub fn Backoff.new(strip: StripId) -> Backoff { Backoff { rng: random.new(strip) } }

// Returns the rate for a hello that should reach the base at this level, or none to hold back. The
// hello counts as missed until `start_afresh`.
pub fn Backoff.try_hello(edit self, at_base: Int) -> Rate? {
  // A neighbor may be answering the same probes, so each miss makes this strip likelier to hold
  // back.
  if @rng.below(@missed_hellos + 1) > 0 { return none }

  // A miss may also mean that the base is noisier than this strip thinks. The slowest rate reaches
  // it if any does, and its receipt will say how it hears.
  rate = if @missed_hellos > 0 { Rate.kbps4 } else { plan.handshake_rate(at_base) }
  @missed_hellos += 1
  rate
}

pub fn Backoff.start_afresh(edit self) { @missed_hellos = 0 }
