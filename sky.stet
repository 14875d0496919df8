// Simulated meteor trails on the path between one strip and the base.

pub module

import math { pi, tau }
import random
import ./link/modem { max_path_delay, preamble_time }
import ./meteor { Level, Rate, Reception, Transmission }

// Below this many decibels, no modem would notice a frame.
const noise_floor = 4.0

// The standard deviation of a modem's measure of the signal, in decibels.
const meter_noise = 0.5

// Extra noise at a station, in decibels. All that it hears is weaker by that much.
pub type Noise = F64 where it >= 0.0

// A small trail starts to fade at once. A large one first holds for `hold`, and wavers as the wind
// bends it. `peak` is in decibels above the noise, and `fade` in decibels a second.
pub data Trail {
  starts_at: MonotonicTime,
  peak: F64,
  fade: F64,
  hold: Duration = 0s,
  path_delay: Duration = 5ms,
} where -100.0 <= peak <= 200.0, fade >= 1.0

// The signal's strength in decibels above the noise.
pub fn Trail.strength(self, time: MonotonicTime) -> F64 {
  age = time - @starts_at
  if age < 0s { return -F64.infinity() }
  if age < @hold {
    return @peak - 2.0 + 2.0 * (tau * 3.0 * (@hold - age).float_seconds()).cos()
  }

  @peak - @fade * (age - @hold).float_seconds()
}

pub fn Trail.ends_at(self) -> MonotonicTime {
  @starts_at + @hold + seconds((@peak - noise_floor) / @fade)
}

// Returns what the far end hears of a frame, which is nothing if the preamble was too weak. Bytes
// that are sent into too weak a signal are likely to arrive damaged. `noise` is the far end's.
pub fn Trail.carry(
  self,
  sent: Transmission,
  edit rng: random.Rng,
  noise: Noise = 0.0,
) -> Reception? {
  if @strength(sent.starts_at) - noise < decibels(sent.rate.min_level) - noise_floor { return none }

  var bytes = sent.bytes, time = sent.starts_at + preamble_time
  for edit byte in bytes {
    time += sent.rate.byte_time()
    if rng.float() < 8.0 * bit_error_rate(@strength(time) - noise, sent.rate) {
      byte ^= u8(1) << rng.below(8)
    }
  }

  measured = (@strength(time) - noise + meter_noise * rng.normal()) * 10.0
  level = Level(measured.round().to_int_clamped(-32_768, 32_767))
  Reception { bytes, rate: sent.rate, level, ended_at: time + @path_delay }
}

// The usual approximation for binary phase-shift keying. At a rate's minimum level, about one bit
// in 5,000 is wrong.
fn bit_error_rate(strength: F64, rate: Rate) -> F64 {
  slowdown = F64(Rate.kbps4.bits_per_second) / F64(rate.bits_per_second)
  energy = F64(10).pow(strength / 10.0) * slowdown
  min((-energy).exp() / (2.0 * (pi * energy).sqrt()), 0.5)
}

// An endless series of random trails, which are counted from the first time that's passed to
// `trail_at`. Two skies with the same seed and gap have the same trails if they're counted from the
// same time, as two strips in one valley might. A Simulation counts each new sky's from its own
// start.
pub type Sky { rng: random.Rng, mean_gap: Duration, path_delay: Duration, trail: Trail? = none }

// `mean_gap` is the average wait between trails, though many are too weak to be of use.
pub fn Sky.new(seed: Int, mean_gap: Duration = 1m) -> Sky {
  require mean_gap >= 0s

  var rng = random.new(seed)
  path_delay = max_path_delay - 1us * rng.below(5_000)
  Sky { rng, mean_gap, path_delay }
}

// Counts the trails from `time`, unless they have already begun.
internal fn Sky.begin(edit self, time: MonotonicTime) {
  if @trail is none { @trail = @new_trail(time) }
}

// Returns the trail that's open at `time`, or else the next one. Times mustn't go backward.
pub fn Sky.trail_at(edit self, time: MonotonicTime) -> Trail {
  var trail = @trail else @new_trail(time)
  while trail.ends_at() < time { trail = @new_trail(trail.ends_at()) }
  @trail = trail
  trail
}

// Most trails are weak and last a fraction of a second. About one in twenty is large.
fn Sky.new_trail(edit self, after: MonotonicTime) -> Trail {
  starts_at = after + seconds(@mean_gap.float_seconds() * exponential(edit @rng))
  peak = min(10.0 + 7.0 * exponential(edit @rng), 60.0)
  fade = 15.0 * F64(8).pow(@rng.float())
  hold = if peak > 31.0 { seconds(2.0 * @rng.float()) } else { 0s }
  Trail { starts_at, peak, fade, hold, path_delay: @path_delay }
}

fn exponential(edit rng: random.Rng) -> F64 { -(1.0 - rng.float()).ln() }

fn decibels(level: Level) -> F64 { F64(level) / 10.0 }

// A wait that's too long for a Duration is as good as forever.
fn seconds(count: F64) -> Duration {
  1us * (count * 1e6).round().to_int_clamped(-(1 << 60), 1 << 60)
}
