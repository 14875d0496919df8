// Trails that are all alike, and fade as fast as the simulated sky's fastest.

import meteor { StripId }
import ./helpers/air { Air, PathMicros, airstrip }

test "200 bytes get through within 15 trails that fade at up to 120 dB a second" {
  (peak, fade) = (10 * each(22..=26), each(1_000, 1_100, 1_200))
  var air = Air.new([airstrip(7)])
  air.post(0, "x".repeat(200))
  for _ in 0..15 { air.trail(peak, fade) }
  expect air.has_shown_all()
}

// Extra noise at the base, or at the strip if it's negative, in tenths of a decibel.
type NoiseAtEitherEnd = Int where -100 <= it <= 100

test "no report stalls on a fade of up to 120 dB a second, whatever the path and the noise" (
  id: StripId,
  path: PathMicros,
  base_noise: NoiseAtEitherEnd,
  nudge: u8,
) {
  // This is at the noisier end.
  peak = 10 * each(22, 25, 28, 32, 40) + Int(nudge) % 30
  fade = each(600, 900, 1_200) - Int(nudge)
  var air = Air.new([airstrip(id, 1us * path)], base_noise)
  air.post(0, "x".repeat(1_000))
  for _ in 0..350 {
    if not air.has_shown_all() { air.trail(peak + max(base_noise, 0), fade) }
  }

  expect air.has_shown_all()
}

// These leave no time for a piece after a second hello, so the first has to suit the base.
test "nor does a report stall on weaker trails, where a fade could pass for noise at the strip" {
  var air = Air.new([airstrip(each(7, 65_535), each(1ms, 4ms, 7ms))])
  (peak, fade) = (each(190, 200, 210, 215), each(950, 1_200))
  air.post(0, "x".repeat(200))
  for _ in 0..100 { air.trail(peak, fade) }
  expect air.has_shown_all()
}
