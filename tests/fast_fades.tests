// Trails that are all alike, and fade as fast as the simulated sky's fastest.

import ./helpers { Air, site }

test "200 bytes get through within 15 trails that fade at up to 120 dB a second" {
  (peak, fade) = (10 * each(22..=26), each(1_000, 1_100, 1_200))
  var air = Air.new([site(7)])
  air.post(0, "x".repeat(200))
  for _ in 0..15 { air.trail(peak, fade) }
  expect air.has_shown_all()
}
