// Checks that noise at one end costs little more than the same noise at both.

import meteor { StripId }
import ../simulation { Simulation }
import ../sky { Noise, Sky }

const strip_count = 5

data Outcome { median_wait: Duration, pieces: Int, lost: Int }

// Each strip posts 200 bytes an hour, for 400 hours. The noise lasts for `noisy_hours` of each day.
fn outcome(at_base: Noise, at_strips: Noise, noisy_hours: Int) -> Outcome {
  var simulation = Simulation.new(1), waits = List<Duration>(), pieces = 0, lost = 0
  for id in 0..strip_count { simulation.add_strip(StripId(id), Sky.new(id)) }
  for hour in 0..400 {
    is_noisy = hour % 24 < noisy_hours
    simulation.set_base_noise(if is_noisy { at_base } else { 0.0 })
    for id in 0..strip_count {
      simulation.set_strip_noise(StripId(id), if is_noisy { at_strips } else { 0.0 })
      simulation.post(StripId(id), "x".repeat(200), 1h)
    }

    for event in simulation.run(1h) {
      match event {
        :report(report, time) => waits.push(report.age(time))
        :frame(frame) => if frame.kind() == :piece {
          pieces += 1
          if not frame.is_intact() { lost += 1 }
        }
      }
    }
  }

  // A report that never arrived counts as a long wait.
  waits.grow_to(400 * strip_count, 1h)
  waits.sort()
  Outcome { median_wait: waits[waits.size / 2], pieces, lost }
}

fn expect_little_worse(uneven: Outcome, even: Outcome) {
  expect uneven.lost * 8 <= uneven.pieces
  expect uneven.median_wait * 5 <= even.median_wait * 6
}

test "noise at one end loses at most a piece in eight, and adds at most a fifth to the wait" {
  set_time_limit(120s)
  noise = each(3.0, 6.0, 10.0)
  even = outcome(noise, noise, 24)
  expect_little_worse(outcome(noise, 0.0, 24), even)
  expect_little_worse(outcome(0.0, noise, 24), even)
}

test "so does noise at the base that comes and goes each day" {
  set_time_limit(120s)
  expect_little_worse(outcome(6.0, 0.0, 12), outcome(6.0, 6.0, 12))
}
