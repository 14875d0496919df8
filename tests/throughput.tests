// Checks that fitting each fade pays, against a plain link with one rate and one piece size.

import meteor { Rate, Transmission }
import random
import ../simulation { Simulation }
import ../sky { Sky, Trail }
import ./helpers/skies { started_sky }

const period = 20m
const mean_gap = 3s

// Sends a frame at `time`, and moves that on to when an answer could start.
fn crosses(
  trail: Trail,
  size: Size,
  rate: Rate,
  edit time: MonotonicTime,
  edit rng: random.Rng,
) -> Bool {
  sent = Transmission { bytes: List.filled(size, u8(0)), rate, starts_at: time }
  time = sent.ends_at() + trail.path_delay + 2ms
  trail.carry(sent, edit rng)?.bytes == sent.bytes
}

// The plain link probes as often, and has frames of the same sizes, but for a receipt with no strip
// or level. It sends until a frame is lost. Returns the bytes that each trail carried.
fn plain_bytes(seed: Int, rate: Rate, size: Size) -> List<Int> {
  var sky = Sky.new(seed, mean_gap), rng = random.new(seed), carried = List<Int>()
  var time = Simulation.new(seed).now
  end = time + period
  while time < end {
    trail = sky.trail_at(time)
    time = trail.starts_at + 1us * rng.below(36_000)
    var total = 0
    if crosses(trail, 1, rate, edit time, edit rng)
        and crosses(trail, 4, rate, edit time, edit rng) {
      while crosses(trail, 5, rate, edit time, edit rng)
          and crosses(trail, 9 + size, rate, edit time, edit rng) {
        total += size
      }
    }

    carried.push(total)
    time = max(time, trail.ends_at()) + 1us
  }

  carried
}

data Tally { carried: Map<MonotonicTime, Int> = Map(), pieces: Int = 0, lost: Int = 0 }

fn fitted(seed: Int) -> Tally {
  var simulation = Simulation.new(seed), sky = started_sky(simulation, seed, mean_gap)
  var tally = Tally {}
  simulation.add_strip(1, sky)
  simulation.post(1, List.filled(1_000_000, u8(0)), 1h)
  for event in simulation.run(period) {
    if event is :frame(frame) and frame.kind() == :piece {
      tally.pieces += 1
      if not frame.is_intact() {
        tally.lost += 1
        continue
      }

      // All but the first piece have at most 10 bytes of overhead.
      trail = sky.trail_at(frame.sent.starts_at)
      tally.carried.get_or_insert(trail.starts_at, 0) += frame.sent.bytes.size - 10
    }
  }

  tally
}

// A few large trails carry most of the bytes, but a short report has no use for more than its size.
fn useful(carried: [Int]) -> Int { carried.sum(bytes => min(bytes, 200)) }

test "seven pieces in eight arrive" {
  tally = fitted(each(1, 2, 3))
  expect tally.lost * 8 < tally.pieces
}

// A fixed setting can suit short reports or long ones, but not both.
test "no fixed setting carries more bytes, or is much better for short reports" {
  seed = each(1, 2)
  carried = fitted(seed).carried.values()
  for rate in Rate.all {
    for size in [16, 32, 64, 128, 256, 1_024] {
      plain = plain_bytes(seed, rate, size)
      expect carried.sum() > plain.sum() and useful(carried) * 10 > useful(plain) * 9
      expect carried.sum() * 2 > plain.sum() * 3 or useful(carried) * 2 > useful(plain) * 3
    }
  }
}
