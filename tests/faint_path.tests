// A strip hears the base faintly between trails, though the noisier base can't hear the strip.

import meteor { Base, Reception, Strip, StripId, Transmission }
import random
import ../link/helpers { at }
import ../sky { Noise, Sky, Trail }
import ./helpers/air { Air, airstrip }

test "a closure is shown on the first good trail, after a minute of a faint path" {
  base_noise = each(30, 60, 100)
  for id in 0..50 {
    var air = Air.new([airstrip(id, floor: 90)], base_noise)
    air.post(0, "CLOSED", 2h)
    air.trail(250)
    expect air.has_shown_all()
  }
}

// With 1 dB of noise the base hears the hellos, but there's no room for a piece.
test "a strip answers at most one probe in ten while there's only the faint path" {
  base_noise = each(60, 10)
  var air = Air.new([airstrip(7, floor: 90)], base_noise)
  air.post(0, "CLOSED", 2h)
  air.wait(1h)
  expect air.airstrips[0].hellos * 10 <= air.probes
  if base_noise == 60 { expect air.probes == 100_000 }
}

// A spell in which the path is too faint for the base, by so many tenths of a decibel.
data Spell { shortfall: Shortfall, seconds: Seconds }
type Shortfall = Int where 1 <= it <= 100
type Seconds = Int where 1 <= it <= 60
type Spells = List<Spell> where it.size <= 4

// These are in tenths of a decibel. A usable trail has 3 dB in hand at the slowest rate.
type UsableLevel = Int where 110 <= it <= 400
type BaseNoise = Int where 1 <= it <= 100

test "whatever faint path came before, a good trail is used, even if it builds up slowly" (
  id: StripId,
  base_noise: BaseNoise,
  spells: Spells,
  at_base: UsableLevel,
) {
  var air = Air.new([airstrip(id, floor: 80)], base_noise)
  air.post(0, "CLOSED", 2h)
  air.wait(1m)
  for spell in spells {
    air.open(1s * spell.seconds, 80 + base_noise - spell.shortfall)
  }

  if each(false, true) {
    for level in 80..at_base + base_noise by 10 { air.open(36ms, level) }
  }

  air.open(1s, at_base + base_noise)
  expect air.has_shown_all()
}

test "a hello that's sent as a trail builds up doesn't hide the rise" {
  var air = Air.new([airstrip(15, floor: 80)], base_noise: 1)
  air.post(0, "CLOSED", 2h)
  air.wait(1m)
  for level in 80..=110 by 10 { air.open(36ms, level) }
  air.open(1s, 111)
  expect air.has_shown_all()
}

test "neighbors that share a faint path still take turns on the trails" {
  var air = Air.new(List.filled_by(each(2, 6), id => airstrip(id, floor: 90)), each(30, 60, 100))
  for index in 0..air.airstrips.size { air.post(index, "CLOSED", 2h) }
  for _ in 0..3 { air.trail(250) }
  expect air.has_shown_all()
}

// A simulated sky, over a path that may never drop below 9 dB.
type Route { sky: Sky, has_floor: Bool, rng: random.Rng }

fn Route.carry(edit self, sent: Transmission, noise: Noise = 0.0) -> Reception? {
  var trail = @sky.trail_at(sent.starts_at)
  if @has_floor and trail.strength(sent.starts_at) < 9.0 {
    trail = Trail { ..trail, starts_at: sent.starts_at, peak: 9.0, fade: 1.0, hold: 0s }
  }

  trail.carry(sent, edit @rng, noise)
}

// How long a two-hour closure takes to be shown, or none if it expires.
fn closure_wait(seed: Int, base_noise: Noise, has_floor: Bool) -> Duration? {
  var route = Route { sky: Sky.new(seed), has_floor, rng: random.new(seed) }
  var base = Base.new(), strip = Strip.new(StripId(seed % 128)), now = at(0s)
  strip.post("CLOSED", 2h, now, urgency: :urgent)
  while now < at(2h) {
    if not has_floor {
      now = max(now, route.sky.trail_at(now).starts_at - 1us * route.rng.below(36_000))
    }

    var sent = base.probe(now) else panic("no probe")
    loop {
      answer = strip.receive(route.carry(sent) else break) else break
      heard = route.carry(answer, base_noise) else break
      response = base.receive(heard) else break
      if response.report is some(report) { return report.age(heard.ended_at) }
      sent = response.reply
    }

    now = base.next_probe_at
  }

  none
}

fn median_wait(base_noise: Noise, has_floor: Bool) -> Duration {
  waits = List.filled_by(200, seed => closure_wait(seed, base_noise, has_floor))
  expect waits.count(wait => wait is none) == 0
  waits.filter_map(wait => wait).sorted()[100]
}

test "under 200 skies, a faint path loses no closure, and adds at most a fifth to its wait" {
  set_time_limit(120s)
  base_noise = each(6.0, 10.0, 3.0)
  expect median_wait(base_noise, has_floor: true) * 5
    <= median_wait(base_noise, has_floor: false) * 6
}
