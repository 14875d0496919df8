// Estimates how fast a trail is fading, from the strength of the frames that it has carried.
//
// Most trails lose power exponentially, which is a straight line in decibels. So this fits a line
// to the last few readings by least squares. The handshake gives only two, some 20 ms apart, so the
// slope is pulled toward a typical trail's, by less and less as the readings spread out.
//
// A trail fades alike at both ends, but each has its own noise. So a strip's readings give only the
// slope, and the level comes from the base.

import ./modem { Level }

// In tenths of a decibel a second.
pub type FadeRate = u16

// A trail's strength at the base at some time, and how fast it should be assumed to fall.
pub data Forecast { level: Level, fade: FadeRate }

// The fastest fade that the link has to suit.
const max_fade: FadeRate = 1_200

// Only a few are kept, so that the line follows a large trail that holds steady and then drops.
const max_readings = 5

// After this much silence, what's heard is taken to be a new trail.
const max_silence = 300ms

// These are standard deviations and a mean, in the units of Level and FadeRate.
const reading_noise = 5.0
const typical_fade = 500.0
const fade_spread = 400.0

// How much the typical fade counts beside the readings, in seconds squared.
const typical_weight = (reading_noise / fade_spread).powi(2)

pub data Reading { level: Level, at: MonotonicTime }

pub type Tracker { readings: List<Reading> = [] }

pub fn Tracker.new() -> Tracker { Tracker {} }

pub fn Tracker.latest(self) -> Reading? { @readings.last() }

pub fn Tracker.is_same_trail(self, time: MonotonicTime) -> Bool {
  @readings.last() is some(last) and time - last.at <= max_silence
}

pub fn Tracker.add(edit self, level: Level, time: MonotonicTime) {
  claim @latest() == Reading { level, at: time }

  if not @is_same_trail(time) { @readings.clear() }
  if @readings.size == max_readings { _ = @readings.remove(0) }
  @readings.push(Reading { level, at: time })
}

// The level at `time`, if that's between the latest reading and `next`, or else the level of
// `next`.
pub fn Tracker.level_at(self, time: MonotonicTime, next: Reading) -> Level {
  spec before = @latest()?.level else next.level
  claim min(before, next.level) <= result <= max(before, next.level)

  last = @latest() else return next.level
  if time < last.at or next.at <= time { return next.level }
  drop = Int(last.level) - next.level
  Level(next.level + (next.at - time) * drop / (next.at - last.at))
}

// Carries the base's reading forward to `time`. Returns none if no trail is open then.
pub fn Tracker.forecast(self, at_base: Reading, time: MonotonicTime) -> Forecast? {
  // However strongly the strip hears a trail, it expects no more than the base heard.
  claim if result is some(forecast) { forecast.level <= at_base.level }

  if not @is_same_trail(time) { return none }

  var total_age = 0.0, total_level = 0.0
  for reading in @readings {
    total_age += (time - reading.at).float_seconds()
    total_level += F64(reading.level)
  }

  mean_age = total_age / F64(@readings.size)
  mean_level = total_level / F64(@readings.size)
  var weight = typical_weight, weighted_fade = typical_weight * typical_fade
  for reading in @readings {
    age = (time - reading.at).float_seconds() - mean_age
    weight += age * age
    weighted_fade += age * (F64(reading.level) - mean_level)
  }

  // A piece that outlasts its trail is lost whole, while one that ends early only costs another
  // receipt. So the fade is raised by its standard error, and a trail is never assumed to grow.
  fade = weighted_fade / weight
  cautious_fade = fade + reading_noise / weight.sqrt()
  drop = (fade * (time - at_base.at).float_seconds()).round().to_int_clamped(0, 65_535)
  Forecast {
    level: Level(max(at_base.level - drop, -32_768)),
    fade: FadeRate(cautious_fade.round().to_int_clamped(0, 65_535)),
  }
}

// A handshake's forecast is pulled toward a typical fade, so from 80 dB a second it may be too
// hopeful.
pub fn Forecast.is_fast(self) -> Bool { @fade >= 800 }

// The forecast for `time` if the trail has faded at 120 dB a second since the base's reading, and
// goes on so.
pub fn Forecast.at_worst(self, at_base: Reading, time: MonotonicTime) -> Forecast {
  claim result.level <= @level and result.fade >= @fade

  // The reading and the drop are each rounded to a tenth of a decibel, which mustn't tip the
  // balance.
  drop = (time - at_base.at) * max_fade / 1s + 2
  Forecast {
    level: Level((at_base.level - drop).clamp(-32_768, @level)),
    fade: max(@fade, max_fade),
  }
}
