// Tells one trail from the next, and estimates how fast it's fading, from the strength of the
// frames that it has carried.
//
// Most trails lose power exponentially, which is a straight line in decibels. So this fits a line
// to the last few readings by least squares. The handshake gives only two, some 20 ms apart, so the
// slope is pulled toward a typical trail's, by less and less as the readings spread out.
//
// A trail fades alike at both ends, but each has its own noise. So a strip's readings give only the
// slope, and the level comes from the base.

import ./modem { Level }

// In tenths of a decibel a second.
pub type FadeRate = u16

// A trail's strength at the base at some time, and how fast it should be assumed to fall.
pub data Forecast { level: Level, fade: FadeRate }

// The fastest fade that the link has to suit.
const max_fade: FadeRate = 1_200

// A handshake's forecast is pulled toward a typical fade, so from this one up it may be too
// hopeful.
const fast_fade: FadeRate = 800

// Only a few are kept, so that the line follows a large trail that holds steady and then drops.
const max_readings = 5

// After this much silence, a trail is taken to be over.
const max_silence = 300ms

// A path may stay faintly open between trails, so that no silence marks the next one. A probe
// that's this much stronger does, which is well beyond what a modem's meter wavers by.
const new_trail_rise = 30

// These are standard deviations and a mean, in the units of Level and FadeRate.
const reading_noise = 5.0
const typical_fade = 500.0
const fade_spread = 400.0

// How much the typical fade counts beside the readings, in seconds squared.
const typical_weight = (reading_noise / fade_spread).powi(2)

pub data Reading { level: Level, at: MonotonicTime }

pub type Tracker {
  readings: List<Reading> = [],

  // The weakest level since the trail began, which the last few readings may no longer include.
  faintest: Level = 0,
}
  claim if @readings.last() is some(reading) { @faintest <= reading.level }

pub fn Tracker.new() -> Tracker { Tracker {} }

pub fn Tracker.latest(self) -> Reading? { @readings.last() }

fn Tracker.has_recent_reading(self, time: MonotonicTime) -> Bool {
  @latest() is some(last) and time - last.at <= max_silence
}

// Whether a probe begins a new trail. No other frame does.
pub fn Tracker.is_new_trail(self, probe: Reading) -> Bool {
  claim result
    == if @latest() is some(reading) {
      probe.at - reading.at > 300ms or probe.level >= @faintest + 30
    } else {
      true
    }

  not @has_recent_reading(probe.at) or Int(probe.level) - @faintest >= new_trail_rise
}

// Forgets all that came before the probe, since a faint path's readings would hide the new fade.
pub fn Tracker.begin_trail(edit self, probe: Reading) {
  @readings.clear()
  @faintest = probe.level
}

pub fn Tracker.add(edit self, reading: Reading) {
  claim @latest() == reading

  // A stray receipt can follow a silence, and no line should be fitted across that.
  if not @has_recent_reading(reading.at) { @readings.clear() }
  if @readings.size == max_readings { _ = @readings.remove(0) }
  @readings.push(reading)
  @faintest = min(@faintest, reading.level)
}

// The level at `time`, if that's between the latest reading and `next`, or else the level of
// `next`.
pub fn Tracker.level_at(self, time: MonotonicTime, next: Reading) -> Level {
  spec before = @latest()?.level else next.level
  claim min(before, next.level) <= result <= max(before, next.level)

  last = @latest() else return next.level
  if time < last.at or next.at <= time { return next.level }
  drop = Int(last.level) - next.level
  Level(next.level + (next.at - time) * drop / (next.at - last.at))
}

// Carries the base's reading forward to `time`. Returns none if no trail is open then.
pub fn Tracker.forecast(self, at_base: Reading, time: MonotonicTime) -> Forecast? {
  // However strongly the strip hears a trail, it expects no more than the base heard.
  claim if result is some(forecast) { forecast.level <= at_base.level }

  if not @has_recent_reading(time) { return none }

  var total_age = 0.0, total_level = 0.0
  for reading in @readings {
    total_age += (time - reading.at).float_seconds()
    total_level += F64(reading.level)
  }

  mean_age = total_age / F64(@readings.size)
  mean_level = total_level / F64(@readings.size)
  var weight = typical_weight, weighted_fade = typical_weight * typical_fade
  for reading in @readings {
    age = (time - reading.at).float_seconds() - mean_age
    weight += age * age
    weighted_fade += age * (F64(reading.level) - mean_level)
  }

  // A piece that outlasts its trail is lost whole, while one that ends early only costs another
  // receipt. So the fade is raised by its standard error, and a trail is never assumed to grow.
  fade = weighted_fade / weight
  cautious_fade = fade + reading_noise / weight.sqrt()
  drop = (fade * (time - at_base.at).float_seconds()).round().to_int_clamped(0, 65_535)
  Forecast {
    level: Level(max(at_base.level - drop, -32_768)),
    fade: FadeRate(cautious_fade.round().to_int_clamped(0, 65_535)),
  }
}

pub fn Forecast.is_fast(self) -> Bool { @fade >= fast_fade }

// The forecast for `time` if the trail has faded at 120 dB a second since the base's reading, and
// goes on so.
pub fn Forecast.at_worst(self, at_base: Reading, time: MonotonicTime) -> Forecast {
  claim result.level <= @level and result.fade >= @fade

  // The reading and the drop are each rounded to a tenth of a decibel, which mustn't tip the
  // balance.
  drop = (time - at_base.at) * max_fade / 1s + 2
  Forecast {
    level: Level((at_base.level - drop).clamp(-32_768, @level)),
    fade: max(@fade, max_fade),
  }
}
