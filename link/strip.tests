// These play the base's part by hand, so that each frame's time and strength are exact.

import random
import ./frames { Receipt }
import ./helpers { at }
import ./modem { Level }

const nothing = Receipt { tag: 0, count: 0 }

fn posted(id: StripId, size: Size, lifetime: Duration = 1h) -> Strip {
  var strip = Strip.new(id)
  strip.post(List.filled(size, u8(0)), lifetime, at(0s))
  strip
}

fn Strip.hear_probe(edit self, time: Duration, level: Level = 300) -> Transmission? {
  @receive(Reception { bytes: frames.probe(), rate: :kbps4, level, ended_at: at(time) })
}

fn Strip.hear_receipt(
  edit self,
  held: Receipt,
  time: Duration,
  level: Level = 300,
  at_base: Level = 300,
) -> Transmission? {
  bytes = frames.receipt(@id, :main, held, at_base)
  @receive(Reception { bytes, rate: :kbps4, level, ended_at: at(time) })
}

test "a report uses an opening until 127 ms before its lifetime is up, and no later" {
  lifetime = each(2m, 1h)
  (time_left, is_sent) = each((127ms + 1us, true), (127ms, false))
  var strip = posted(7, 5_000, lifetime), held = nothing
  if each(false, true) {
    held = Receipt { tag: 1, count: 40 }
    _ = strip.hear_probe(1s)
    expect strip.hear_receipt(nothing, 1s + 20ms) is not none
  }

  // The last frame is either a hello or a piece, and starts 2 ms after the one that it answers.
  heard_at = lifetime - time_left - 2ms
  if each(false, true) {
    expect (strip.hear_probe(heard_at) is not none) == is_sent
  } else {
    expect strip.hear_probe(heard_at - 20ms) is not none
    expect (strip.hear_receipt(held, heard_at) is not none) == is_sent
  }
}

test "a strip holds back more as its hellos are missed, but never on a fresh opening" (
  id: StripId,
) {
  var strip = posted(id, 10)
  for trail in 0..20 {
    // A trail's last probe comes just over 300 ms before the next one's first.
    start = (300ms * 40 + 1us) * trail
    expect strip.hear_probe(start) is not none

    var hellos = 0
    for probe in 1..40 {
      if strip.hear_probe(start + 300ms * probe) is not none { hellos += 1 }
    }

    expect hellos < 20
  }
}

test "a strip holds back on a faint path, though its meter wavers" {
  var strip = posted(7, 10), rng = random.new(1), hellos = 0
  for probe in 0..20_000 {
    level = Level((90.0 + 5.0 * rng.normal()).round().to_int() else panic("no level"))
    if strip.hear_probe(36ms * probe, level) is not none { hellos += 1 }
  }

  expect hellos <= 2_000
}

test "a probe begins a new trail if it's 3 dB above the weakest, though not above the last" {
  level = Level(each(230, 229))
  var rates = List<Rate>()
  for id in 0..50 {
    var strip = posted(StripId(id), 10)
    for probe, earlier in [210, 200, 220] { _ = strip.hear_probe(36ms * probe, Level(earlier)) }
    if strip.hear_probe(36ms * 3, level) is some(hello) { rates.push(hello.rate) }
  }

  if level == 230 {
    expect rates == List.filled(50, Rate.kbps64)
  } else {
    expect 0 < rates.size < 50 and rates.all(rate => rate == :kbps4)
  }
}

test "a stray receipt after a silence doesn't begin a new trail, as a probe would" (id: StripId) {
  var strip = posted(id, 10)
  expect strip.hear_probe(0s)?.rate == :kbps64
  expect strip.hear_receipt(nothing, 1m) is none
  expect strip.hear_probe(1m + 100ms)?.rate is none | some(:kbps4)
}

test "a trail that follows a faint path gets the same hello and piece as one that follows silence" {
  var faint = posted(7, 5_000), silent = posted(7, 5_000)
  for probe in 0..1_000 { _ = faint.hear_probe(36ms * probe, 90) }
  expect faint.hear_probe(36s, 250) == silent.hear_probe(36s, 250)
  piece = silent.hear_receipt(nothing, 36s + 20ms, 235, 240) else panic("no piece")
  expect faint.hear_receipt(nothing, 36s + 20ms, 235, 240) == piece
}

test "a strip stops holding back once the base has heard it" (id: StripId) {
  var strip = posted(id, 5_000)
  for round in 0..20 {
    expect strip.hear_probe(200ms * round) is not none
    expect strip.hear_receipt(nothing, 200ms * round + 20ms) is not none
  }
}

test "a hello suits the base's last reading, or is as slow as can be after one is missed" {
  var strip = posted(7, 5_000)
  expect strip.hear_probe(1m, 240)?.rate == :kbps64
  _ = strip.hear_receipt(nothing, 1m + 20ms, 240, at_base: 180)
  expect strip.hear_probe(2m, 240)?.rate == :kbps16

  var retries = List<Rate>()
  for probe in 1..40 {
    if strip.hear_probe(2m + 40ms * probe, 240) is some(hello) { retries.push(hello.rate) }
  }

  expect not retries.is_empty() and retries.all(rate => rate == :kbps4)
  expect strip.hear_probe(3m, 240)?.rate == :kbps16
}

test "a strip waits for the slowest receipt over the longest path, and no longer" {
  var strip = posted(7, 5_000)
  var sent = strip.hear_probe(1s) else panic("no hello")
  if each(false, true) {
    sent = strip.hear_receipt(nothing, 1s + 20ms) else panic("no piece")
  }

  // That's 7 ms each way, 2 ms for the base to turn around, and 16 bytes at 4 kbit/s.
  latest = sent.ends_at() - at(0s) + 7ms + 2ms + 34ms + 7ms
  lateness = each(0us, 1us)
  expect (strip.hear_receipt(nothing, latest + lateness) is not none) == (lateness == 0us)
}

test "a piece's frame fills the time that the forecast leaves, to the byte" {
  id = each(u16(0), 127, 128, 65_535)
  count = each(0, 1, 20_000)
  level = Level(each(135, 195, 260))
  drop = Level(each(0, 12))
  at_base = Level(each(135, 195, 260))
  var strip = posted(id, 100_000), tracker = Tracker.new()
  _ = strip.hear_probe(1m)
  expect strip.hear_receipt(nothing, 1m + 20ms) is not none

  hello = strip.hear_probe(10m, level + drop) else panic("no hello")
  held = if count == 0 { nothing } else { Receipt { tag: 1, count } }
  sent = strip.hear_receipt(held, 10m + 24ms, level, at_base) else panic("no piece")
  tracker.add(Reading { level: level + drop, at: at(10m) })
  tracker.add(Reading { level, at: at(10m + 24ms) })
  forecast = tracker.forecast(Reading { level: at_base, at: hello.ends_at() }, sent.starts_at)
    else panic("no trail")
  time_left = min(1s * (forecast.level - sent.rate.min_level) / forecast.fade, 120ms)
  expect sent.rate.airtime(sent.bytes.size) <= time_left < sent.rate.airtime(sent.bytes.size + 1)
}

// Shakes hands on a new trail that loses `drop` in 20 ms, and returns the size of the piece's
// frame.
fn Strip.piece_size(edit self, time: Duration, count: Size, level: Level, drop: Level) -> Size {
  _ = @hear_probe(time, level + drop)
  held = if count == 0 { nothing } else { Receipt { tag: 1, count } }
  @hear_receipt(held, time + 20ms, level, level)?.bytes.size else panic("no piece")
}

test "after a lost piece, a strip sends smaller ones for as long as its trails fade fast" {
  var strip = posted(7, 5_000)
  _ = strip.piece_size(1m, 0, 250, 20)
  usual = strip.piece_size(2m, 200, 250, 20)
  smaller = strip.piece_size(3m, 200, 250, 20)
  expect smaller < usual and strip.piece_size(4m, 300, 250, 20) == smaller

  // This trail has room for a piece only by the usual forecast.
  expect strip.piece_size(5m, 400, 125, 20) > 0
  _ = strip.piece_size(6m, 401, 250, 0)
  expect strip.piece_size(7m, 500, 250, 20) == usual
}

test "an urgent report doesn't make a strip any quicker to answer a probe" (id: StripId) {
  var routine = posted(id, 10), urgent = Strip.new(id)
  urgent.post("CLOSED", 1h, at(0s), urgency: :urgent)
  for probe in 0..40 {
    usual = routine.hear_probe(40ms * probe)
    hurried = urgent.hear_probe(40ms * probe)
    expect hurried?.starts_at == usual?.starts_at and hurried?.rate == usual?.rate
  }
}
