// A strip has 2 ms to answer, and an answer that's late is dropped. This times the real code on
// reports of 64 MB, so that any work that grows with a report's size stands out.

import meteor { Base, Level, Reception, Strip, Transmission }

type Stations { base: Base = Base.new(), strip: Strip = Strip.new(7), now: MonotonicTime }

fn arrival(sent: Transmission, level: Level) -> Reception {
  Reception { bytes: sent.bytes, rate: sent.rate, level, ended_at: sent.ends_at() + 5ms }
}

// Opens a trail on which the strip hears `count` frames, and its last answer is lost. Returns how
// long its slowest call took, and whether the last one gave an answer.
fn Stations.trail(edit self, count: Int, level: Level) -> (Duration, Bool) {
  @now += 1m
  var sent = @base.probe(@now) else panic("no probe"), slowest = 0s
  for heard in 1..=count {
    before = Clock.monotonic()
    answer = @strip.receive(arrival(sent, level))
    slowest = max(slowest, Clock.monotonic() - before)
    if heard == count { return (slowest, answer is not none) }
    response = @base.receive(arrival(answer else panic("no answer"), level))
    sent = response?.reply else panic("no receipt")
  }

  panic("a trail has at least one frame")
}

// Only the fastest of 20 trails counts, since the machine may be busy.
fn Stations.is_in_time(edit self, name: Str, count: Int, level: Level, is_answered: Bool) -> Bool {
  var fastest = 1h
  for _ in 0..20 {
    (time, has_answer) = @trail(count, level)
    if has_answer != is_answered { panic("the trail didn't go as planned") }
    fastest = min(fastest, time)
  }

  Console.print("{name} took {fastest}")
  fastest < 2ms
}

fn main() -> u8 {
  body = List.filled(64_000_000, u8(1))
  var stations = Stations { now: Clock.monotonic() }, results = List<Bool>()
  stations.strip.post(body, 24h, stations.now)
  results.push(stations.is_in_time("a trail that's too weak to begin", 2, 80, false))
  results.push(stations.is_in_time("a first piece", 2, 300, true))
  results.push(stations.is_in_time("a later piece", 3, 300, true))
  results.push(stations.is_in_time("a trail that's too weak to go on", 2, 80, false))
  stations.strip.post(body, 24h, stations.now)
  results.push(stations.is_in_time("a superseded piece", 3, 300, true))
  for subject in 1..8 {
    stations.strip.post(body, 24h, stations.now, subject, :urgent)
  }

  results.push(stations.is_in_time("a trail that's too weak to interrupt", 2, 80, false))
  results.push(stations.is_in_time("an urgent piece, with a report on every subject", 3, 300, true))

  stations.strip = Strip.new(7)
  stations.strip.post(body, 24h, stations.now)
  _ = stations.trail(3, 300)
  results.push(stations.strip.hurry(0, stations.now))
  results.push(stations.is_in_time("a piece of a report that was hurried half sent", 3, 300, true))
  if results.all(is_in_time => is_in_time) { 0 } else { 1 }
}
