// A strip has 2 ms to answer, and an answer that's late is dropped. This times the real code on a
// report of 64 MB, so that any work that grows with a report's size stands out.

import meteor { Base, Reception, Strip, Transmission }

fn arrival(sent: Transmission) -> Reception {
  Reception { bytes: sent.bytes, rate: sent.rate, level: 300, ended_at: sent.ends_at() + 5ms }
}

fn main() -> u8 {
  var base = Base.new(), strip = Strip.new(7), fastest = 1h
  start = Clock.monotonic()
  strip.post(List.filled(64_000_000, u8(1)), 24h, start)

  // Each first piece is lost. Only the fastest try counts, since the machine may be busy.
  for trail in 1..=20 {
    probe = base.probe(start + 1m * trail) else panic("no probe")
    hello = strip.receive(arrival(probe)) else panic("no hello")
    receipt = arrival(base.receive(arrival(hello))?.reply else panic("no receipt"))
    before = Clock.monotonic()
    if strip.receive(receipt) is none { panic("no piece") }
    fastest = min(fastest, Clock.monotonic() - before)
  }

  Console.print("the first piece was ready in {fastest}")
  if fastest < 2ms { 0 } else { 1 }
}
