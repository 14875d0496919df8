// Times a busy month, and one report that's far longer than the link is meant for.

import meteor { StripId }
import ../simulation { Simulation }
import ../sky { Sky }

const strip_count = 20
const hours = 30 * 24

fn busy_month() {
  var simulation = Simulation.new(1), ages = List<Duration>()
  for id in 0..strip_count { simulation.add_strip(StripId(id), Sky.new(id)) }
  for _ in 0..hours {
    for id in 0..strip_count { simulation.post(StripId(id), "x".repeat(200), 1h) }
    for event in simulation.run(1h) {
      if event is :report(report, time) { ages.push(report.age(time)) }
    }
  }

  ages.sort()
  Console.print(
    "{ages.size} of {strip_count * hours} reports of 200 bytes arrived within their hour"
  )
  Console.print(
    "half within {ages[ages.size / 2].seconds()} s, and 99% within {ages[ages.size * 99 / 100].seconds()} s"
  )
}

fn long_report() {
  var simulation = Simulation.new(1)
  body = List.filled_by(20_000_000, i => u8(i % 251))
  simulation.add_strip(1, Sky.new(1))
  simulation.post(1, body, 24h * 365)
  loop {
    for event in simulation.run(1h) {
      :report(report, time) = event else continue
      if report.body != body { panic("the report was damaged") }
      Console.print("{body.size} bytes arrived after {report.age(time) / 24h} days")
      return
    }
  }
}

fn timed(work: fn()) {
  start = Clock.monotonic()
  work()
  Console.print("which took {(Clock.monotonic() - start).ms()} ms to simulate")
}

fn main() {
  timed(busy_month)
  timed(long_report)
}
