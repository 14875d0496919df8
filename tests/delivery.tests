// Checks how many reports arrive, and how soon, over weeks of simulated trails.

import meteor { StripId }
import ../simulation { Event, Simulation }
import ../sky { Noise, Sky }

// Extra noise, which lasts for the first `hours` of each day.
data Schedule { at_base: Noise = 0.0, at_strips: Noise = 0.0, hours: Int = 24 }

data Outcome { arrived: Int, median_wait: Duration, pieces: Int, lost: Int }

// There's a strip under each sky, and it posts 200 bytes an hour, to last an hour.
fn outcome(skies: [Sky], hours: Size, noise: Schedule = Schedule {}) -> Outcome {
  var simulation = Simulation.new(1)
  for id, sky in skies { simulation.add_strip(StripId(id), sky) }
  hourly_outcome(simulation, skies.size, hours, noise)
}

fn hourly_outcome(
  take simulation: Simulation,
  strips: Size,
  hours: Size,
  noise: Schedule = Schedule {},
) -> Outcome {
  var waits = List<Duration>(), pieces = 0, lost = 0
  for hour in 0..hours {
    is_noisy = hour % 24 < noise.hours
    simulation.set_base_noise(if is_noisy { noise.at_base } else { 0.0 })
    for id in 0..strips {
      simulation.set_strip_noise(StripId(id), if is_noisy { noise.at_strips } else { 0.0 })
      simulation.post(StripId(id), "x".repeat(200), 1h)
    }

    for event in simulation.run(1h) {
      match event {
        :report(report, time) => waits.push(report.age(time))
        :frame(frame) => if frame.kind() == :piece {
          pieces += 1
          if not frame.is_intact() { lost += 1 }
        }
      }
    }
  }

  // A report that never arrived counts as a long wait.
  arrived = waits.size
  waits.grow_to(hours * strips, 1h)
  waits.sort()
  Outcome { arrived, median_wait: waits[waits.size / 2], pieces, lost }
}

fn own_skies(count: Size) -> List<Sky> { List.filled_by(count, seed => Sky.new(seed)) }

fn five_strips(noise: Schedule) -> Outcome { outcome(own_skies(5), 400, noise) }

fn expect_little_worse(uneven: Outcome, even: Outcome) {
  expect uneven.lost * 8 <= uneven.pieces
  expect uneven.median_wait * 5 <= even.median_wait * 6
}

test "noise at one end loses at most a piece in eight, and adds at most a fifth to the wait" {
  set_time_limit(120s)
  noise = each(3.0, 6.0, 10.0)
  even = five_strips(Schedule { at_base: noise, at_strips: noise })
  expect_little_worse(five_strips(Schedule { at_base: noise }), even)
  expect_little_worse(five_strips(Schedule { at_strips: noise }), even)
}

test "so does noise at the base that comes and goes each day" {
  set_time_limit(120s)
  uneven = Schedule { at_base: 6.0, hours: 12 }
  expect_little_worse(five_strips(uneven), five_strips(Schedule { ..uneven, at_strips: 6.0 }))
}

test "every report of the benchmark's month arrives, and half of them within 170 s" {
  set_time_limit(120s)
  month = outcome(own_skies(20), 30 * 24)
  expect month.arrived == 14_400 and month.median_wait <= 170s
}

test "six strips under one sky get 99% of their reports through" {
  set_time_limit(120s)
  expect outcome(List.filled(6, Sky.new(1)), 400).arrived * 100 >= 6 * 400 * 99
}

test "ten strips under one sky wait as long if they're added or restarted a minute apart" {
  set_time_limit(120s)
  together = outcome(List.filled(10, Sky.new(5)), 300).median_wait
  for is_restart in [false, true] {
    var simulation = Simulation.new(1)
    if is_restart {
      for id in 0..10 { simulation.add_strip(StripId(id), Sky.new(5)) }
    }

    for id in 0..10 {
      simulation.add_strip(StripId(id), Sky.new(5))
      _ = simulation.run(1m)
    }

    expect together * 4 <= hourly_outcome(simulation, 10, 300).median_wait * 5 <= together * 6
  }
}

test "a wind report never wipes out the runway note of two minutes earlier" {
  set_time_limit(120s)
  for seed in 0..600 {
    var simulation = Simulation.new(seed), subjects = List<Int>()
    simulation.add_strip(7, Sky.new(seed))
    simulation.post(7, "dry ".repeat(30), 6h, subject: 1)
    var events = simulation.run(2m)
    simulation.post(7, "wind 140 at 12", 6h, subject: 2)
    events.append(simulation.run(6h))
    for event in events {
      if event is :report(report, _) { subjects.push(report.subject) }
    }

    expect subjects == [1, 2]
  }
}

fn is_piece_arrival(event: Event) -> Bool {
  event is :frame(frame) and frame.kind() == :piece and frame.is_intact()
}

// Posts a closure, and returns how long it takes to be shown.
fn closure_wait(take simulation: Simulation) -> Duration {
  simulation.post(7, "CLOSED: moose and calf at midfield", 6h, 2, :urgent)
  for _ in 0..360 {
    for event in simulation.run(1m) {
      if event is :report(report, time) and report.subject == 2 { return report.age(time) }
    }
  }

  panic("the closure never arrived")
}

test "a closure waits at most a fifth longer behind a half-sent note than it does alone" {
  set_time_limit(120s)
  var behind = List<Duration>(), alone = List<Duration>()
  for seed in 0..2_000 {
    if behind.size == 1_000 { break }
    var quiet = Simulation.new(seed)
    quiet.add_strip(7, Sky.new(seed))
    var busy = copy quiet
    busy.post(7, "dry ".repeat(500), 6h, 1)

    // The closure is posted within a second of the note's first piece. A sky that has carried the
    // whole note by then doesn't count.
    var events = List<Event>()
    while not events.any(is_piece_arrival) { events = busy.run(1s) }
    if events.any(event => event is :report(_, _)) { continue }
    _ = quiet.run(busy.now - quiet.now)
    behind.push(closure_wait(busy))
    alone.push(closure_wait(quiet))
  }

  expect behind.size == 1_000
  expect behind.sorted()[500] * 5 <= alone.sorted()[500] * 6
}

test "a note that's hurried as it's posted arrives just when an urgent one does" {
  set_time_limit(120s)
  for seed in 0..100 {
    var hurried = Simulation.new(seed)
    hurried.add_strip(7, Sky.new(seed))
    hurried.post(7, "dry ".repeat(500), 6h, 1)
    var urgent = copy hurried
    urgent.post(7, "ice ".repeat(30), 6h, 2, :urgent)
    hurried.post(7, "ice ".repeat(30), 6h, 2)
    expect hurried.hurry(7, 2)

    // Every frame is the same too.
    events = hurried.run(6h)
    expect events == urgent.run(6h)
    expect events.count(event => event is :report(_, _)) == 2
  }
}
