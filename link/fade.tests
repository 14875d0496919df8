import ./helpers { at }

// Reads a trail that starts at 30 dB and loses `fade` tenths of a decibel a second.
fn tracked(fade: Int, times_ms: [Int]) -> Tracker {
  var tracker = Tracker.new()
  for ms in times_ms {
    tracker.add(Reading { level: Level(300 - fade * ms / 1_000), at: at(1ms * ms) })
  }

  tracker
}

// The forecast when the base's latest reading is the same as the strip's.
fn Tracker.at_ms(self, ms: Int) -> Forecast {
  @forecast(@latest() else panic("no reading"), at(1ms * ms)) else panic("no trail")
}

test "a few readings find the fade, erring toward a faster one" {
  fade = each(0, 100, 400, 1_000)
  forecast = tracked(fade, [0, 20, 100, 200]).at_ms(200)
  expect fade <= forecast.fade <= fade + 50
  expect (forecast.level - (300 - fade / 5)).abs() <= 1
}

test "the level is the base's, less what the trail has lost since, and never more" {
  (fade, level) = each((400, 130), (0, 150), (-400, 150))
  at_base = Reading { level: 150, at: at(150ms) }
  expect tracked(fade, [0, 100, 200]).forecast(at_base, at(200ms))?.level == Level(level)
}

test "the level between two readings is on the line that joins them" {
  (ms, level) = each((-1, 260), (0, 300), (10, 290), (40, 260), (50, 260))
  expect tracked(0, [0]).level_at(at(1ms * ms), Reading { level: 260, at: at(40ms) }) == level
}

test "the handshake alone tells a fast fade from a slow one" {
  slow = tracked(100, [0, 20]).at_ms(20)
  fast = tracked(1_500, [0, 20]).at_ms(20)
  expect slow.fade < 600 and fast.fade > 1_200
}

test "one reading is taken to be of a trail that's faster than most" {
  expect tracked(0, [0]).at_ms(0) == Forecast { level: 300, fade: 900 }
}

test "the last trail has no say in the next" {
  var tracker = tracked(1_000, [0, 20, 100])
  expect tracker.forecast(Reading { level: 300, at: at(1m) }, at(1m)) is none
  tracker.add(Reading { level: 300, at: at(1m) })
  expect tracker.at_ms(60_000) == tracked(0, [0]).at_ms(0)
}

test "a steady trail that starts to drop is followed" {
  var tracker = tracked(0, [0, 100, 200, 300, 400, 500])
  for step in 1..=4 {
    tracker.add(Reading { level: Level(300 - 50 * step), at: at(500ms + 100ms * step) })
  }

  expect 500 <= tracker.at_ms(900).fade <= 520
}

test "a trail that's growing isn't counted on to grow" {
  expect tracked(-500, [0, 100, 200]).at_ms(200).fade == 0
}

test "any readings give a forecast, even at one instant" (
  levels: List<Level>,
  last: Level,
  gap: u8,
  at_base: Reading,
) {
  var tracker = Tracker.new()
  for i, level in levels + [last] { tracker.add(Reading { level, at: at(1us * gap * i) }) }
  expect tracker.forecast(at_base, at(1us * gap * levels.size)) is not none
}
