// Strips at different distances share the same trails.

import ./helpers/air { Air, PathMicros, airstrip }

// Strips 1 and up each post a report.
fn valley(paths: [Duration], size: Size) -> Air {
  var air = Air.new(List.filled_by(paths.size, index => airstrip(index + 1, paths[index])))
  for index in 0..paths.size { air.post(index, List.filled(size, u8(index))) }
  air
}

// This is more than six hours of trails can carry, so no test waits for it.
const endless_size = 3_000_000

fn Air.waiting(self) -> Int {
  @airstrips.sum(airstrip => airstrip.unshown.count(report => report.body.size < endless_size))
}

fn Air.expect_shown_within(take self, trails: Int, level: Int, fade: Int = 0) {
  for _ in 0..trails {
    if @waiting() > 0 { @trail(level, fade) }
  }

  expect @waiting() == 0
}

test "two strips get through within three trails, over any two paths" {
  set_time_limit(120s)
  level = each(150, 180, 210, 250, 350)
  valley([500us * each(0..=14), 500us * each(0..=14)], 200).expect_shown_within(3, level)
}

test "so do shorter reports, over paths that are 4 ms apart" {
  near = each(1ms, 2ms, 3ms)
  valley([near, near + 4ms], 120).expect_shown_within(3, 250)
}

test "so do three strips" { valley([1ms, 4ms, 7ms], 200).expect_shown_within(3, 250) }

test "a strip that goes silent after its hello leaves the rest of the trail to its neighbor" {
  var near = airstrip(1, 2ms)
  near.frames_left = 1
  var air = Air.new([near, airstrip(2, 7ms)])
  for index in 0..2 { air.post(index, "x".repeat(200)) }
  air.trail(250)
  expect air.airstrips[0].hellos == 1 and air.airstrips[1].unshown.is_empty()
}

type Paths = List<PathMicros> where 2 <= it.size <= 6

// Strong enough for a one-second trail to carry a short report.
type StrongLevel = Int where 150 <= it <= 400

test "up to six strips get through, over any paths" (paths: Paths, level: StrongLevel, size: u8) {
  valley(paths.map(micros => 1us * micros), size).expect_shown_within(paths.size + 1, level)
}

// A far strip's hello can land on a near one's first piece, and these trails allow no second try.
test "two strips get through on brief trails, over any two paths" {
  var air = valley([1ms * each(0..=7), 1ms * each(0..=7)], 200)
  level = each(180, 250)
  for _ in 0..15 {
    air.wait(1m)
    air.open(140ms, level)
  }

  expect air.has_shown_all()
}

test "giving way doesn't use up every trail, if they're too weak for a piece after a second probe" {
  valley([2ms, each(5ms, 7ms)], 400)
    .expect_shown_within(350, each(170, 175), fade: each(700, 800, 900))
}

// Each strip has a closure, and the first few have an endless report behind theirs.
fn busy_valley(paths: [Duration], busy: Size) -> Air {
  var air = valley(paths, 6)
  for index in 0..busy {
    air.post(index, List.filled(endless_size, u8(0)), subject: 1)
  }

  air
}

test "a busy strip doesn't shut out its neighbor, over any two paths" {
  set_time_limit(120s)
  level = each(150, 250)
  busy_valley([1ms * each(0..=7), 1ms * each(0..=7)], 1).expect_shown_within(8, level)
}

test "nor do five busy strips that are each nearer than the next" {
  busy_valley([0us, 1_400us, 2_800us, 4_200us, 5_600us, 7ms], 5).expect_shown_within(20, 250)
}

test "nor does a busy strip shut out two far ones whose hellos drown each other" {
  far = each(4ms, 7ms)
  busy_valley([2ms, far, far], 1).expect_shown_within(60, 250)
}

test "nor does a busy far strip shut out five near ones whose hellos drown each other" {
  busy_valley([0us, 6_994us, 0us, 0us, 0us, 0us], 4).expect_shown_within(350, 245)
}

test "no closure expires behind busy neighbors, over any paths" (
  paths: Paths,
  level: StrongLevel,
  busy: u8,
) {
  set_time_limit(120s)
  busy_valley(paths.map(micros => 1us * micros), busy % paths.size).expect_shown_within(350, level)
}
