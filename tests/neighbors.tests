// Strips at different distances share the same trails.

import ./helpers { Air, site }

// Strips 1 and up each post a report.
fn valley(paths: [Duration], size: Size) -> Air {
  var air = Air.new(List.filled_by(paths.size, index => site(index + 1, paths[index])))
  for index in 0..paths.size { air.post(index, List.filled(size, u8(index))) }
  air
}

fn Air.expect_shown_within(take self, trails: Int, peak: Int, fade: Int = 0) {
  for _ in 0..trails {
    if not @has_shown_all() { @trail(peak, fade) }
  }

  expect @has_shown_all()
}

test "two strips get through within three trails, over any two paths" {
  set_time_limit(120s)
  level = each(150, 180, 210, 250, 350)
  valley([500us * each(0..=14), 500us * each(0..=14)], 200).expect_shown_within(3, level)
}

test "so do shorter reports, over paths that are 4 ms apart" {
  near = each(1ms, 2ms, 3ms)
  valley([near, near + 4ms], 120).expect_shown_within(3, 250)
}

test "so do three strips" { valley([1ms, 4ms, 7ms], 200).expect_shown_within(3, 250) }

test "a strip that goes silent after its hello leaves the rest of the trail to its neighbor" {
  var near = site(1, 2ms)
  near.frames_left = 1
  var air = Air.new([near, site(2, 7ms)])
  for index in 0..2 { air.post(index, "x".repeat(200)) }
  air.trail(250)
  expect air.sites[0].hellos == 1 and air.sites[1].unshown.is_empty()
}
