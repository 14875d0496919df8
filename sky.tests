import ./link/helpers { at }

fn sent(size: Size, rate: Rate, time: Duration) -> Transmission {
  Transmission { bytes: List.filled(size, u8(0)), rate, starts_at: at(time) }
}

fn trail() -> Trail { Trail { starts_at: at(0s), peak: 30.0, fade: 50.0 } }

test "a strong trail carries a frame, and the modem measures it" {
  var rng = random.new(1)
  heard = trail().carry(sent(80, :kbps64, 8ms), edit rng) else panic("nothing was heard")
  expect heard.bytes == List.filled(80, u8(0)) and heard.ended_at == at(25ms)
  expect 275 <= heard.level <= 305
}

test "nothing is heard before a trail or after it" {
  var rng = random.new(1)
  expect trail().ends_at() == at(520ms)
  expect trail().carry(sent(1, :kbps4, each(-1us, 521ms)), edit rng) is none
}

test "a frame that outlasts its rate is damaged, where a slower one gets through" {
  var rng = random.new(1)
  fast = sent(900, :kbps64, 200ms)
  slow = sent(50, :kbps4, 200ms)
  expect trail().carry(fast, edit rng) is some(heard) and heard.bytes != fast.bytes
  expect trail().carry(slow, edit rng)?.bytes == slow.bytes
}

test "extra noise does to a frame just what a weaker trail would" (seed: u16) {
  noise = each(3.0, 10.0, 25.0)
  frame = sent(200, each(Rate.all), 0ms)
  var rng = random.new(seed), same_rng = random.new(seed)
  weaker = Trail { ..trail(), peak: trail().peak - noise }
  expect trail().carry(frame, edit rng, noise) == weaker.carry(frame, edit same_rng)
}

test "trails come about as often as asked, and most last under a second" {
  var sky = Sky.new(each(1, 2), 2m), time = at(0s), brief = 0
  for _ in 0..1_000 {
    next = sky.trail_at(time)
    expect next.starts_at >= time - 1us and sky.trail_at(next.starts_at) == next
    if next.ends_at() - next.starts_at < 1s { brief += 1 }
    time = next.ends_at() + 1us
  }

  expect 1_800m < time - at(0s) < 2_200m and 850 < brief < 980
}

test "a sky whose trails are an age apart has none to offer" {
  var sky = Sky.new(each(1..=6), Duration.from_seconds(Int.max_value()))
  expect sky.trail_at(at(0s)).starts_at > at(24h * 365)
}
