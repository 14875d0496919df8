import ./helpers { at }
import ./modem { Level }

fn Base.hear_hello(edit self, id: StripId, time: Duration, level: Level) -> Transmission {
  heard = Reception { bytes: frames.hello(id), rate: :kbps4, level, ended_at: at(time) }
  @receive(heard)?.reply else panic("no receipt")
}

// The slowest answer crosses 7 ms each way, and each station takes 2 ms to turn around.
fn Base.expect_quiet(edit self, sent: Transmission, longest_answer: Duration) {
  free_at = sent.ends_at() + 7ms + 2ms + longest_answer + 7ms + 2ms
  expect @probe(free_at - 1us) is none
  expect @probe(free_at)?.starts_at == free_at
}

test "after a probe, the base keeps quiet for just as long as the slowest hello takes" {
  var base = Base.new()
  probe = base.probe(at(0s)) else panic("no probe")
  base.expect_quiet(probe, Rate.kbps4.airtime(frames.hello(65_535).size))
}

test "after a receipt, the base keeps quiet for just as long as the longest piece takes" {
  var base = Base.new()
  receipt = base.hear_hello(7, 0s, Level(each(80, 300)))
  base.expect_quiet(receipt, 120ms)
}

test "a frame that sat in the host's queue doesn't cut short the wait for another strip" {
  var base = Base.new()
  probe = base.probe(at(1s)) else panic("no probe")
  _ = base.hear_hello(7, 800ms, 300)
  base.expect_quiet(probe, 14ms)
}

test "a hello is answered if it follows another strip's at once, but not if they overlap" {
  var base = Base.new()
  _ = base.hear_hello(7, 0s, 300)
  overlap = each(0us, 1us)
  ended_at = at(Rate.kbps4.airtime(4) - overlap)
  heard = Reception { bytes: frames.hello(8), rate: :kbps4, level: 300, ended_at }
  expect (base.receive(heard) is not none) == (overlap == 0us)
}
