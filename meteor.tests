// One strip sends reports on one subject to the base. tests/ has a file for each further topic.

import ./link/helpers { at }
import ./tests/helpers/pair { Pair, skew }

// Sending a report

test "a short report crosses in one trail" {
  text = each("", "Runway 27: 4 in of new snow, packed")
  var pair = Pair {}
  pair.post(text)
  expect pair.strip.has_report(pair.strip_clock())
  pair.trail(5)
  expect pair.texts() == [text] and pair.shown[0].strip == 7
  expect not pair.strip.has_report(pair.strip_clock())
}

test "a long report resumes over trails of different strengths, and no byte goes twice" {
  var pair = Pair {}
  body = List.filled_by(700, i => u8(i % 251))
  pair.post(body)

  // Each of these trails dies before its piece's receipt, which the next handshake makes up for.
  for level in [130, 190, 160] { pair.trail(4, Level(level)) }
  expect pair.shown.is_empty()
  pair.trail(9)
  expect pair.shown.map(report => report.body) == [body]

  var carried = List<u8>(), sizes = Set<Size>()
  for sent in pair.from_strip {
    if frames.read_from_strip(sent.bytes) is some(:piece(_, piece)) {
      carried.extend(piece.bytes)
      sizes.add(piece.bytes.size)
    }
  }

  expect carried == body and sizes.size == 4
}

test "the age is true to within a few milliseconds, and never too young" {
  var pair = Pair {}
  pair.time = 123_456us
  pair.post("x".repeat(300))
  pair.time += 20m
  pair.trail(4, 130)
  pair.time += 7m
  pair.trail(5)
  error = pair.shown[0].age(at(pair.time)) - (pair.time - 123_456us)
  expect 2ms <= error < 3ms
}

test "a report whose last receipt was lost is neither sent nor shown again" {
  var pair = Pair {}
  pair.post("ice")
  pair.trail(4)
  pair.trail(9)
  expect pair.texts() == ["ice"] and pair.from_strip.size == 3
}

// The handshake

test "hellos and receipts go as fast as the trail allows" {
  (level, rate) =
    each((139, Rate.kbps4), (140, :kbps8), (170, :kbps16), (229, :kbps32), (230, :kbps64))
  var pair = Pair {}
  pair.post("ice")
  probe = pair.probe()
  hello = pair.to_strip(probe, Level(level)) else panic("no hello")
  receipt = pair.to_base(hello, Level(level)) else panic("no receipt")
  piece = pair.to_strip(receipt, Level(level)) else panic("no piece")
  last_receipt = pair.to_base(piece, Level(level)) else panic("no last receipt")
  expect [probe.rate, hello.rate, receipt.rate, last_receipt.rate] == [:kbps4, rate, rate, rate]
  expect probe.bytes.size + hello.bytes.size + receipt.bytes.size == 11
}

test "the base doesn't probe over an answer" {
  var pair = Pair {}
  pair.post("x".repeat(5_000))
  var sent = pair.probe()
  for _ in 0..4 {
    answer = pair.to_strip(sent, 130) else panic("no answer")
    expect pair.base.probe(at(answer.ends_at() + 7ms - at(skew))) is none
    sent = pair.to_base(answer, 130) else panic("no receipt")
  }
}

test "every third of a lone strip's first receipts waits, unless it's idle between its trails" {
  (gap, third) = each((9m, 36ms), (11m, 20.5ms))
  var pair = Pair {}, delays = List<Duration>()
  for trail in 0..6 {
    pair.time = gap * trail
    pair.post("ice")
    receipt = pair.handshake(wait: 0s)
    delays.push(receipt.starts_at - at(gap * trail))
    pair.go_on(pair.to_strip(receipt, 300) else panic("no piece"))
    expect pair.shown.size == trail + 1
  }

  expect delays == [20.5ms, 20.5ms, third, 20.5ms, 20.5ms, third]
}

// Replacing a report

test "the newest report follows a half-sent one in the same trail" {
  var pair = Pair {}
  pair.post("dry ".repeat(50))
  pair.trail(4, 130)
  pair.post("wet")
  pair.post("ice")
  pair.trail(9)
  expect pair.texts() == ["dry ".repeat(50), "ice"]
  expect pair.shown.map(report => report.is_superseded) == [true, false]
}

test "a trail that's too weak for a piece leaves a report unsent, so it's replaced outright" {
  var pair = Pair {}
  pair.post("dry")
  pair.trail(9, 80)
  pair.post("wet", 1s)
  pair.trail(9)
  expect pair.from_strip.size == 1
}

// Expiry

test "a strip with nothing live to say doesn't answer a probe" {
  var pair = Pair {}
  pair.post("ice", each(-1s, 0s, 59s, 1m + 100ms))
  pair.trail(9)
  expect pair.from_strip.is_empty()
}

test "a strip has a report for exactly the lifetime that it was given, even if it's half sent" {
  lifetime = each(2m, 1h + 1us, 24h * 36_500)
  var pair = Pair {}
  expires_at = pair.strip_clock() + lifetime
  pair.post("dry ".repeat(50), lifetime)
  if each(false, true) { pair.trail(5, 130) }
  expect pair.strip.has_report(expires_at - 1us)
  expect not pair.strip.has_report(expires_at)
}

test "a half-sent report is still counted after a newer one has expired" {
  var pair = Pair {}
  pair.post("dry ".repeat(50))
  pair.trail(5, 130)
  pair.post("wet", 1s)
  expect pair.strip.has_report(pair.strip_clock() + 1m)
}

test "a report that expires half sent is dropped" {
  var pair = Pair {}
  pair.post("dry ".repeat(50), 90s)
  pair.trail(5, 130)
  sent_before = pair.from_strip.size
  pair.trail(9)
  expect pair.from_strip.size == sent_before and pair.shown.is_empty()
}

// Restarts

test "a report survives a restart of the base, and a strip's next survives its own" {
  var pair = Pair {}
  pair.post("dry ".repeat(50))
  pair.trail(5, 130)
  pair.base = Base.new()
  pair.trail(9)
  pair.strip = Strip.new(7)
  pair.post("wet ".repeat(50))
  pair.trail(9)
  expect pair.texts() == ["dry ".repeat(50), "wet ".repeat(50)]
}

test "a report whose last receipt was lost is shown again if the base restarts" {
  var pair = Pair {}
  pair.post("ice")
  pair.trail(4, wait: 0s)
  expect pair.texts() == ["ice"]
  pair.suffer(:base_restarts)
  pair.trail_at(10m)
  expect pair.texts() == ["ice", "ice"] and pair.shown[1].age(at(pair.time)).seconds() == 600
  pair.time = 11m
  expect not pair.answers_probe()
}
