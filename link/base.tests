import crc
import ./frames { Heading, Piece, Position }
import ./helpers { at }
import ./modem { Level }

fn Base.hear_hello(edit self, id: StripId, time: Duration, level: Level) -> Transmission {
  heard = Reception {
    bytes: frames.hello(id, :main, level),
    rate: :kbps4,
    level,
    ended_at: at(time),
  }

  @receive(heard)?.reply else panic("no receipt")
}

// The slowest answer crosses 7 ms each way, and each station takes 2 ms to turn around.
fn Base.expect_quiet(edit self, sent: Transmission, longest_answer: Duration) {
  free_at = sent.ends_at() + 7ms + 2ms + longest_answer + 7ms + 2ms
  expect @probe(free_at - 1us) is none
  expect @probe(free_at)?.starts_at == free_at
}

test "after a probe, the base keeps quiet for just as long as the slowest hello takes" {
  var base = Base.new()
  probe = base.probe(at(0s)) else panic("no probe")
  base.expect_quiet(probe, Rate.kbps4.airtime(frames.hello(65_535, :main, 80).size))
}

test "after a receipt, the base keeps quiet for just as long as the longest piece takes" {
  var base = Base.new()
  receipt = base.hear_hello(7, 0s, Level(each(80, 300)))
  base.expect_quiet(receipt, 120ms)
}

test "a frame that sat in the host's queue doesn't cut short the wait for another strip" {
  var base = Base.new()
  probe = base.probe(at(1s)) else panic("no probe")
  _ = base.hear_hello(7, 800ms, 300)
  base.expect_quiet(probe, 14ms)
}

test "a strip's hello is answered if it follows its last at once, but not if they overlap" {
  var base = Base.new()
  _ = base.hear_hello(7, 0s, 300)
  overlap = each(0us, 1us)
  ended_at = at(Rate.kbps4.airtime(4) - overlap)
  heard = Reception { bytes: frames.hello(7, :main, 300), rate: :kbps4, level: 300, ended_at }
  expect (base.receive(heard) is not none) == (overlap == 0us)
}

test "noise that happens to be a sound hello is answered as one" {
  var base = Base.new()
  heard = Reception {
    bytes: [0x28, 0x6e, 0x1f, 0x28],
    rate: each(Rate.all),
    level: 300,
    ended_at: at(0s),
  }

  expect frames.read_from_strip(heard.bytes) is some(:hello(110, _, _))
  reply = base.receive(heard)?.reply else panic("no receipt")
  expect reply.starts_at == at(2ms) and reply.rate == :kbps64
  expect reply.bytes.size == 6 and reply.bytes[..4] == [0x80, 0x6e, 0x00, 0x3c]
}

fn Base.receipt_rate(edit self, bytes: [u8], time: Duration, level: Level) -> Rate? {
  @receive(Reception { bytes, rate: :kbps4, level, ended_at: at(time) })?.reply.rate
}

test "another strip's hello isn't answered until the longest piece has had time to come" {
  var base = Base.new()
  receipt = base.hear_hello(7, 0s, 300)
  free_at = receipt.ends_at() - at(0s) + 7ms + 2ms + 120ms + 7ms + 2ms
  time = each(10ms, free_at - 1us, free_at)
  expect (base.receipt_rate(frames.hello(8, :main, 300), time, 300) is none) == (time < free_at)
}

test "on every third turn of a strip, its receipt waits for the slowest hello, and goes slower" {
  var base = Base.new()
  arrival = each(8_500us, 22_500us)
  for turn in 1..=9 {
    for id in 7..=8 {
      start = 1m * turn + 1s * id
      _ = base.probe(at(start))
      hello = Reception {
        bytes: frames.hello(StripId(id), :main, 250),
        rate: :kbps64,
        level: 250,
        ended_at: at(start + arrival),
      }

      reply = base.receive(hello)?.reply else panic("no receipt")
      expect (reply.starts_at - at(start), reply.rate)
        == if turn % 3 == 0 { (36ms, Rate.kbps32) } else { (arrival + 2ms, Rate.kbps64) }
    }
  }
}

test "no receipt overtakes one that waits, and none waits for a probe that came after its hello" {
  var base = Base.new()
  for turn in 1..=2 { _ = base.hear_hello(7, 1s * turn, 300) }
  _ = base.probe(at(1m))
  if each(false, true) {
    expect base.hear_hello(7, 1m + 16ms, 300).starts_at == at(1m + 36ms)
    expect base.receipt_rate(frames.hello(7, :main, 300), 1m + 33ms, 300) is none
  } else {
    expect base.hear_hello(7, 1m - 10ms, 300).starts_at == at(1m - 8ms)
  }
}

test "each strip's receipts suit its own noise as a trail fades" {
  var base = Base.new()
  expect base.receipt_rate(frames.hello(7, :main, 170), 0s, 230) == :kbps16
  expect base.receipt_rate(frames.hello(8, :main, 260), 1s, 230) == :kbps64

  // The base hasn't had a hello from strip 9, so it takes the two ends to hear alike.
  (id, rate) = each((7, Rate.kbps8), (8, :kbps64), (9, :kbps32))
  piece = Piece {
    subject: 0,
    urgency: :routine,
    tag: 1,
    position: :later(1),
    is_superseded: false,
    bytes: "ice",
  }

  expect base.receipt_rate(frames.piece(StripId(id), piece), 2s, 200) == rate
}

// Hands the base a frame from strip 7, and returns its receipt.
fn Base.receipt_for(edit self, bytes: [u8], time: Duration) -> frames.FromBase? {
  response = try @receive(Reception { bytes, rate: :kbps4, level: 300, ended_at: at(time) })
  frames.read_from_base(response.reply.bytes, 7)
}

test "the base holds a report for each slot, and a receipt is for the slot that was heard" {
  var base = Base.new()
  position = Position.first(Heading { size: 9, age_ms: 0, checksum: 0 })
  routine = Piece {
    subject: 1,
    urgency: :routine,
    tag: 1,
    position,
    is_superseded: false,
    bytes: "soft",
  }

  urgent = Piece { ..routine, subject: 2, urgency: :urgent, bytes: "CL" }
  expect base.receipt_for(frames.piece(7, routine), 1s)
    == :receipt(:main, Receipt { tag: 1, count: 4 }, 300)
  expect base.receipt_for(frames.hello(7, :express, 300), 2s)
    == :receipt(:express, Receipt { tag: 0, count: 0 }, 300)
  expect base.receipt_for(frames.piece(7, urgent), 3s)
    == :receipt(:express, Receipt { tag: 1, count: 2 }, 300)
  expect base.receipt_for(frames.hello(7, :main, 300), 4s)
    == :receipt(:main, Receipt { tag: 1, count: 4 }, 300)
}

test "a hurried piece goes on in the main slot, and its report is shown as urgent" {
  var base = Base.new()
  routine = Piece {
    subject: 1,
    urgency: :routine,
    tag: 1,
    position: :first(Heading { size: 9, age_ms: 0, checksum: crc.crc32(0, "soft snow") }),
    is_superseded: false,
    bytes: "soft",
  }

  urgent = Piece { ..routine, subject: 2, urgency: :urgent, bytes: "CLOS" }
  _ = base.receipt_for(frames.piece(7, routine), 1s)
  _ = base.receipt_for(frames.piece(7, urgent), 2s)

  rest = Piece {
    ..routine,
    urgency: :urgent,
    position: :later(4),
    bytes: " snow",
    is_hurried: true,
  }

  heard = Reception { bytes: frames.piece(7, rest), rate: :kbps4, level: 300, ended_at: at(3s) }
  response = base.receive(heard) else panic("no receipt")
  expect response.report?.body == "soft snow".bytes and response.report?.urgency == :urgent
  expect frames.read_from_base(response.reply.bytes, 7)
    == :receipt(:main, Receipt { tag: 1, count: 9 }, 300)
  expect base.receipt_for(frames.hello(7, :express, 300), 4s)
    == :receipt(:express, Receipt { tag: 1, count: 4 }, 300)
}
