import crc
import ./link/helpers { at, with_wrong_bits }
import ./tests/helpers/pair { Hop, Pair, Upset, path_delay, skew }

test "a short report crosses in one trail" {
  text = each("", "Runway 27: 4 in of new snow, packed")
  var pair = Pair {}
  pair.post(text)
  expect pair.strip.has_report(pair.strip_clock())
  pair.trail(5)
  expect pair.texts() == [text] and pair.shown[0].strip == 7
  expect not pair.strip.has_report(pair.strip_clock())
}

test "hellos and receipts go as fast as the trail allows" {
  (level, rate) =
    each((139, Rate.kbps4), (140, :kbps8), (170, :kbps16), (229, :kbps32), (230, :kbps64))
  var pair = Pair {}
  pair.post("ice")
  probe = pair.probe()
  hello = pair.to_strip(probe, Level(level)) else panic("no hello")
  receipt = pair.to_base(hello, Level(level)) else panic("no receipt")
  piece = pair.to_strip(receipt, Level(level)) else panic("no piece")
  last_receipt = pair.to_base(piece, Level(level)) else panic("no last receipt")
  expect [probe.rate, hello.rate, receipt.rate, last_receipt.rate] == [:kbps4, rate, rate, rate]
  expect probe.bytes.size + hello.bytes.size + receipt.bytes.size == 11
}

test "a long report resumes over trails of different strengths, and no byte goes twice" {
  var pair = Pair {}
  body = List.filled_by(700, i => u8(i % 251))
  pair.post(body)

  // Each of these trails dies before its piece's receipt, which the next handshake makes up for.
  for level in [130, 190, 160] { pair.trail(4, Level(level)) }
  expect pair.shown.is_empty()
  pair.trail(9)
  expect pair.shown.map(report => report.body) == [body]

  var carried = List<u8>(), sizes = Set<Size>()
  for sent in pair.from_strip {
    if frames.read_from_strip(sent.bytes) is some(:piece(_, piece)) {
      carried.extend(piece.bytes)
      sizes.add(piece.bytes.size)
    }
  }

  expect carried == body and sizes.size == 4
}

// This judges by the trail's strength at the base, and not by the strip's forecast.
test "no piece outlasts a trail that fades evenly, at up to 70 dB a second, whatever the noise" {
  louder_at_strip = each(0, 30, 100, -30, -100)

  // The noisier end hears a peak of at least 15 dB.
  peak = each(150, 220, 300, 450) + max(-louder_at_strip, 0)
  fade = each(150, 400, 700)
  var pair = Pair { strip: Strip.new(each(u16(7), 65_535)) }
  pair.post("x".repeat(20_000))
  var sent = pair.probe(), pieces = 0
  loop {
    level = peak - fade * (sent.ends_at() + path_delay - at(0s)) / 1s
    answer = pair.to_strip(sent, Level(level + louder_at_strip)) else break
    level_at_end = peak - fade * (answer.ends_at() - at(skew)) / 1s
    if frames.read_from_strip(answer.bytes) is some(:piece(_, _)) {
      expect level_at_end >= answer.rate.min_level
      pieces += 1
    }

    sent = pair.to_base(answer, Level(level_at_end)) else panic("no receipt")
  }

  expect pieces > 0
}

test "the age is true to within a few milliseconds, and never too young" {
  var pair = Pair {}
  pair.time = 123_456us
  pair.post("x".repeat(300))
  pair.time += 20m
  pair.trail(4, 130)
  pair.time += 7m
  pair.trail(5)
  error = pair.shown[0].age(at(pair.time)) - (pair.time - 123_456us)
  expect 2ms <= error < 3ms
}

test "a report whose last receipt was lost is neither sent nor shown again" {
  var pair = Pair {}
  pair.post("ice")
  pair.trail(4)
  pair.trail(9)
  expect pair.texts() == ["ice"] and pair.from_strip.size == 3
}

test "the newest report follows a half-sent one in the same trail" {
  var pair = Pair {}
  pair.post("dry ".repeat(50))
  pair.trail(4, 130)
  pair.post("wet")
  pair.post("ice")
  pair.trail(9)
  expect pair.texts() == ["dry ".repeat(50), "ice"]
  expect pair.shown.map(report => report.is_superseded) == [true, false]
}

test "a strip with nothing live to say doesn't answer a probe" {
  var pair = Pair {}
  pair.post("ice", each(-1s, 0s, 59s, 1m + 100ms))
  pair.trail(9)
  expect pair.from_strip.is_empty()
}

test "a strip has a report for exactly the lifetime that it was given, even if it's half sent" {
  lifetime = each(2m, 1h + 1us, 24h * 36_500)
  var pair = Pair {}
  expires_at = pair.strip_clock() + lifetime
  pair.post("dry ".repeat(50), lifetime)
  if each(false, true) { pair.trail(5, 130) }
  expect pair.strip.has_report(expires_at - 1us)
  expect not pair.strip.has_report(expires_at)
}

test "a half-sent report is still counted after a newer one has expired" {
  var pair = Pair {}
  pair.post("dry ".repeat(50))
  pair.trail(5, 130)
  pair.post("wet", 1s)
  expect pair.strip.has_report(pair.strip_clock() + 1m)
}

test "a trail that's too weak for a piece leaves a report unsent, so it's replaced outright" {
  var pair = Pair {}
  pair.post("dry")
  pair.trail(9, 80)
  pair.post("wet", 1s)
  pair.trail(9)
  expect pair.from_strip.size == 1
}

test "a report that expires half sent is dropped" {
  var pair = Pair {}
  pair.post("dry ".repeat(50), 90s)
  pair.trail(5, 130)
  sent_before = pair.from_strip.size
  pair.trail(9)
  expect pair.from_strip.size == sent_before and pair.shown.is_empty()
}

test "a report survives a restart of the base, and a strip's next survives its own" {
  var pair = Pair {}
  pair.post("dry ".repeat(50))
  pair.trail(5, 130)
  pair.base = Base.new()
  pair.trail(9)
  pair.strip = Strip.new(7)
  pair.post("wet ".repeat(50))
  pair.trail(9)
  expect pair.texts() == ["dry ".repeat(50), "wet ".repeat(50)]
}

test "a receipt that's late, or that wasn't asked for, isn't acted on" {
  var pair = Pair {}
  pair.post("ice")
  hello = pair.to_strip(pair.probe(), 300) else panic("no hello")
  receipt = pair.to_base(hello, 300) else panic("no receipt")
  late = Transmission { ..receipt, starts_at: receipt.starts_at + 100ms }
  expect pair.to_strip(late, 300) is none
  expect pair.to_strip(receipt, 300) is none
}

test "a report that's posted after a receipt was heard waits for the next one" {
  var pair = Pair {}
  pair.post("dry")
  hello = pair.to_strip(pair.probe(), 300) else panic("no hello")
  receipt = pair.to_base(hello, 300) else panic("no receipt")
  pair.time += 1s
  pair.post("wet")
  expect pair.to_strip(receipt, 300) is none
  pair.trail(5)
  expect pair.texts() == ["wet"]
}

test "a newer report isn't lost if the strip is handed a receipt twice" {
  newer = each("wet", "closed: moose")
  var pair = Pair {}
  pair.post("dry")
  receipt = pair.handshake()
  piece = pair.to_strip(receipt, 300) else panic("no piece")
  pair.post(newer)

  // The modem is busy with the first answer, so it couldn't send a second.
  _ = pair.to_strip(receipt, 300)
  _ = pair.to_base(piece, 300)
  pair.trail(9)
  expect pair.texts() == ["dry", newer]
}

test "an older report isn't shown after a newer one if the base is handed its piece out of order" {
  var pair = Pair {}
  pair.post("dry")
  piece = pair.to_strip(pair.handshake(), 300) else panic("no piece")
  for text in ["wet", "ice"] {
    pair.post(text)
    pair.trail(5)
  }

  _ = pair.to_base(piece, 300)
  expect pair.texts() == ["wet", "ice"]
}

test "a report isn't sent or shown again after a neighbor's receipt, damaged or not" {
  (id, neighbor_id) = each((1, 16), (7, 22), (3, 33), (300, 301), (0, 65_535))
  var pair = Pair { strip: Strip.new(StripId(neighbor_id)) }
  pair.post("dry")
  pair.trail(5)
  pair.post("wet")
  var neighbor = Pair { strip: replace(edit pair.strip, Strip.new(StripId(id))) }

  // "ice" is shown, but its last receipt is lost.
  pair.post("ice")
  pair.trail(4)

  // Both strips answer the next probe, and the base hears only the neighbor.
  pair.time += 1m
  probe = pair.probe()
  expect pair.to_strip(probe, 300) is not none
  hello = neighbor.to_strip(probe, 300) else panic("no hello")
  receipt = pair.to_base(hello, 300) else panic("no receipt")

  pair.expect_ignored(receipt)
  with_wrong_bits(receipt.bytes, bytes => pair.expect_ignored(Transmission { ..receipt, bytes }))
}

fn Pair.expect_ignored(take self, receipt: Transmission) {
  expect @to_strip(receipt, 300) is none
  @trail(9)
  expect @texts() == ["dry", "ice"]
}

// Like `Pair.trail`, but after each frame, that station is handed every frame that has been sent to
// it, even the ones that were lost. Each is timed `lag` later, as a second receiver might time it.
fn Pair.repeating_trail(edit self, count: Int, lag: Duration, edit aired: List<Hop>) {
  @time += 1m
  @exchange(@probe(), (edit pair, hop) => {
    aired.push(hop)
    if hop.number == count { return none }
    answer = pair.carry(hop, 130)

    time = pair.time
    for past in aired.filter(past => past.is_to_strip() == hop.is_to_strip()) {
      again = Transmission { ..past.sent, starts_at: past.sent.starts_at + lag }
      expect pair.carry(Hop { ..past, sent: again }, 130) is none
    }

    pair.time = time
    answer
  })
}

type Step = post(u8) | trail(u8)
type Steps = List<Step> where it.size <= 12

test "a frame that's handed over again, or after a later one, changes nothing" (steps: Steps) {
  lag = each(0ms, 1ms)
  var plain = Pair {}, pair = Pair {}, aired = List<Hop>()
  for serial, step in steps + [:post(100), :trail(9)] {
    match step {
      :post(size) => {
        plain.post(List.filled(size, u8(serial)))
        pair.post(List.filled(size, u8(serial)))
      }
      :trail(count) => {
        plain.trail(count % 10, 130)
        pair.repeating_trail(count % 10, lag, edit aired)
      }
    }
  }

  expect pair.from_strip == plain.from_strip and pair.shown == plain.shown
}

test "the base doesn't probe over an answer" {
  var pair = Pair {}
  pair.post("x".repeat(5_000))
  var sent = pair.probe()
  for _ in 0..4 {
    answer = pair.to_strip(sent, 130) else panic("no answer")
    expect pair.base.probe(at(answer.ends_at() + 7ms - at(skew))) is none
    sent = pair.to_base(answer, 130) else panic("no receipt")
  }
}

const ccitt = crc.HighCrc.of(0x1021, 16)

// Whether bytes happen to be a hello or a piece. The check is worked out here too, so that a reader
// that let noise through couldn't excuse itself.
fn is_sound_from_strip(bytes: [u8]) -> Bool {
  match frames.read_from_strip(bytes) {
    some(:hello(_, _, _)) =>
      bytes.be16(bytes.size - 2) == u16.wrap(ccitt.update_raw(0xffff, bytes[..bytes.size - 2]))
    some(:piece(_, _)) => bytes.be32(bytes.size - 4) == crc.crc32c(0, bytes[..bytes.size - 4])
    none => false
  }
}

fn expect_answer_only_if_sound(heard: Reception) {
  for has_report in [false, true] {
    var pair = Pair {}
    if has_report { pair.post("ice") }
    expect (pair.base.receive(heard) is not none) == is_sound_from_strip(heard.bytes)
    expect (pair.strip.receive(heard) is not none) == (has_report and heard.bytes == frames.probe())
  }
}

test "noise gets no answer" (bytes: List<u8>, rate: Rate, level: Level) {
  expect_answer_only_if_sound(Reception { bytes, rate, level, ended_at: at(0s) })
}

test "the exception is noise that's a sound frame, to the last bit" {
  bytes: List<u8> = [0x28, 0x6e, 0x1f, each(0x28, 0x29)]
  expect is_sound_from_strip(bytes) == (bytes[3] == 0x28)
  expect_answer_only_if_sound(Reception { bytes, rate: :kbps4, level: 300, ended_at: at(0s) })
}

// After a minute's wait, opens a steady trail for one second. It carries a frame only if the level
// at the end that hears it is enough for its rate. Returns the frames that were too fast.
fn Pair.uneven_trail(edit self, at_strip: Int, at_base: Int) -> List<Transmission> {
  @time += 1m
  end = @time + 1s
  var too_fast = List<Transmission>()
  while @time < end {
    @exchange(@probe(), (edit pair, hop) => {
      if pair.time + hop.sent.rate.airtime(hop.sent.bytes.size) >= end { return none }
      level = Level(if hop.is_to_strip() { at_strip } else { at_base })
      if level >= hop.sent.rate.min_level { return pair.carry(hop, level) }
      too_fast.push(hop.sent)
      none
    })

    @time = max(@time, @base.next_probe_at - at(0s))
  }

  too_fast
}

// Posts 200 bytes, and expects them to be shown once within three trails. Returns the frames that
// were too fast.
fn Pair.deliver(edit self, at_strip: Int, at_base: Int) -> List<Transmission> {
  body = List.filled(200, u8(@shown.size))
  expected = @shown.map(report => report.body) + [body]
  @post(body)
  var too_fast = List<Transmission>()
  for _ in 0..3 { too_fast.append(@uneven_trail(at_strip, at_base)) }
  expect @shown.map(report => report.body) == expected
  too_fast
}

test "new stations get a report through within three trails, whichever end is noisier" {
  (at_strip, at_base) = each((250, 190), (250, 150), (220, 190), (190, 250), (150, 250))
  var pair = Pair {}
  _ = pair.deliver(at_strip, at_base)
}

test "so does the next report, after either station restarts or the levels swap" {
  (upset, at_strip, at_base) =
    each((Upset.base_restarts, 250, 150), (:strip_restarts, 250, 150), (:nothing, 150, 250))
  var pair = Pair {}
  _ = pair.deliver(250, 150)
  pair.suffer(upset)
  _ = pair.deliver(at_strip, at_base)
}

// The noisier end hears from 11 to 40 dB, and the other up to 10 dB more.
data Hour { upset: Upset, weaker: Weaker, difference: Difference, is_base_noisier: Bool }
type Weaker = Int where 110 <= it <= 400
type Difference = Int where 0 <= it <= 100
type Hours = List<Hour> where it.size <= 8

test "whatever the noise was before, it costs one hello at most to suit the end that listens" (
  id: StripId,
  hours: Hours,
) {
  var pair = Pair { strip: Strip.new(id) }
  for hour in hours {
    pair.suffer(hour.upset)
    stronger = hour.weaker + hour.difference
    (at_strip, at_base) = if hour.is_base_noisier {
      (stronger, hour.weaker)
    } else {
      (hour.weaker, stronger)
    }

    too_fast = pair.deliver(at_strip, at_base).map(sent => sent.bytes)
    expect too_fast.size <= 1
    expect too_fast.all(bytes => frames.read_from_strip(bytes) is some(:hello(_, _, _)))

    // Once they've found out, nothing is lost.
    expect pair.deliver(at_strip, at_base).is_empty()
  }
}

test "each frame goes as fast as it would if both ends had the noise of the one that hears it" {
  at_strip = each(150, 185, 210, 250)
  at_base = each(150, 185, 210, 250)
  expect settled_rates(at_strip, at_base) == Rates {
    ..settled_rates(at_base, at_base),
    receipts: settled_rates(at_strip, at_strip).receipts,
  }
}

data Rates { hello: Rate, piece: Rate, receipts: [Rate; 2] }

// The rates of a short report's frames, once the stations have met on a trail like this one.
fn settled_rates(at_strip: Int, at_base: Int) -> Rates {
  var pair = Pair {}
  _ = pair.deliver(at_strip, at_base)
  pair.post("ice")
  pair.time += 1m
  hello = pair.to_strip(pair.probe(), Level(at_strip)) else panic("no hello")
  receipt = pair.to_base(hello, Level(at_base)) else panic("no receipt")
  piece = pair.to_strip(receipt, Level(at_strip)) else panic("no piece")
  last_receipt = pair.to_base(piece, Level(at_base)) else panic("no last receipt")
  Rates { hello: hello.rate, piece: piece.rate, receipts: [receipt.rate, last_receipt.rate] }
}

test "a report whose last receipt was lost is shown again, with its true age, if the base restarts" {
  var pair = Pair {}
  pair.post("ice")
  pair.trail(4, wait: 0s)
  expect pair.texts() == ["ice"]
  pair.suffer(:base_restarts)
  pair.trail_at(10m)
  expect pair.texts() == ["ice", "ice"] and pair.shown[1].age(at(pair.time)).seconds() == 600
  pair.time = 11m
  expect not pair.answers_probe()
}

test "every third of a lone strip's first receipts waits, unless it's idle between its trails" {
  (gap, third) = each((9m, 36ms), (11m, 20.5ms))
  var pair = Pair {}, delays = List<Duration>()
  for trail in 0..6 {
    pair.time = gap * trail
    pair.post("ice")
    receipt = pair.handshake(wait: 0s)
    delays.push(receipt.starts_at - at(gap * trail))
    pair.go_on(pair.to_strip(receipt, 300) else panic("no piece"))
    expect pair.shown.size == trail + 1
  }

  expect delays == [20.5ms, 20.5ms, third, 20.5ms, 20.5ms, third]
}
