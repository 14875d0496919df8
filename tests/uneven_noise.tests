// Each frame suits the end that has to hear it, whichever is the noisier.

import meteor { Level, Rate, Strip, StripId, Transmission }
import ../link/frames
import ../link/helpers { at }
import ./helpers/pair { Pair, Upset, path_delay, skew }

// After a minute's wait, opens a steady trail for one second. It carries a frame only if the level
// at the end that hears it is enough for its rate. Returns the frames that were too fast.
fn Pair.uneven_trail(edit self, at_strip: Int, at_base: Int) -> List<Transmission> {
  @time += 1m
  end = @time + 1s
  var too_fast = List<Transmission>()
  while @time < end {
    @exchange(@probe(), (edit pair, hop) => {
      if pair.time + hop.sent.rate.airtime(hop.sent.bytes.size) >= end { return none }
      level = Level(if hop.is_to_strip() { at_strip } else { at_base })
      if level >= hop.sent.rate.min_level { return pair.carry(hop, level) }
      too_fast.push(hop.sent)
      none
    })

    @time = max(@time, @base.next_probe_at - at(0s))
  }

  too_fast
}

// Posts 200 bytes, and expects them to be shown once within three trails. Returns the frames that
// were too fast.
fn Pair.deliver(edit self, at_strip: Int, at_base: Int) -> List<Transmission> {
  body = List.filled(200, u8(@shown.size))
  expected = @shown.map(report => report.body) + [body]
  @post(body)
  var too_fast = List<Transmission>()
  for _ in 0..3 { too_fast.append(@uneven_trail(at_strip, at_base)) }
  expect @shown.map(report => report.body) == expected
  too_fast
}

data Rates { hello: Rate, piece: Rate, receipts: [Rate; 2] }

// The rates of a short report's frames, once the stations have met on a trail like this one.
fn settled_rates(at_strip: Int, at_base: Int) -> Rates {
  var pair = Pair {}
  _ = pair.deliver(at_strip, at_base)
  pair.post("ice")
  pair.time += 1m
  hello = pair.to_strip(pair.probe(), Level(at_strip)) else panic("no hello")
  receipt = pair.to_base(hello, Level(at_base)) else panic("no receipt")
  piece = pair.to_strip(receipt, Level(at_strip)) else panic("no piece")
  last_receipt = pair.to_base(piece, Level(at_base)) else panic("no last receipt")
  Rates { hello: hello.rate, piece: piece.rate, receipts: [receipt.rate, last_receipt.rate] }
}

test "new stations get a report through within three trails, whichever end is noisier" {
  (at_strip, at_base) = each((250, 190), (250, 150), (220, 190), (190, 250), (150, 250))
  var pair = Pair {}
  _ = pair.deliver(at_strip, at_base)
}

test "so does the next report, after either station restarts or the levels swap" {
  (upset, at_strip, at_base) =
    each((Upset.base_restarts, 250, 150), (:strip_restarts, 250, 150), (:nothing, 150, 250))
  var pair = Pair {}
  _ = pair.deliver(250, 150)
  pair.suffer(upset)
  _ = pair.deliver(at_strip, at_base)
}

// The noisier end hears from 11 to 40 dB, and the other up to 10 dB more.
data Hour { upset: Upset, weaker: Weaker, imbalance: Imbalance, is_base_noisier: Bool }
type Weaker = Int where 110 <= it <= 400
type Imbalance = Int where 0 <= it <= 100
type Hours = List<Hour> where it.size <= 8

test "whatever the noise was before, it costs one hello at most to suit the end that listens" (
  id: StripId,
  hours: Hours,
) {
  var pair = Pair { strip: Strip.new(id) }
  for hour in hours {
    pair.suffer(hour.upset)
    stronger = hour.weaker + hour.imbalance
    (at_strip, at_base) = if hour.is_base_noisier {
      (stronger, hour.weaker)
    } else {
      (hour.weaker, stronger)
    }

    too_fast = pair.deliver(at_strip, at_base).map(sent => sent.bytes)
    expect too_fast.size <= 1
    expect too_fast.all(bytes => frames.read_from_strip(bytes) is some(:hello(_, _, _)))

    // Once they've found out, nothing is lost.
    expect pair.deliver(at_strip, at_base).is_empty()
  }
}

test "each frame goes as fast as it would if both ends had the noise of the one that hears it" {
  at_strip = each(150, 185, 210, 250)
  at_base = each(150, 185, 210, 250)
  expect settled_rates(at_strip, at_base) == Rates {
    ..settled_rates(at_base, at_base),
    receipts: settled_rates(at_strip, at_strip).receipts,
  }
}

// This judges by the trail's strength at the base, and not by the strip's forecast.
test "no piece outlasts a trail that fades evenly, at up to 70 dB a second, whatever the noise" {
  louder_at_strip = each(0, 30, 100, -30, -100)

  // The noisier end hears a peak of at least 15 dB.
  peak = each(150, 220, 300, 450) + max(-louder_at_strip, 0)
  fade = each(150, 400, 700)
  var pair = Pair { strip: Strip.new(each(u16(7), 65_535)) }
  pair.post("x".repeat(20_000))
  var sent = pair.probe(), pieces = 0
  loop {
    level = peak - fade * (sent.ends_at() + path_delay - at(0s)) / 1s
    answer = pair.to_strip(sent, Level(level + louder_at_strip)) else break
    level_at_end = peak - fade * (answer.ends_at() - at(skew)) / 1s
    if frames.read_from_strip(answer.bytes) is some(:piece(_, _)) {
      expect level_at_end >= answer.rate.min_level
      pieces += 1
    }

    sent = pair.to_base(answer, Level(level_at_end)) else panic("no receipt")
  }

  expect pieces > 0
}
