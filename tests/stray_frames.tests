// Frames that are late, repeated, meant for a neighbor or just noise do no harm.

import crc
import meteor { Level, Rate, Reception, Strip, StripId, Transmission }
import ../link/frames
import ../link/helpers { at, with_wrong_bits }
import ./helpers/pair { Hop, Pair }

fn Pair.expect_ignored(take self, receipt: Transmission) {
  expect @to_strip(receipt, 300) is none
  @trail(9)
  expect @texts() == ["dry", "ice"]
}

// Like `Pair.trail`, but after each frame, that station is handed every frame that has been sent to
// it, even the ones that were lost. Each is timed `lag` later, as a second receiver might time it.
fn Pair.repeating_trail(edit self, count: Int, lag: Duration, edit aired: List<Hop>) {
  @time += 1m
  @exchange(@probe(), (edit pair, hop) => {
    aired.push(hop)
    if hop.number == count { return none }
    answer = pair.carry(hop, 130)

    time = pair.time
    for past in aired.filter(past => past.is_to_strip() == hop.is_to_strip()) {
      again = Transmission { ..past.sent, starts_at: past.sent.starts_at + lag }
      expect pair.carry(Hop { ..past, sent: again }, 130) is none
    }

    pair.time = time
    answer
  })
}

const ccitt = crc.HighCrc.of(0x1021, 16)

// Whether bytes happen to be a hello or a piece. The check is worked out here too, so that a reader
// that let noise through couldn't excuse itself.
fn is_sound_from_strip(bytes: [u8]) -> Bool {
  match frames.read_from_strip(bytes) {
    some(:hello(_, _, _)) =>
      bytes.be16(bytes.size - 2) == u16.wrap(ccitt.update_raw(0xffff, bytes[..bytes.size - 2]))
    some(:piece(_, _)) => bytes.be32(bytes.size - 4) == crc.crc32c(0, bytes[..bytes.size - 4])
    none => false
  }
}

fn expect_answer_only_if_sound(heard: Reception) {
  for has_report in [false, true] {
    var pair = Pair {}
    if has_report { pair.post("ice") }
    expect (pair.base.receive(heard) is not none) == is_sound_from_strip(heard.bytes)
    expect (pair.strip.receive(heard) is not none) == (has_report and heard.bytes == frames.probe())
  }
}

// Late and repeated frames

test "a receipt that's late, or that wasn't asked for, isn't acted on" {
  var pair = Pair {}
  pair.post("ice")
  hello = pair.to_strip(pair.probe(), 300) else panic("no hello")
  receipt = pair.to_base(hello, 300) else panic("no receipt")
  late = Transmission { ..receipt, starts_at: receipt.starts_at + 100ms }
  expect pair.to_strip(late, 300) is none
  expect pair.to_strip(receipt, 300) is none
}

test "a report that's posted after a receipt was heard waits for the next one" {
  var pair = Pair {}
  pair.post("dry")
  hello = pair.to_strip(pair.probe(), 300) else panic("no hello")
  receipt = pair.to_base(hello, 300) else panic("no receipt")
  pair.time += 1s
  pair.post("wet")
  expect pair.to_strip(receipt, 300) is none
  pair.trail(5)
  expect pair.texts() == ["wet"]
}

test "a newer report isn't lost if the strip is handed a receipt twice" {
  newer = each("wet", "closed: moose")
  var pair = Pair {}
  pair.post("dry")
  receipt = pair.handshake()
  piece = pair.to_strip(receipt, 300) else panic("no piece")
  pair.post(newer)

  // The modem is busy with the first answer, so it couldn't send a second.
  _ = pair.to_strip(receipt, 300)
  _ = pair.to_base(piece, 300)
  pair.trail(9)
  expect pair.texts() == ["dry", newer]
}

test "an older report isn't shown after a newer one if the base is handed its piece out of order" {
  var pair = Pair {}
  pair.post("dry")
  piece = pair.to_strip(pair.handshake(), 300) else panic("no piece")
  for text in ["wet", "ice"] {
    pair.post(text)
    pair.trail(5)
  }

  _ = pair.to_base(piece, 300)
  expect pair.texts() == ["wet", "ice"]
}

type Action = post(u8) | trail(u8)
type Actions = List<Action> where it.size <= 12

test "a frame that's handed over again, or after a later one, changes nothing" (actions: Actions) {
  lag = each(0ms, 1ms)
  var plain = Pair {}, pair = Pair {}, aired = List<Hop>()
  for serial, action in actions + [:post(100), :trail(9)] {
    match action {
      :post(size) => {
        plain.post(List.filled(size, u8(serial)))
        pair.post(List.filled(size, u8(serial)))
      }
      :trail(count) => {
        plain.trail(count % 10, 130)
        pair.repeating_trail(count % 10, lag, edit aired)
      }
    }
  }

  expect pair.from_strip == plain.from_strip and pair.shown == plain.shown
}

// Neighbors' frames and noise

test "a report isn't sent or shown again after a neighbor's receipt, damaged or not" {
  (id, neighbor_id) = each((1, 16), (7, 22), (3, 33), (300, 301), (0, 65_535))
  var pair = Pair { strip: Strip.new(StripId(neighbor_id)) }
  pair.post("dry")
  pair.trail(5)
  pair.post("wet")
  var neighbor = Pair { strip: replace(edit pair.strip, Strip.new(StripId(id))) }

  // "ice" is shown, but its last receipt is lost.
  pair.post("ice")
  pair.trail(4)

  // Both strips answer the next probe, and the base hears only the neighbor.
  pair.time += 1m
  probe = pair.probe()
  expect pair.to_strip(probe, 300) is not none
  hello = neighbor.to_strip(probe, 300) else panic("no hello")
  receipt = pair.to_base(hello, 300) else panic("no receipt")

  pair.expect_ignored(receipt)
  with_wrong_bits(receipt.bytes, bytes => pair.expect_ignored(Transmission { ..receipt, bytes }))
}

test "noise gets no answer" (bytes: List<u8>, rate: Rate, level: Level) {
  expect_answer_only_if_sound(Reception { bytes, rate, level, ended_at: at(0s) })
}

test "the exception is noise that's a sound frame, to the last bit" {
  bytes: List<u8> = [0x28, 0x6e, 0x1f, each(0x28, 0x29)]
  expect is_sound_from_strip(bytes) == (bytes[3] == 0x28)
  expect_answer_only_if_sound(Reception { bytes, rate: :kbps4, level: 300, ended_at: at(0s) })
}
