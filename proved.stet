// This file is only here for its proofs. It joins a real strip to a real base, by the calls that a
// user makes and with real frames between them. It shows what holds after any series of posts,
// restarts, lost frames and other stations' frames, however each trail fades.
//
// It takes for granted that no other strip has this one's number, and that a piece or a receipt
// arrives once, intact and before the next, or else is lost or refused.

import crc
import ./link/base { Base, held_for }
import ./link/frames { Piece, Receipt, StripId }
import ./link/inbox { Assembly, Report }
import ./link/modem { Level, Rate, Reception, Transmission }
import ./link/outbox { Entry }
import ./link/plan
import ./link/strip { Strip, awaits_receipt, outbox_of, tracker_of }

// `receipt` is the base's latest for this strip, while it's on its way.
pub type Link { strip: Strip, base: Base, receipt: Transmission? = none }
  // What the base holds under the current report's tag is the start of that very report.
  claim if outbox_of(@strip).current is some(transfer) {
    body = transfer.entry.body
    transfer.tag != 0
      and if held_for(@base, @strip.id) is some(held) and held.tag == transfer.tag {
        held.size == body.size
          and held.checksum == crc.crc32(0, body)
          and held.bytes == body[..held.bytes.size]
      }
  }

  // A receipt confirms just what the base holds.
  claim if @receipt is some(sent) {
    frames.read_from_base(sent.bytes, @strip.id) is some(:receipt(receipt))
      and confirms(receipt, held_for(@base, @strip.id))
  }

spec fn confirms(receipt: Receipt, assembly: Assembly?) -> Bool {
  held = assembly else return receipt.tag == 0 and receipt.count == 0
  receipt.tag == held.tag and receipt.count == held.bytes.size
}

pub fn Link.new(id: StripId) -> Link { Link { strip: Strip.new(id), base: Base.new() } }

pub fn Link.post(edit self, body: [u8], lifetime: Duration, now: MonotonicTime) {
  @strip.post(body, lifetime, now)
}

pub fn Link.restart_strip(edit self) { @strip = Strip.new(@strip.id) }

pub fn Link.restart_base(edit self) {
  @base = Base.new()
  @receipt = none
}

pub fn Link.probe(edit self, now: MonotonicTime) -> Transmission? { @base.probe(now) }

// How many bytes of the strip's current report the base holds, if it has heard of it.
spec fn Link.held(self) -> Int? {
  transfer = try outbox_of(@strip).current
  held = try held_for(@base, @strip.id)
  if held.tag == transfer.tag { held.bytes.size } else { none }
}

// The report that ought to go next, of those that outlive `time`, and the byte from which it ought
// to go.
spec fn Link.due(self, time: MonotonicTime) -> (Entry, Int)? {
  if outbox_of(@strip).current is some(transfer) and time < transfer.entry.expires_at {
    count = @held() else 0
    is_delivered = @held() == transfer.entry.body.size
    if not is_delivered and count > 0 { return (transfer.entry, count) }
    if not is_delivered and not transfer.is_superseded { return (transfer.entry, 0) }
  }

  entry = try outbox_of(@strip).waiting
  if time < entry.expires_at { (entry, 0) } else { none }
}

// The strip hears a probe, noise, or anything else but its own receipt.
pub fn Link.strip_hears(edit self, heard: Reception) -> Transmission? {
  require frames.read_from_base(heard.bytes, @strip.id) is not some(:receipt(_))

  spec horizon = heard.ended_at + 2ms + 127ms

  // No report is given up before its time.
  claim @due(horizon) == (old self).due(horizon)

  @strip.receive(heard)
}

// The base hears a hello, noise, another strip's piece, or anything else but this strip's piece.
pub fn Link.base_hears(edit self, heard: Reception) {
  require if frames.read_from_strip(heard.bytes) is some(:piece(id, _)) { id != @strip.id }

  spec is_hello = frames.read_from_strip(heard.bytes) == :hello((old @strip).id)

  claim held_for(@base, @strip.id) == held_for(old @base, @strip.id)
  claim if is_hello { @receipt is not none }

  response = @base.receive(heard) else return
  if frames.read_from_strip(heard.bytes) == :hello(@strip.id) { @receipt = response.reply }
}

// How a frame reaches the far end.
pub data Arrival { level: Level, ended_at: MonotonicTime }

fn Arrival.of(self, sent: Transmission) -> Reception {
  Reception { bytes: sent.bytes, rate: sent.rate, level: @level, ended_at: @ended_at }
}

// Whether the piece has the bytes that follow `from`, and at least one unless the report is empty.
spec fn is_next_part(piece: Piece, body: [u8], from: Int) -> Bool {
  to = from + piece.bytes.size
  piece.position.offset() == from
    and min(from + 1, body.size) <= to <= body.size
    and piece.bytes == body[from..to]
}

pub data Outcome { sent: Transmission, shown: Report? }

// The receipt reaches the strip, and any piece that answers it may reach the base. A receipt that's
// lost changes nothing at either end, so it needs no function here.
pub fn Link.exchange(edit self, at_strip: Arrival, at_base: Arrival?) -> Outcome? {
  spec starts_at = at_strip.ended_at + 2ms
  spec horizon = starts_at + 127ms
  spec due = (old self).due(horizon)

  // Whatever the strip sends is a piece of the report that's due.
  claim if result is some(outcome) {
    due is some((entry, from))
      and frames.read_from_strip(outcome.sent.bytes) is some(:piece(id, piece))
      and id == @strip.id
      and is_next_part(piece, entry.body, from)
  }

  // The base keeps every byte that arrives, and shows the report, as it was written, exactly when
  // the last one does.
  claim if result is some(outcome)
      and due is some((entry, from))
      and frames.read_from_strip(outcome.sent.bytes) is some(:piece(_, piece)) {
    to = from + piece.bytes.size
    is_complete = at_base is not none and to == entry.body.size
    (if at_base is not none { @held() == to })
      and outcome.shown?.body == if is_complete { some(entry.body) } else { none }
  }

  // Once it's been shown, it's no longer due.
  claim if result?.shown is not none { @due(horizon)?.0 == outbox_of(@strip).waiting }

  // If no piece arrives, then nothing is lost.
  claim if result is none or at_base is none { @due(horizon) == due }

  // A report that's due does go, if the receipt is on time and there's room for a 32-byte frame.
  claim if old @receipt is not none
      and awaits_receipt(old @strip, at_strip.ended_at)
      and due is some((entry, _))
      and entry.posted_at <= starts_at
      and tracker_of(@strip).forecast(starts_at) is some(forecast)
      and any rate: Rate { plan.is_safe(forecast, rate, 32) } {
    result is not none
  }

  receipt = try @receipt.take()
  sent = try @strip.receive(at_strip.of(receipt))
  arrival = at_base else return Outcome { sent, shown: none }
  response = @base.receive(arrival.of(sent))
  @receipt = response?.reply
  Outcome { sent, shown: response?.report }
}
