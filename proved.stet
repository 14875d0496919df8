// This file is only here for its proofs. It joins a real outbox to a real inbox, and shows what
// holds after any series of posts, expiries, restarts, losses and piece sizes. It takes for granted
// that a frame arrives intact and at once, or not at all.

import crc
import ./link/frames { Piece }
import ./link/inbox { Inbox, Report }
import ./link/outbox { Entry, Outbox, Transfer }

pub type Link { outbox: Outbox, inbox: Inbox }
  // What the base holds under the current report's tag is the start of that very report.
  claim if @outbox.current is some(transfer) {
    body = transfer.entry.body
    transfer.tag != 0
      and if @inbox.assembly is some(held) and held.tag == transfer.tag {
        held.size == body.size
          and held.checksum == crc.crc32(0, body)
          and held.bytes == body[..held.bytes.size]
      }
  }

pub fn Link.new() -> Link { Link { outbox: Outbox.new(), inbox: Inbox.new() } }
pub fn Link.post(edit self, take entry: Entry) { @outbox.post(entry) }
pub fn Link.expire(edit self, time: MonotonicTime) { @outbox.drop_expired(time) }
pub fn Link.restart_strip(edit self) { @outbox = Outbox.new() }
pub fn Link.restart_base(edit self) { @inbox = Inbox.new() }

// How many bytes of the strip's current report the base holds, if it has heard of it.
spec fn Link.held(self) -> Int? {
  transfer = try @outbox.current
  held = try @inbox.assembly
  if held.tag == transfer.tag { held.bytes.size } else { none }
}

// The report that ought to go next, and the byte from which it ought to go.
spec fn Link.due(self) -> (Entry, Int)? {
  if @outbox.current is some(transfer) {
    count = @held() else 0
    is_delivered = @held() == transfer.entry.body.size
    if not is_delivered and count > 0 { return (transfer.entry, count) }
    if not is_delivered and not transfer.is_superseded { return (transfer.entry, 0) }
  }

  (try @outbox.waiting, 0)
}

// A receipt reaches the strip on a trail that's too weak for any piece.
pub fn Link.stall(edit self) {
  claim @due() == (old self).due()

  @outbox.acknowledge(@inbox.receipt())
  @outbox.postpone()
}

pub data Outcome { offset: Size, bytes: List<u8>, shown: Report? }

// A receipt reaches the strip, which answers with a piece of at most `room` bytes. A receipt that's
// lost changes nothing at either end, so it needs no function here.
pub fn Link.exchange(edit self, now: MonotonicTime, room: Size, is_lost: Bool) -> Outcome? {
  require room > 0
  claim (result is none) == ((old self).due() is none)
  claim if result is some(outcome) and (old self).due() is some((entry, from)) {
    to = min(from + room, entry.body.size)

    // The piece has the bytes that follow those the base holds, and the base keeps them all.
    outcome.offset == from
      and outcome.bytes == entry.body[from..to]
      and (if not is_lost { @held() == to })
      and
        // The report is shown, as it was written, exactly when its last byte arrives.
        outcome.shown?.body
          == if not is_lost and to == entry.body.size { some(entry.body) } else { none }
  }

  // Once it's been shown, it's no longer due.
  claim if result?.shown is not none { @due()?.0 == @outbox.waiting }

  @outbox.acknowledge(@inbox.receipt())
  transfer = @outbox.current else return none
  piece = transfer.piece(max(now, transfer.entry.posted_at), min(room, transfer.bytes_left()))
  shown = if is_lost { none } else { @inbox.add(0, piece, now) }
  Outcome { offset: piece.position.offset(), bytes: copy piece.bytes, shown }
}
