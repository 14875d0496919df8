// Puts a report's pieces together, in one of the base's two slots for a strip.

import crc
import ./frames { Piece, Receipt, StripId, Subject, Tag, Urgency }

// A complete report. `is_superseded` means that its strip has since posted a newer one on the same
// subject.
pub type Report {
  pub readonly strip: StripId,
  pub readonly subject: Subject,
  pub readonly urgency: Urgency,
  pub readonly body: List<u8>,
  pub readonly is_superseded: Bool,
  internal readonly sighting: Sighting,
}

// How old a report was at one time on the base's clock.
pub data Sighting { age: Duration, at: MonotonicTime }

// Returns how long ago the report was posted, where `now` is on the base's clock.
pub fn Report.age(self, now: MonotonicTime) -> Duration { @sighting.age + (now - @sighting.at) }

pub type Inbox { pub readonly assembly: Assembly? = none }

// The slot's latest report, as far as it has come. It's kept once it's complete, since the strip
// may have missed the last receipt and ask again.
pub data Assembly { tag: Tag, size: Size, checksum: u32, sighting: Sighting, bytes: List<u8> }
  where bytes.size <= size

pub fn Inbox.new() -> Inbox { Inbox {} }

pub fn Inbox.receipt(self) -> Receipt {
  held = @assembly else return Receipt { tag: 0, count: 0 }
  Receipt { tag: held.tag, count: held.bytes.size }
}

// Adds a piece that its strip began to send at `started_at`, and returns the report if this
// completes it. A piece that doesn't fit is ignored, and the next receipt tells the strip what's
// needed.
pub fn Inbox.add(edit self, strip: StripId, piece: Piece, started_at: MonotonicTime) -> Report? {
  // Whatever pieces come, a report has the size and the checksum that its first piece announced.
  claim if result is some(report) {
    @assembly is some(held)
      and report.body.size == held.size
      and crc.crc32(0, report.body) == held.checksum
  }

  claim if is_wanted(piece, old @assembly) {
    is_added(piece, old @assembly, @assembly, result is not none)
  } else {
    result is none and @assembly == old @assembly
  }

  claim if result is some(report) { is_labeled(report, strip, piece) }

  if not @fits(piece) { return none }
  if piece.position is :first(heading) {
    sighting = Sighting { age: Duration.from_ms(heading.age_ms), at: started_at }

    // Nothing is reserved for the announced size, which may be a lie.
    @assembly = Assembly {
      tag: piece.tag,
      size: heading.size,
      checksum: heading.checksum,
      sighting,
      bytes: [],
    }
  }

  edit held = @assembly else panic("a later piece only fits a report that has begun")
  held.bytes.extend(piece.bytes)
  if held.bytes.size < held.size { return none }

  // Each piece passed its own check, so they must come from different reports. That can happen if
  // two strips were given one number.
  if crc.crc32(0, held.bytes) != held.checksum {
    @assembly = none
    return none
  }

  Report {
    strip,
    subject: piece.subject,
    urgency: piece.urgency,
    body: held.bytes,
    is_superseded: piece.is_superseded,
    sighting: held.sighting,
  }
}

// Whether the piece begins a new report, or goes on from the end of an unfinished one.
fn Inbox.fits(self, piece: Piece) -> Bool {
  match piece.position {
    :first(heading) => piece.tag != @receipt().tag and piece.bytes.size <= heading.size
    :later(offset) => {
      held = @assembly else return false
      is_next = piece.tag == held.tag and offset == held.bytes.size
      is_next and 0 < piece.bytes.size <= held.size - offset
    }
  }
}

// Whether the report says of itself what its last piece did.
pub spec fn is_labeled(report: Report, strip: StripId, piece: Piece) -> Bool {
  report.strip == strip
    and report.subject == piece.subject
    and report.urgency == piece.urgency
    and report.is_superseded == piece.is_superseded
}

// Whether the piece has the bytes that come next, of a new report or of the one that's held.
pub spec fn is_wanted(piece: Piece, before: Assembly?) -> Bool {
  if piece.position is :first(heading) {
    return piece.tag != (before?.tag else 0) and piece.bytes.size <= heading.size
  }

  before is some(held)
    and piece.tag == held.tag
    and piece.position.offset() == held.bytes.size
    and held.bytes.size < held.bytes.size + piece.bytes.size <= held.size
}

// Whether the piece's bytes were kept, and the report shown if they were its last. The exception is
// a whole report that fails its checksum, which is dropped.
pub spec fn is_added(piece: Piece, before: Assembly?, after: Assembly?, is_shown: Bool) -> Bool {
  (size, checksum, bytes) = if piece.position is :first(heading) {
    (heading.size, heading.checksum, piece.bytes)
  } else if before is some(held) {
    (held.size, held.checksum, held.bytes + piece.bytes)
  } else {
    (0, 0, [])
  }

  if bytes.size == size and crc.crc32_of(0, bytes) != checksum {
    return after is none and not is_shown
  }

  after is some(kept)
    and kept.tag == piece.tag
    and kept.size == size
    and kept.checksum == checksum
    and kept.bytes == bytes
    and is_shown == (bytes.size == size)
}
