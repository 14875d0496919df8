// Cuts one report into pieces.
//
// The base's receipt is the only source of progress, and every piece answers one. So a lost receipt
// costs nothing, and a piece can be any size, since receipts count bytes and not pieces.

import crc
import ./frames { Heading, Piece, Position, Receipt, Slot, Subject, Tag, Urgency }

// A report as its strip keeps it. The checksum is taken when it's posted, since a strip has only 2
// ms to answer a receipt.
pub type Entry {
  pub readonly body: List<u8>,
  pub readonly subject: Subject,
  pub readonly urgency: Urgency,
  pub readonly posted_at: MonotonicTime,
  pub readonly expires_at: MonotonicTime,
  checksum: u32,
}
  claim @checksum == crc.crc32(0, @body)

pub fn Entry.new(
  body: [u8],
  subject: Subject,
  urgency: Urgency,
  posted_at: MonotonicTime,
  expires_at: MonotonicTime,
) -> Entry {
  Entry { body: copy body, subject, urgency, posted_at, expires_at, checksum: crc.crc32(0, body) }
}

pub fn Entry.hurry(edit self) { @urgency = :urgent }

// This is for `Holding`, which can't build an Entry itself.
pub spec fn Entry.as_urgent(self) -> Entry { Entry { ..self, urgency: :urgent } }

// A report that's under way, so the base may hold part of it. `is_hurried` means that it began as a
// routine one.
pub data Transfer {
  entry: Entry,
  tag: Tag,
  confirmed: Size,
  is_superseded: Bool,
  is_hurried: Bool = false,
} where confirmed <= entry.body.size

// Begins a report in answer to a receipt. The tag follows the base's and not the strip's last, so
// that a strip that has restarted can't reuse the tag of a report that the base still holds.
pub fn Transfer.new(take entry: Entry, receipt: Receipt) -> Transfer {
  Transfer { entry, tag: receipt.tag % 31 + 1, confirmed: 0, is_superseded: false }
}

pub fn Transfer.slot(self) -> Slot {
  if @is_hurried { :main } else { Slot.for_new(@entry.urgency) }
}

pub fn Transfer.hurry(edit self) {
  @entry.hurry()
  @is_hurried = true
}

// Whether the base has confirmed none of it, and it's still the newest report on its subject.
pub fn Transfer.is_just_begun(self) -> Bool { @confirmed == 0 and not @is_superseded }

pub fn Transfer.is_half_sent(self, receipt: Receipt) -> Bool {
  receipt.tag == @tag and 0 < receipt.count < @entry.body.size
}

pub fn Transfer.is_delivered(self, receipt: Receipt) -> Bool {
  receipt.tag == @tag and receipt.count == @entry.body.size
}

pub fn Transfer.bytes_left(self) -> Size { @entry.body.size - @confirmed }

// Where the next piece goes, if it's sent at `time`.
pub fn Transfer.position(self, time: MonotonicTime) -> Position {
  require @entry.posted_at <= time
  claim result.offset() == @confirmed
  claim if result is :first(heading) {
    0 <= heading.age_ms * 1_000 - (time - @entry.posted_at).micros() < 1_000
  }

  if @confirmed > 0 { return :later(@confirmed) }

  // The age is rounded up, so that a report never looks fresher than it is.
  age_ms = (time - @entry.posted_at).micros().ceil_div(1_000)
  :first(Heading { size: @entry.body.size, age_ms, checksum: @entry.checksum })
}

// Returns the next `size` bytes as a piece to be sent at `time`.
pub fn Transfer.piece(self, time: MonotonicTime, size: Size) -> Piece {
  require @entry.posted_at <= time, size <= @bytes_left()
  claim result.position.offset() == @confirmed
  claim result.bytes == @entry.body[@confirmed..@confirmed + size]

  bytes = @entry.body[@confirmed..@confirmed + size]
  Piece {
    subject: @entry.subject,
    urgency: @entry.urgency,
    tag: @tag,
    position: @position(time),
    is_superseded: @is_superseded,
    bytes,
    is_hurried: @is_hurried,
  }
}

// Whether this is a piece that the transfer may send at `time`.
pub spec fn Transfer.is_next(self, piece: Piece, time: MonotonicTime) -> Bool {
  end = @confirmed + piece.bytes.size
  piece.tag == @tag
    and piece.subject == @entry.subject
    and piece.urgency == @entry.urgency
    and piece.is_superseded == @is_superseded
    and piece.is_hurried == @is_hurried
    and piece.position.offset() == @confirmed
    and end <= @entry.body.size
    and piece.bytes == @entry.body[@confirmed..end]
    and (end > @confirmed or end == @entry.body.size)
    and if piece.position is :first(heading) {
      heading.size == @entry.body.size
        and heading.checksum == crc.crc32(0, @entry.body)
        and 0 <= heading.age_ms * 1_000 - (time - @entry.posted_at).micros() < 1_000
    }
}
