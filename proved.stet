// This file is only here for its proofs. It joins a real strip to a real base, by the calls that a
// user makes and with real frames between them. It shows what holds after any series of posts,
// hurries, restarts, lost frames and other stations' frames, however each trail fades.
//
// The proofs follow one subject, which can be any, while the strip posts and hurries on all of
// them.
//
// It takes for granted that no other strip has this one's number, and that a piece or a receipt
// arrives intact and before any later frame or restart, or else is lost or refused. Posting or
// hurrying while a piece is on its way is the same as doing so just after it lands, so it's left
// out. So are frames that come again, since each station claims that a stale frame changes nothing.

import crc
import ./link/base { Base, confirms, held_for, is_fresh, is_out_of_turn }
import ./link/fade { Reading }
import ./link/frames { Piece, Slot, StripId, Subject, Urgency }
import ./link/inbox { Assembly, Report, is_added, is_wanted }
import ./link/modem { Level, Rate, Reception, Transmission }
import ./link/plan
import ./link/strip { Strip, is_on_time, last_frame_ended_at, outbox_of, tracker_of }
import ./link/transfer { Entry, Transfer }

// What has happened so far on the subject, which neither station keeps.
spec data History {
  // Every report, as its caller gave it, or urgent if it has been hurried. A report's number is its
  // place in this list.
  posts: List<Entry> = [],

  // The report that was under way when the newest was posted.
  superseded: Int = -1,

  // When the report that the base holds was really posted, in microseconds on the base's clock.
  posted_at: Int = 0,

  // How strongly the base heard the last frame from this strip that it answered.
  base_level: Level = 0,

  // The last report that was shown, and whether the base has restarted since.
  last_shown: Int = -1,
  is_forgotten: Bool = false,
}

pub type Link {
  strip: Strip,
  base: Base,
  subject: Subject,

  // The frame that's on its way between them, if it's a receipt or a piece.
  receipt: Transmission? = none,
  piece: Transmission? = none,
  history: ProofOnly<History>,
}
  // What the base holds under the current report's tag is the start of that very report, with its
  // age.
  claim if @transfer() is some(transfer) {
    transfer.tag != 0
      and if held_for(@base, @strip.id, transfer.slot()) is some(held)
          and held.tag == transfer.tag {
            is_start_of(held, transfer.entry) and @is_true_age(held.sighting.age, held.sighting.at)
          }
  }

  // A receipt confirms just what the base holds, and gives its reading.
  claim if @receipt is some(sent) {
    frames.read_from_base(sent.bytes, @strip.id) is some(:receipt(slot, receipt, level))
      and level == frames.in_receipt(@history.base_level)
      and confirms(receipt, held_for(@base, @strip.id, slot))
  }

  // A piece has the next bytes of its slot's current report, and is the only frame on its way.
  claim if @piece is some(sent) {
    @receipt is none
      and frames.read_from_strip(sent.bytes) is some(:piece(id, piece))
      and id == @strip.id
      and outbox_of(@strip).current(piece.slot()) is some(transfer)
      and transfer.is_next(piece, sent.starts_at)
      and if piece.subject == @subject {
        @held() == (if transfer.confirmed == 0 { none } else { some(transfer.confirmed) })
          and @held() != transfer.entry.body.size
      }
  }

  // The strip holds only reports that were posted, and the one that waits is the newest.
  claim if @waiting() is some(entry) { @history.posts.last() == entry }
  claim if @transfer() is some(transfer) {
    @history.posts.get(@current_number()) == transfer.entry
      and transfer.is_superseded == (@current_number() < @history.posts.size - 1)
  }

  // It holds none that may not be shown, unless it has yet to hear that the base has all of it.
  claim @history.last_shown < @history.posts.size
  claim if @waiting() is not none { @may_show(@history.posts.size - 1) }
  claim if @transfer() is some(transfer) {
    @may_show(@current_number())
      or (@current_number() == @history.last_shown and @held() == transfer.entry.body.size)
  }

spec fn is_start_of(held: Assembly, entry: Entry) -> Bool {
  held.size == entry.body.size
    and held.checksum == crc.crc32(0, entry.body)
    and held.bytes == entry.body[..held.bytes.size]
}

spec fn micros(time: MonotonicTime) -> Int { (time - MonotonicTime.distant_past()).micros() }

// Whether an age is never too young, and under 8 ms too old, at this time on the base's clock.
spec fn Link.is_true_age(self, age: Duration, now: MonotonicTime) -> Bool {
  0 <= age.micros() - (micros(now) - @history.posted_at) < 8_000
}

// The strip's reports on the subject: the one that the base may hold part of, and the unsent one.
spec fn Link.transfer(self) -> Transfer? { outbox_of(@strip).transfer_on(@subject) }
spec fn Link.waiting(self) -> Entry? { outbox_of(@strip).waiting_on(@subject) }

spec fn Link.current_number(self) -> Int {
  if @transfer()?.is_superseded == true { @history.superseded } else { @history.posts.size - 1 }
}

// Reports are shown in order, and only a base that has restarted may show the last one again.
spec fn Link.may_show(self, number: Int) -> Bool {
  number > @history.last_shown or (number == @history.last_shown and @history.is_forgotten)
}

pub fn Link.new(id: StripId, subject: Subject) -> Link {
  Link { strip: Strip.new(id), base: Base.new(), subject, history: proof_only(History {}) }
}

pub fn Link.post(
  edit self,
  body: [u8],
  lifetime: Duration,
  now: MonotonicTime,
  subject: Subject,
  urgency: Urgency,
) {
  spec entry = Entry.new(body, subject, urgency, now, now + lifetime)

  // A report on another subject goes on, and so does a half-sent one, unless only the new one is
  // urgent. Any other gives way to the new one.
  claim every time: MonotonicTime {
    goes_on = (old self).due(time) is some((older, from))
      and from > 0
      and (older.urgency == :urgent or urgency == :routine)
    if subject != @subject or goes_on {
      @due(time) == (old self).due(time)
    } else {
      @due(time) == if time < entry.expires_at { some((entry, 0)) } else { none }
    }
  }

  if subject == @subject {
    @history = proof_only(
      History { ..@history, posts: @history.posts + [entry], superseded: @current_number() }
    )
  }

  @piece = none
  @strip.post(body, lifetime, now, subject, urgency)
}

pub fn Link.hurry(edit self, subject: Subject, now: MonotonicTime) -> Bool {
  // The newest report can be hurried for as long as it's due, and not once it has expired.
  claim if subject == @subject {
    newest = (old @history).posts.last()
    (if (old self).due(now) is not none and (old self).transfer()?.is_superseded != true { result })
      and if result { newest is some(entry) and now < entry.expires_at }
  }

  // A report on another subject goes on, and so does an older, half-sent one that's urgent. An
  // older routine one gives way. The hurried one goes on from the same byte, and expires when it
  // would have.
  claim every time: MonotonicTime {
    before = (old self).due(time)
    if result and subject == @subject and before is some((entry, from)) {
      is_older = from > 0 and (old self).transfer()?.is_superseded == true
      @history.posts.last() is some(newest)
        and newest.urgency == :urgent
        and @due(time)
          == if not is_older {
            some((newest, from))
          } else if entry.urgency == :urgent {
            before
          } else if time < newest.expires_at {
            some((newest, 0))
          } else {
            none
          }
    } else {
      @due(time) == before
    }
  }

  @piece = none
  is_hurried = @strip.hurry(subject, now)
  if is_hurried and subject == @subject {
    @history = proof_only(History { ..@history, posts: with_last_urgent(@history.posts) })
  }

  is_hurried
}

// The words, the time of posting and the expiry stay as the caller gave them.
spec fn with_last_urgent(posts: [Entry]) -> [Entry] {
  last = posts.last() else return posts
  posts[..posts.size - 1]
    + [Entry.new(last.body, last.subject, :urgent, last.posted_at, last.expires_at)]
}

pub fn Link.restart_strip(edit self) {
  @strip = Strip.new(@strip.id)
  @piece = none
}

pub fn Link.restart_base(edit self) {
  @base = Base.new()
  @receipt = none
  @piece = none
  @history = proof_only(History { ..@history, is_forgotten: true })
}

pub fn Link.probe(edit self, now: MonotonicTime) -> Transmission? { @base.probe(now) }

// How many bytes of the strip's current report the base holds, if it has heard of it.
spec fn Link.held(self) -> Int? {
  transfer = try @transfer()
  held = try held_for(@base, @strip.id, transfer.slot())
  if held.tag == transfer.tag { held.bytes.size } else { none }
}

// The report that ought to go next, of those that outlive `time`, and the byte from which it ought
// to go.
spec fn Link.due(self, time: MonotonicTime) -> (Entry, Int)? {
  if @transfer() is some(transfer) and time < transfer.entry.expires_at {
    count = @held() else 0
    is_delivered = @held() == transfer.entry.body.size
    if not is_delivered and count > 0 { return (transfer.entry, count) }
    if not is_delivered and not transfer.is_superseded { return (transfer.entry, 0) }
  }

  entry = try @waiting()
  if time < entry.expires_at { (entry, 0) } else { none }
}

// The strip hears a probe, noise, or anything else but its own receipt.
pub fn Link.strip_hears(edit self, heard: Reception) -> Transmission? {
  require frames.read_from_base(heard.bytes, @strip.id) is not some(:receipt(_, _, _))

  spec horizon = heard.ended_at + 2ms + 127ms

  // No report is given up before its time.
  claim @due(horizon) == (old self).due(horizon)

  @piece = none
  @strip.receive(heard)
}

// The base hears a hello, noise, another strip's piece, or anything else but this strip's piece.
pub fn Link.base_hears(edit self, heard: Reception) {
  require if frames.read_from_strip(heard.bytes) is some(:piece(id, _)) { id != @strip.id }

  spec is_hello =
    frames.read_from_strip(heard.bytes) is some(:hello(id, _, _)) and id == (old @strip).id

  claim every slot: Slot {
    held_for(@base, @strip.id, slot) == held_for(old @base, @strip.id, slot)
  }

  claim if is_hello and is_fresh(old @base, heard) and not is_out_of_turn(old @base, heard) {
    @receipt is not none
  }

  response = @base.receive(heard) else return
  if frames.read_from_strip(heard.bytes) is some(:hello(id, _, _)) and id == @strip.id {
    @history = proof_only(History { ..@history, base_level: heard.level })
    @receipt = response.reply
    @piece = none
  }
}

// How a frame reaches the far end.
pub data Arrival { level: Level, ended_at: MonotonicTime }

fn Arrival.of(self, sent: Transmission) -> Reception {
  Reception { bytes: sent.bytes, rate: sent.rate, level: @level, ended_at: @ended_at }
}

// The piece in this frame, if it has one on the subject.
spec fn Link.piece_in(self, sent: Transmission) -> Piece? {
  some(:piece(_, piece)) = frames.read_from_strip(sent.bytes) else return none
  if piece.subject == @subject { piece } else { none }
}

// Whether the strip's reports on the other subjects were all posted by `time`.
spec fn Link.has_others_by(self, time: MonotonicTime) -> Bool {
  outbox = outbox_of(@strip)
  every other: Subject {
    if other != @subject {
      (if outbox.waiting_on(other) is some(entry) { entry.posted_at <= time })
        and (if outbox.transfer_on(other) is some(transfer) { transfer.entry.posted_at <= time })
    }
  }
}

// The receipt reaches the strip, which may answer with a piece, or with a hello for `base_hears`. A
// frame that's lost changes nothing at either end, so it needs no function here.
pub fn Link.deliver_receipt(edit self, arrival: Arrival) -> Transmission? {
  spec starts_at = arrival.ended_at + 2ms
  spec horizon = starts_at + 127ms
  spec due = (old self).due(horizon)
  spec at_base = Reading {
    level: frames.in_receipt((old @history).base_level),
    at: last_frame_ended_at(old @strip),
  }

  // No report is lost, or given up before its time.
  claim @due(horizon) == due

  // Whatever the strip sends on the subject is a piece of the report that's due, from the first
  // byte that the base lacks.
  claim if result is some(sent) and @piece_in(sent) is some(piece) {
    due is some((entry, from))
      and piece.position.offset() == from
      and @history.posts.get(@current_number()) == entry
      and @piece == sent
  }

  // Only the newest report is ever begun, and a piece lands before its report's lifetime is up.
  claim if result is some(sent) and @piece_in(sent) is not none and due is some((entry, from)) {
    (from > 0 or @history.posts.last() == entry) and sent.ends_at() + 7ms < entry.expires_at
  }

  // While an urgent report is due, no piece on any subject is routine.
  claim if result is some(sent)
      and frames.read_from_strip(sent.bytes) is some(:piece(_, piece))
      and due is some((entry, _))
      and entry.urgency == :urgent {
    piece.urgency == :urgent
  }

  // However strongly the strip hears the trail, no piece is too fast for what the base last heard.
  claim if result is some(sent) and frames.read_from_strip(sent.bytes) is some(:piece(_, _)) {
    sent.rate.min_level <= @history.base_level
  }

  // While a report is due, a receipt is answered if it's on time and there's room for a 33-byte
  // frame. Strip.receive claims that the answer is a piece, unless the strip has to change slots.
  claim if old @receipt is some(sent)
      and is_on_time(old @strip, arrival.of(sent))
      and due is some((entry, _))
      and entry.posted_at <= starts_at
      and (old self).has_others_by(starts_at)
      and tracker_of(@strip).forecast(at_base, starts_at) is some(forecast)
      and any rate: Rate { plan.is_safe(forecast, rate, 33) } {
    result is not none
  }

  receipt = try @receipt.take()
  answer = @strip.receive(arrival.of(receipt))

  // The strip has done one of four things to the subject, and only by what the base really holds.
  spec before = outbox_of(old @strip).on(@subject)
  spec after = outbox_of(@strip).on(@subject)
  prove after == before
    or after == before.live(horizon)
    or (frames.read_from_base(receipt.bytes, @strip.id) is some(:receipt(slot, held, _))
      and confirms(held, held_for(@base, @strip.id, slot))
      and (after == before.live(horizon).settled(slot, held)
        or (after == before.live(horizon).settled(slot, held).begun(held)
          and after.transfer?.slot() == slot)))

  // So if it sent nothing, that wasn't because a report was posted too late, on any subject.
  prove if answer is none
      and is_on_time(old @strip, arrival.of(receipt))
      and due is some((entry, _))
      and frames.read_from_base(receipt.bytes, @strip.id) is some(:receipt(slot, _, _)) {
    after.first(slot) is none or after.first(slot) == entry
  }

  prove if answer is none
      and is_on_time(old @strip, arrival.of(receipt))
      and (old self).has_others_by(starts_at)
      and frames.read_from_base(receipt.bytes, @strip.id) is some(:receipt(slot, _, _)) {
    every other: Subject {
      if other != @subject and outbox_of(@strip).on(other).first(slot) is some(entry) {
        entry.posted_at <= starts_at
      }
    }
  }

  sent = try answer
  if frames.read_from_strip(sent.bytes) is some(:piece(_, _)) { @piece = sent }
  sent
}

// The piece reaches the base, which answers with a receipt, and may show a report. Nothing ties the
// base's clock to the strip's, and neither station learns `path_delay`.
pub fn Link.deliver_piece(edit self, arrival: Arrival, path_delay: Duration) -> Report? {
  require 0ms <= path_delay <= 7ms

  // The base's clock didn't begin during the piece's flight.
  require if @piece is some(sent) {
    arrival.ended_at - sent.rate.airtime(sent.bytes.size) - 7ms > MonotonicTime.distant_past()
  }

  // The base keeps every byte that arrives, and shows the report exactly when the last one does.
  claim if old @piece is some(sent)
      and is_fresh(old @base, arrival.of(sent))
      and @piece_in(sent) is some(piece) {
    @history.posts.get(@current_number()) is some(post)
      and @held() == piece.position.offset() + piece.bytes.size
      and (result is not none) == (@held() == post.body.size)
      and @receipt is not none
  }

  // A piece on another subject shows nothing on this one, and leaves it where it was.
  claim if old @piece is some(sent) {
    (if result is some(report) {
      (report.subject == @subject) == (@piece_in(sent) is not none)
    })
      and if @piece_in(sent) is none {
        every time: MonotonicTime { @due(time) == (old self).due(time) }
      }
  }

  // It's shown as this strip posted it, and is newer than the last that was shown.
  claim if result is some(report) and report.subject == @subject {
    @history.posts.get(@history.last_shown)?.body == report.body
      and @history.posts.get(@history.last_shown)?.urgency == report.urgency
      and report.strip == @strip.id
      and report.is_superseded == (@history.last_shown < @history.posts.size - 1)
      and (old self).may_show(@history.last_shown)
  }

  // Its age is true whenever it's read, for as long as a Duration can hold it.
  claim if result is some(report) and report.subject == @subject {
    every now: MonotonicTime {
      if 0 <= micros(now) - @history.posted_at < 1 << 59 { @is_true_age(report.age(now), now) }
    }
  }

  // Once it's been shown, it's no longer due.
  claim if result?.subject == @subject {
    every time: MonotonicTime { @due(time) is none or @due(time)?.0 == @waiting() }
  }

  sent = try @piece.take()
  if frames.read_from_strip(sent.bytes) is some(:piece(_, piece)) and piece.subject != @subject {
    response = try @base.receive(arrival.of(sent))
    @history = proof_only(History { ..@history, base_level: arrival.level })
    @receipt = response.reply
    return response.report
  }

  spec number = @current_number()
  spec is_first = @held() is none

  // The report was posted this long before the piece reached the base.
  spec wait = micros(sent.starts_at) - micros(@history.posts[number].posted_at)
  spec flight =
    2_000 + sent.bytes.size * 8_000_000 / sent.rate.bits_per_second + path_delay.micros()
  spec posted_at = if is_first {
    micros(arrival.ended_at) - flight - wait
  } else {
    @history.posted_at
  }

  response = try @base.receive(arrival.of(sent))
  @history = proof_only(History { ..@history, posted_at, base_level: arrival.level })
  proof {
    if @transfer() is some(transfer)
        and frames.read_from_strip(sent.bytes) is some(:piece(_, piece)) {
      next_piece_is_kept(
        transfer,
        piece,
        sent.starts_at,
        held_for(old @base, @strip.id, piece.slot()),
        held_for(@base, @strip.id, piece.slot()),
        response.report is not none,
      )
    }
  }

  @receipt = response.reply
  report = try response.report
  @history = proof_only(History { ..@history, last_shown: number, is_forgotten: false })
  report
}

// The base wants a transfer's next piece, and keeps it. So the final checksum never fails.
proof fn next_piece_is_kept(
  transfer: Transfer,
  piece: Piece,
  time: MonotonicTime,
  before: Assembly?,
  after: Assembly?,
  is_shown: Bool,
) {
  require transfer.tag != 0, transfer.is_next(piece, time)
  require if before is some(held) and held.tag == transfer.tag {
    is_start_of(held, transfer.entry)
      and transfer.confirmed == held.bytes.size
      and 0 < transfer.confirmed < held.size
  } else {
    transfer.confirmed == 0
  }

  require if is_wanted(piece, before) { is_added(piece, before, after, is_shown) }
  claim after is some(kept)
    and kept.tag == transfer.tag
    and is_start_of(kept, transfer.entry)
    and kept.bytes.size == transfer.confirmed + piece.bytes.size
    and is_shown == (kept.bytes.size == kept.size)
}
