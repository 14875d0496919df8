// The station at a remote strip. It only ever speaks in answer to the base.

import random
import ./fade { Reading, Tracker }
import ./frames { Receipt, Slot, StripId, Subject, Urgency }
import ./modem { Level, Rate, Reception, Transmission, max_path_delay, turnaround }
import ./outbox { Outbox }
import ./plan { Difference }
import ./transfer { Entry }

pub type Strip {
  pub readonly id: StripId,
  outbox: Outbox,
  tracker: Tracker,

  // How much more strongly the base hears than this strip does, as of its last receipt.
  difference: Difference = 0,

  // While the last frame is unanswered, the time by which its receipt has to come.
  receipt_due: MonotonicTime? = none,

  // When the last frame that it sent ended, which is when the base took the reading in its receipt.
  last_sent_at: MonotonicTime = MonotonicTime.distant_past(),

  // The receipt that its last piece answered. If the next says the same, then that piece was lost.
  last_answered: (Slot, Receipt)? = none,

  // Whether a piece was lost, and the fade has looked fast for every one since.
  is_wary: Bool = false,

  // How many hellos in a row the base has missed on this trail, or heard too faintly for a piece.
  missed_hellos: Size = 0,
  rng: random.Rng,
}

// Each strip that a base can hear needs a number of its own. Those below 128 save a byte a frame.
pub fn Strip.new(id: StripId) -> Strip {
  Strip { id, outbox: Outbox.new(), tracker: Tracker.new(), rng: random.new(id) }
}

// Queues a report, which is worth sending until `lifetime` has passed. It replaces an older one on
// the same subject, unless the base already holds part of that. An urgent report goes before every
// routine one, and replaces even a half-sent routine one on its subject.
pub fn Strip.post(
  edit self,
  body: [u8],
  lifetime: Duration,
  now: MonotonicTime,
  subject: Subject = 0,
  urgency: Urgency = :routine,
) {
  claim @outbox.waiting_on(subject) is some(entry)
    and entry.body == body
    and entry.urgency == urgency
    and entry.posted_at == now
    and entry.expires_at == now + lifetime
  claim @tracker == old @tracker

  @outbox.post(Entry.new(body, subject, urgency, now, now + lifetime))
}

// Makes the newest report on a subject urgent, at the back of the urgent line unless it's already
// in it. It's still the same report, and goes on from any bytes that the base holds. Returns false,
// and changes nothing, if there's no such report or it has expired, been given up or been
// confirmed.
pub fn Strip.hurry(edit self, subject: Subject, now: MonotonicTime) -> Bool {
  spec before = (old @outbox).on(subject)

  claim result == (before.newest() is some(entry) and now < entry.expires_at)
  claim if result and before.newest()?.urgency == :routine {
    @outbox.on(subject) == before.hurried()
      and identical(self, Strip { ..old self, outbox: @outbox })
  } else {
    identical(self, old self)
  }

  // No report lasts any longer than it would have.
  claim every time: MonotonicTime {
    if @outbox.outlives(time) { (old @outbox).outlives(time) }
  }

  @outbox.hurry(subject, now)
}

// Whether there's a report that hasn't expired, and that isn't known to have arrived.
pub fn Strip.has_report(self, now: MonotonicTime) -> Bool {
  claim result == @outbox.outlives(now)

  @outbox.has_live_report(now)
}

// Takes a frame from the modem, and returns the answer to send, if there is one.
pub fn Strip.receive(edit self, heard: Reception) -> Transmission? {
  // A stale frame changes nothing, and nor does one that it can't read. Any other is stale from
  // then on.
  claim if heard.is_stale((old @tracker).latest()?.at)
      or frames.read_from_base(heard.bytes, @id) is none {
    result is none and identical(self, old self)
  } else {
    @tracker.latest()?.at == heard.ended_at
  }

  // Nothing is sent unless there's a report that will outlive the frame, and every report that's
  // still held will too.
  claim if result is some(reply) {
    horizon = reply.starts_at + 120ms + 7ms
    reply.starts_at == heard.ended_at + 2ms
      and @outbox.next_slot() is not none
      and @outbox.all_outlive(horizon)
  }

  // A report that's waiting isn't given up any sooner, even behind a half-sent one.
  claim every subject: Subject {
    if (old @outbox).waiting_on(subject) is some(entry)
        and heard.ended_at + 2ms + 127ms < entry.expires_at {
      @outbox.holds(entry)
    }
  }

  // It waits for the longest receipt, which takes 34 ms at the slowest rate, over the longest path.
  claim if result is some(reply) {
    @last_sent_at == reply.ends_at() and @receipt_due == reply.ends_at() + 7ms + 2ms + 34ms + 7ms
  }

  // A probe gets nothing but a hello with the strip's reading. That goes as fast as the trail
  // should allow at the base, or at the slowest rate if one has been missed on this trail.
  claim if result is some(reply) and frames.read_from_base(heard.bytes, @id) is some(:probe) {
    @outbox.next_slot() is some(slot)
      and frames.read_from_strip(reply.bytes) == :hello(@id, slot, frames.in_hello(heard.level))
      and reply.bytes.size <= 6
      and if old @missed_hellos > 0 and not (old @tracker).is_new_trail(reading_of(heard)) {
        reply.rate == :kbps4
      } else {
        plan.is_handshake_rate(heard.level + old @difference, reply.rate)
      }
  }

  // A hello counts as missed at least until a receipt comes or the trail ends.
  claim if frames.read_from_base(heard.bytes, @id) is some(:probe)
      and not heard.is_stale((old @tracker).latest()?.at) {
    before = if (old @tracker).is_new_trail(reading_of(heard)) { 0 } else { old @missed_hellos }
    @missed_hellos == before + if result is none { 0 } else { 1 }
  }

  // A strip that has a report never holds back on a fresh opening, whatever happened on the last.
  // That's one that follows a silence, or that's 3 dB stronger than what it last heard.
  claim if frames.read_from_base(heard.bytes, @id) is some(:probe)
      and (old @outbox).outlives(heard.ended_at + 2ms + 127ms)
      and (if (old @tracker).latest() is some(reading) {
        heard.ended_at - reading.at > 300ms
          or (heard.level >= reading.level + 30 and not heard.is_stale(reading.at))
      }) {
    result is not none
  }

  // A receipt for the next slot gets a piece of it. Its whole frame fits the forecast at the base
  // for the moment that it starts, and that forecast takes in both ends' readings from the receipt.
  // A receipt for the other slot gets a hello, as fast as the base's reading allows.
  claim if result is some(reply)
      and frames.read_from_base(heard.bytes, @id) is some(:receipt(slot, _, level)) {
    own = Reading { level: heard.level, at: heard.ended_at }
    @tracker.latest() == own
      and @difference == Int(level) - (old @tracker).level_at(old @last_sent_at, own)
      and @outbox.next_slot() is some(next)
      and if next == slot {
        frames.read_from_strip(reply.bytes) is some(:piece(id, piece))
          and id == @id
          and @outbox.current(slot) is some(transfer)
          and transfer.is_next(piece, reply.starts_at)
          and @tracker.forecast(Reading { level, at: old @last_sent_at }, reply.starts_at)
            is some(forecast)
          and plan.is_safe(forecast, reply.rate, reply.bytes.size)
      } else {
        frames.read_from_strip(reply.bytes) == :hello(@id, next, frames.in_hello(heard.level))
          and plan.is_handshake_rate(level, reply.rate)
      }
  }

  // A receipt that's on time settles its slot, and no report is begun but the one that's sent.
  claim if frames.read_from_base(heard.bytes, @id) is some(:receipt(slot, receipt, _))
      and is_on_time(old self, heard) {
    every subject: Subject {
      settled = (old @outbox).on(subject).live(heard.ended_at + 2ms + 127ms).settled(slot, receipt)
      is_sent = result is not none
        and @outbox.next_slot() == slot
        and @outbox.current(slot)?.entry.subject == subject
      @outbox.on(subject) == if is_sent { settled.begun(receipt) } else { settled }
    }
  } else {
    every subject: Subject {
      before = (old @outbox).on(subject)
      @outbox.on(subject) == before
        or @outbox.on(subject) == before.live(heard.ended_at + 2ms + 127ms)
    }
  }

  // A late receipt gets no answer. Any other does if there's a report and room for a 33-byte frame,
  // unless a report was posted after the answer should have started.
  claim if frames.read_from_base(heard.bytes, @id) is some(:receipt(slot, _, level)) {
    starts_at = heard.ended_at + 2ms
    if not is_on_time(old self, heard) {
      result is none
    } else if @outbox.next_slot() is not none
        and (every subject: Subject {
          if @outbox.on(subject).first(slot) is some(entry) { entry.posted_at <= starts_at }
        })
        and @tracker.forecast(Reading { level, at: old @last_sent_at }, starts_at) is some(forecast)
        and any rate: Rate { plan.is_safe(forecast, rate, 33) } {
      result is not none
    }
  }

  // No routine piece goes while the strip holds an urgent report, begun or not.
  claim if result is some(reply)
      and frames.read_from_strip(reply.bytes) is some(:piece(_, piece))
      and piece.urgency == :routine {
    every subject: Subject {
      @outbox.waiting_on(subject)?.urgency != :urgent
        and @outbox.transfer_on(subject)?.entry.urgency != :urgent
    }
  }

  if heard.is_stale(@tracker.latest()?.at) { return none }
  message = try frames.read_from_base(heard.bytes, @id)
  own = reading_of(heard)
  if message is :receipt(_, _, level) {
    // The trail has faded since the base took its reading, and that's no difference between them.
    @difference = Int(level) - @tracker.level_at(@last_sent_at, own)
  } else if @tracker.is_new_trail(own) {
    @tracker.begin_trail(own)
    @missed_hellos = 0
  }

  @tracker.add(own)

  // A report that might expire on its way isn't worth the opening either.
  starts_at = heard.ended_at + turnaround
  @outbox.drop_expired(starts_at + plan.max_piece_time + max_path_delay)

  is_answer = @receipt_due.take() is some(due) and heard.ended_at <= due
  reply = try match message {
    :probe => @hello(heard.level, heard.level + @difference, starts_at)
    :receipt(slot, receipt, level) => {
      if not is_answer { return none }
      @outbox.acknowledge(slot, receipt)

      // Every piece answers a receipt for its own slot, so changing slots takes a hello.
      if @outbox.next_slot() == slot {
        @next_piece(slot, receipt, Reading { level, at: @last_sent_at }, starts_at)
      } else {
        @missed_hellos = 0
        @hello(heard.level, level, starts_at)
      }
    }
  }

  @last_sent_at = reply.ends_at()
  @receipt_due = reply.answer_due(Rate.kbps4.airtime(frames.max_receipt_size))
  reply
}

fn reading_of(heard: Reception) -> Reading { Reading { level: heard.level, at: heard.ended_at } }

// `level` is how strongly this strip hears, and `at_base` how strongly the base should.
fn Strip.hello(edit self, level: Level, at_base: Int, starts_at: MonotonicTime) -> Transmission? {
  slot = try @outbox.next_slot()

  // A neighbor may be answering the same probes, so each miss makes this strip likelier to hold
  // back.
  if @rng.below(@missed_hellos + 1) > 0 { return none }

  // A miss may also mean that the base is noisier than this strip thinks. The slowest rate reaches
  // it if any does, and its receipt will say how it hears.
  rate = if @missed_hellos > 0 { Rate.kbps4 } else { plan.handshake_rate(at_base) }
  @missed_hellos += 1
  Transmission { bytes: frames.hello(@id, slot, level), rate, starts_at }
}

fn Strip.next_piece(
  edit self,
  slot: Slot,
  receipt: Receipt,
  at_base: Reading,
  starts_at: MonotonicTime,
) -> Transmission? {
  @is_wary = (@is_wary or @last_answered == (slot, receipt))
    and @tracker.forecast(at_base, starts_at)?.is_fast() == true
  piece = @fit_piece(slot, at_base, starts_at)
  if piece is none {
    @outbox.postpone(slot)
  } else {
    @last_answered = (slot, receipt)
    @missed_hellos = 0
  }

  piece
}

fn Strip.fit_piece(self, slot: Slot, at_base: Reading, starts_at: MonotonicTime) -> Transmission? {
  // No piece's smallest frame is over 33 bytes.
  claim if @outbox.current(slot) is some(transfer)
      and transfer.entry.posted_at <= starts_at
      and @tracker.forecast(at_base, starts_at) is some(forecast)
      and any rate: Rate { plan.is_safe(forecast, rate, 33) } {
    result is not none
  }

  claim if result is some(sent) {
    @outbox.current(slot) is some(transfer)
      and frames.read_from_strip(sent.bytes) is some(:piece(id, piece))
      and id == @id
      and transfer.is_next(piece, starts_at)
      and @tracker.forecast(at_base, starts_at) is some(forecast)
      and plan.is_safe(forecast, sent.rate, sent.bytes.size)
      and sent.starts_at == starts_at
  }

  transfer = @outbox.current(slot) else return none

  // If a report was posted while this receipt sat in the host's queue, the moment has passed.
  if starts_at < transfer.entry.posted_at { return none }

  overhead = frames.piece_overhead(@id, transfer.position(starts_at))
  forecast = try @tracker.forecast(at_base, starts_at)
  var chosen = try plan.best_piece(forecast, overhead, transfer.bytes_left())

  // The forecast that lost a piece would lose it again on a trail like the last. But if the worst
  // fade leaves no room for one, then the forecast is the only hope.
  if @is_wary {
    worst = forecast.at_worst(at_base, starts_at)
    chosen = plan.best_piece(worst, overhead, transfer.bytes_left()) else chosen
    proof plan.safe_if_milder(worst, forecast, chosen.rate, overhead + chosen.size)
  }

  bytes = frames.piece(@id, transfer.piece(starts_at, chosen.size))
  Transmission { bytes, rate: chosen.rate, starts_at }
}

// These show a strip's state to proved.stet. As methods, they'd be part of the package's interface.
pub spec fn outbox_of(strip: Strip) -> Outbox { strip.outbox }
pub spec fn tracker_of(strip: Strip) -> Tracker { strip.tracker }
pub spec fn last_sent_at(strip: Strip) -> MonotonicTime { strip.last_sent_at }

pub spec fn is_on_time(strip: Strip, receipt: Reception) -> Bool {
  strip.receipt_due is some(due)
    and receipt.ended_at <= due
    and not receipt.is_stale(strip.tracker.latest()?.at)
}
