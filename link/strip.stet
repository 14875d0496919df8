// The station at a remote strip. It only ever speaks in answer to the base.

import ./backoff { Backoff }
import ./caution { Caution }
import ./fade { Forecast, Reading, Tracker }
import ./frames { FromBase, Receipt, Slot, StripId, Subject, Urgency }
import ./modem { Level, Rate, Reception, Transmission, max_path_delay, turnaround }
import ./outbox { Outbox }
import ./plan { Difference }
import ./transfer { Entry }

pub type Strip {
  pub readonly id: StripId,
  outbox: Outbox = Outbox.new(),
  tracker: Tracker = Tracker.new(),
  backoff: Backoff,
  caution: Caution = Caution.new(),
  last_frame: LastFrame = LastFrame {},

  // How much more strongly the base hears than this strip does, as of its last receipt.
  difference: Difference = 0,
}

// The last hello or piece that the strip sent.
data LastFrame {
  // This is when the base took the reading that its receipt gives.
  ended_at: MonotonicTime = MonotonicTime.distant_past(),

  // While it's unanswered, the time by which its receipt has to come.
  receipt_due: MonotonicTime? = none,
}

fn LastFrame.of(sent: Transmission) -> LastFrame {
  longest_receipt = Rate.kbps4.airtime(frames.max_receipt_size)
  LastFrame { ended_at: sent.ends_at(), receipt_due: sent.answer_due(longest_receipt) }
}

// Only the very next frame from the base can be the receipt. Returns whether that came in time.
fn LastFrame.stop_waiting(edit self, heard_at: MonotonicTime) -> Bool {
  @receipt_due.take() is some(due) and heard_at <= due
}

// Each strip that a base can hear needs a number of its own. Those below 128 save a byte a frame.
pub fn Strip.new(id: StripId) -> Strip { Strip { id, backoff: Backoff.new(id) } }

// Queues a report, which is worth sending until `lifetime` has passed. It replaces an older one on
// the same subject, unless the base already holds part of that. An urgent report goes before every
// routine one, and replaces even a half-sent routine one on its subject.
pub fn Strip.post(
  edit self,
  body: [u8],
  lifetime: Duration,
  now: MonotonicTime,
  subject: Subject = 0,
  urgency: Urgency = :routine,
) {
  claim @outbox.waiting_on(subject) is some(entry)
    and entry.body == body
    and entry.urgency == urgency
    and entry.posted_at == now
    and entry.expires_at == now + lifetime
  claim @tracker == old @tracker

  @outbox.post(Entry.new(body, subject, urgency, now, now + lifetime))
}

// Makes the newest report on a subject urgent, at the back of the urgent line unless it's already
// in it. It's still the same report, and goes on from any bytes that the base holds. Returns false,
// and changes nothing, if there's no such report or it has expired, been given up or been
// confirmed.
pub fn Strip.hurry(edit self, subject: Subject, now: MonotonicTime) -> Bool {
  spec before = (old @outbox).on(subject)

  claim result == (before.newest() is some(entry) and now < entry.expires_at)
  claim if result and before.newest()?.urgency == :routine {
    @outbox.on(subject) == before.hurried()
      and identical(self, Strip { ..old self, outbox: @outbox })
  } else {
    identical(self, old self)
  }

  // No report lasts any longer than it would have.
  claim every time: MonotonicTime {
    if @outbox.outlives(time) { (old @outbox).outlives(time) }
  }

  @outbox.hurry(subject, now)
}

// Whether there's a report that hasn't expired, and that isn't known to have arrived.
pub fn Strip.has_report(self, now: MonotonicTime) -> Bool {
  claim result == @outbox.outlives(now)

  @outbox.has_live_report(now)
}

// Takes a frame from the modem, and returns the answer to send, if there is one.
pub fn Strip.receive(edit self, heard: Reception) -> Transmission? {
  // A stale frame changes nothing, and nor does one that it can't read. Any other is stale from
  // then on.
  claim if heard.is_stale((old @tracker).latest()?.at)
      or frames.read_from_base(heard.bytes, @id) is none {
    result is none and identical(self, old self)
  } else {
    @tracker.latest()?.at == heard.ended_at
  }

  // Nothing is sent unless there's a report that will outlive the frame, and every report that's
  // still held will too.
  claim if result is some(reply) {
    horizon = reply.starts_at + 120ms + 7ms
    reply.starts_at == heard.ended_at + 2ms
      and @outbox.next_slot() is not none
      and @outbox.all_outlive(horizon)
  }

  // A report that's waiting isn't given up any sooner, even behind a half-sent one.
  claim every subject: Subject {
    if (old @outbox).waiting_on(subject) is some(entry)
        and heard.ended_at + 2ms + 127ms < entry.expires_at {
      @outbox.holds(entry)
    }
  }

  // It waits for the longest receipt, which takes 34 ms at the slowest rate, over the longest path.
  claim if result is some(reply) {
    @last_frame.ended_at == reply.ends_at()
      and @last_frame.receipt_due == reply.ends_at() + 7ms + 2ms + 34ms + 7ms
  }

  // A probe gets nothing but a hello with the strip's reading. That goes as fast as the trail
  // should allow at the base, or at the slowest rate if one has been missed on this trail.
  claim if result is some(reply) and frames.read_from_base(heard.bytes, @id) is some(:probe) {
    @outbox.next_slot() is some(slot)
      and frames.read_from_strip(reply.bytes) == :hello(@id, slot, frames.in_hello(heard.level))
      and reply.bytes.size <= 6
      and if old @backoff.missed_hellos > 0 and not (old @tracker).is_new_trail(reading_of(heard)) {
        reply.rate == :kbps4
      } else {
        plan.is_handshake_rate(heard.level + old @difference, reply.rate)
      }
  }

  // A hello counts as missed at least until a receipt comes or the trail ends.
  claim if frames.read_from_base(heard.bytes, @id) is some(:probe)
      and not heard.is_stale((old @tracker).latest()?.at) {
    before = if (old @tracker).is_new_trail(reading_of(heard)) {
      0
    } else {
      old @backoff.missed_hellos
    }

    @backoff.missed_hellos == before + if result is none { 0 } else { 1 }
  }

  // A strip that has a report never holds back on a fresh opening, whatever happened on the last.
  // That's one that follows a silence, or that's 3 dB stronger than what it last heard.
  claim if frames.read_from_base(heard.bytes, @id) is some(:probe)
      and (old @outbox).outlives(heard.ended_at + 2ms + 127ms)
      and (if (old @tracker).latest() is some(reading) {
        heard.ended_at - reading.at > 300ms
          or (heard.level >= reading.level + 30 and not heard.is_stale(reading.at))
      }) {
    result is not none
  }

  // A receipt for the next slot gets a piece of it. Its whole frame fits the forecast at the base
  // for the moment that it starts, and that forecast takes in both ends' readings from the receipt.
  // A receipt for the other slot gets a hello, as fast as the base's reading allows.
  claim if result is some(reply)
      and frames.read_from_base(heard.bytes, @id) is some(:receipt(slot, _, level)) {
    own = Reading { level: heard.level, at: heard.ended_at }
    @tracker.latest() == own
      and @difference == Int(level) - (old @tracker).level_at(old @last_frame.ended_at, own)
      and @outbox.next_slot() is some(next)
      and if next == slot {
        frames.read_from_strip(reply.bytes) is some(:piece(id, piece))
          and id == @id
          and @outbox.current(slot) is some(transfer)
          and transfer.is_next(piece, reply.starts_at)
          and @tracker.forecast(Reading { level, at: old @last_frame.ended_at }, reply.starts_at)
            is some(forecast)
          and plan.is_safe(forecast, reply.rate, reply.bytes.size)
      } else {
        frames.read_from_strip(reply.bytes) == :hello(@id, next, frames.in_hello(heard.level))
          and plan.is_handshake_rate(level, reply.rate)
      }
  }

  // A receipt that's on time settles its slot, and no report is begun but the one that's sent.
  claim if frames.read_from_base(heard.bytes, @id) is some(:receipt(slot, receipt, _))
      and is_on_time(old self, heard) {
    every subject: Subject {
      settled = (old @outbox).on(subject).live(heard.ended_at + 2ms + 127ms).settled(slot, receipt)
      is_sent = result is not none
        and @outbox.next_slot() == slot
        and @outbox.current(slot)?.entry.subject == subject
      @outbox.on(subject) == if is_sent { settled.begun(receipt) } else { settled }
    }
  } else {
    every subject: Subject {
      before = (old @outbox).on(subject)
      @outbox.on(subject) == before
        or @outbox.on(subject) == before.live(heard.ended_at + 2ms + 127ms)
    }
  }

  // A late receipt gets no answer. Any other does if there's a report and room for a 33-byte frame,
  // unless a report was posted after the answer should have started.
  claim if frames.read_from_base(heard.bytes, @id) is some(:receipt(slot, _, level)) {
    starts_at = heard.ended_at + 2ms
    if not is_on_time(old self, heard) {
      result is none
    } else if @outbox.next_slot() is not none
        and (every subject: Subject {
          if @outbox.on(subject).first(slot) is some(entry) { entry.posted_at <= starts_at }
        })
        and @tracker.forecast(Reading { level, at: old @last_frame.ended_at }, starts_at)
          is some(forecast)
        and any rate: Rate { plan.is_safe(forecast, rate, 33) } {
      result is not none
    }
  }

  // No routine piece goes while the strip holds an urgent report, begun or not.
  claim if result is some(reply)
      and frames.read_from_strip(reply.bytes) is some(:piece(_, piece))
      and piece.urgency == :routine {
    every subject: Subject {
      @outbox.waiting_on(subject)?.urgency != :urgent
        and @outbox.transfer_on(subject)?.entry.urgency != :urgent
    }
  }

  if heard.is_stale(@tracker.latest()?.at) { return none }
  message = try frames.read_from_base(heard.bytes, @id)
  @track(message, reading_of(heard))

  // A report that might expire on its way isn't worth the opening either.
  starts_at = heard.ended_at + turnaround
  @outbox.drop_expired(starts_at + plan.max_piece_time + max_path_delay)

  is_awaited = @last_frame.stop_waiting(heard.ended_at)
  reply = try match message {
    :probe => @hello(heard.level, heard.level + @difference, starts_at)
    :receipt(slot, receipt, at_base) if is_awaited =>
      @answer_receipt(slot, receipt, heard.level, at_base, starts_at)
    :receipt(_, _, _) => none
  }

  @last_frame = LastFrame.of(reply)
  reply
}

fn reading_of(heard: Reception) -> Reading { Reading { level: heard.level, at: heard.ended_at } }

// Takes in what a frame shows of the trail, and of the noise at each end.
fn Strip.track(edit self, message: FromBase, own: Reading) {
  match message {
    :probe => if @tracker.is_new_trail(own) {
      @tracker.begin_trail(own)
      @backoff.start_afresh()
    }

    // The trail has faded since the base took its reading, and that's no difference between them.
    :receipt(_, _, at_base) =>
      @difference = Int(at_base) - @tracker.level_at(@last_frame.ended_at, own)
  }

  @tracker.add(own)
}

// `level` is how strongly this strip hears, and `at_base` how strongly the base should.
fn Strip.hello(edit self, level: Level, at_base: Int, starts_at: MonotonicTime) -> Transmission? {
  slot = try @outbox.next_slot()
  rate = try @backoff.try_hello(at_base)
  Transmission { bytes: frames.hello(@id, slot, level), rate, starts_at }
}

fn Strip.answer_receipt(
  edit self,
  slot: Slot,
  receipt: Receipt,
  level: Level,
  at_base: Level,
  starts_at: MonotonicTime,
) -> Transmission? {
  @outbox.acknowledge(slot, receipt)
  var piece: Transmission? = none
  if @outbox.next_slot() == slot {
    piece =
      @next_piece(slot, receipt, Reading { level: at_base, at: @last_frame.ended_at }, starts_at)

    // A handshake that leaves no room for a piece has got the strip nowhere, so it still holds
    // back.
    if piece is none {
      spec unsent = @outbox.current(slot)?.entry
      @outbox.postpone(slot)

      // The report is still held, so `receive` can tell whether it was posted too late.
      prove unsent is some(entry) and @outbox.on(entry.subject).first(slot) == entry
      return none
    }
  }

  @backoff.start_afresh()

  // Every piece answers a receipt for its own slot, so changing slots takes a hello.
  piece else @hello(level, at_base, starts_at)
}

fn Strip.next_piece(
  edit self,
  slot: Slot,
  receipt: Receipt,
  at_base: Reading,
  starts_at: MonotonicTime,
) -> Transmission? {
  forecast = try @tracker.forecast(at_base, starts_at)
  @caution.note_receipt(slot, receipt, forecast)
  piece = try @fit_piece(slot, forecast, at_base, starts_at)
  @caution.note_answered(slot, receipt)
  piece
}

fn Strip.fit_piece(
  self,
  slot: Slot,
  forecast: Forecast,
  at_base: Reading,
  starts_at: MonotonicTime,
) -> Transmission? {
  // No piece's smallest frame is over 33 bytes.
  claim if @outbox.current(slot) is some(transfer)
      and transfer.entry.posted_at <= starts_at
      and any rate: Rate { plan.is_safe(forecast, rate, 33) } {
    result is not none
  }

  claim if result is some(sent) {
    @outbox.current(slot) is some(transfer)
      and frames.read_from_strip(sent.bytes) is some(:piece(id, piece))
      and id == @id
      and transfer.is_next(piece, starts_at)
      and plan.is_safe(forecast, sent.rate, sent.bytes.size)
      and sent.starts_at == starts_at
  }

  transfer = @outbox.current(slot) else return none

  // If a report was posted while this receipt sat in the host's queue, the moment has passed.
  if starts_at < transfer.entry.posted_at { return none }

  overhead = frames.piece_overhead(@id, transfer.position(starts_at))
  chosen = try @caution.best_piece(forecast, at_base, starts_at, overhead, transfer.bytes_left())
  bytes = frames.piece(@id, transfer.piece(starts_at, chosen.size))
  Transmission { bytes, rate: chosen.rate, starts_at }
}

// These show a strip's state to proved.stet. As methods, they'd be part of the package's interface.
pub spec fn outbox_of(strip: Strip) -> Outbox { strip.outbox }
pub spec fn tracker_of(strip: Strip) -> Tracker { strip.tracker }
pub spec fn last_frame_ended_at(strip: Strip) -> MonotonicTime { strip.last_frame.ended_at }

pub spec fn is_on_time(strip: Strip, receipt: Reception) -> Bool {
  strip.last_frame.receipt_due is some(due)
    and receipt.ended_at <= due
    and not receipt.is_stale(strip.tracker.latest()?.at)
}
