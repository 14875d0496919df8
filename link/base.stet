// The station that the pilot reads. It probes for openings, and answers one strip at a time.

import ./frames { Receipt, Slot, StripId }
import ./inbox { Assembly, Inbox, Report, is_added, is_labeled, is_wanted }
import ./modem { Rate, Reception, Transmission, max_path_delay, turnaround }
import ./plan { Difference }
import ./turns { Turn, Turns, Wait, no_wait }

pub type Base {
  inboxes: Map<(StripId, Slot), Inbox> = Map(),

  // How much more strongly each strip hears than the base does, as of its last hello.
  differences: Map<StripId, Difference> = Map(),
  turns: Turns = Turns.new(),

  // When the last frame that it could read ended.
  last_heard_at: MonotonicTime? = none,

  // Until this time an answer may be on its way, and a probe would drown it.
  pub readonly next_probe_at: MonotonicTime = MonotonicTime.distant_past(),
}

// What to do about a frame: send `reply`, and show `report` if the frame completed one.
pub data Response { reply: Transmission, report: Report? }

pub fn Base.new() -> Base { Base {} }

// Returns a probe to send now, or none if it's before `next_probe_at`.
pub fn Base.probe(edit self, now: MonotonicTime) -> Transmission? {
  claim (result is none) == (now < old @next_probe_at)
  claim @last_heard_at == old @last_heard_at and identical(@turns, old @turns)

  // The air is left free for the longest hello, whose 6 bytes take 14 ms at the slowest rate.
  claim if result is some(probe) {
    probe.bytes == frames.probe()
      and probe.starts_at == now
      and probe.rate == :kbps4
      and @next_probe_at == free_at(probe, 14ms)
  } else {
    @next_probe_at == old @next_probe_at
  }

  if now < @next_probe_at { return none }
  probe = Transmission { bytes: frames.probe(), rate: :kbps4, starts_at: now }
  @next_probe_at = probe.answer_due(Rate.kbps4.airtime(frames.max_hello_size)) + turnaround
  probe
}

// Takes a frame from the modem. Returns none if it's damaged or stale, isn't from a strip, or is a
// hello that has to wait its turn.
pub fn Base.receive(edit self, heard: Reception) -> Response? {
  // A stale frame changes nothing, and nor does one that it can't read. Any other is stale from
  // then on.
  claim if frames.read_from_strip(heard.bytes) is none or heard.is_stale(old @last_heard_at) {
    result is none and identical(self, old self)
  } else {
    @last_heard_at == heard.ended_at
  }

  // A hello that's left unanswered bears only on whose turn it is.
  claim if result is none {
    identical(self, Base { ..old self, turns: @turns, last_heard_at: @last_heard_at })
  }

  // A strip's sound, fresh frame gets a receipt, unless it's a hello out of turn.
  claim (result is none)
    == (frames.read_from_strip(heard.bytes) is none
      or heard.is_stale(old @last_heard_at)
      or is_out_of_turn(old self, heard))

  // That's short, and goes at once, unless it waits for the other hellos to a probe.
  claim if result?.reply is some(reply) {
    reply.bytes.size <= 16
      and (reply.starts_at == heard.ended_at + 2ms
        or (frames.read_from_strip(heard.bytes) is some(:hello(_, _, _))
          and reply.starts_at == old @next_probe_at
          and heard.ended_at + 2ms < reply.starts_at <= heard.ended_at + 27_500us))
  }

  // It goes as fast as the trail allows at the strip. A hello says how strong it is there, and a
  // piece is judged by how its strip's last hello compared. One that waits keeps 3 dB more in hand.
  claim if result?.reply is some(reply) {
    margin = if reply.starts_at == heard.ended_at + 2ms { 0 } else { 30 }
    match frames.read_from_strip(heard.bytes) {
      some(:hello(strip, _, level)) => plan.is_handshake_rate(level - margin, reply.rate)
        and @differences.get(strip) == Int(level) - heard.level
      some(:piece(strip, _)) => identical(@differences, old @differences)
        and plan.is_handshake_rate(heard.level + (@differences.get(strip) else 0), reply.rate)
      none => false
    }
  }

  // The air is left free for the longest piece, and no frame cuts short an earlier wait.
  claim @next_probe_at
    == if result?.reply is some(reply) {
      max(old @next_probe_at, free_at(reply, 120ms))
    } else {
      old @next_probe_at
    }

  // That time is the strip's turn, which only another receipt changes.
  claim @turns.latest
    == if result?.reply is some(reply) and asked_about(heard.bytes) is some((strip, _)) {
      some(Turn { strip, from: reply.starts_at, until: free_at(reply, 120ms) })
    } else {
      (old @turns).latest
    }

  // A receipt gives the base's reading and confirms just what it holds of the slot that it was
  // asked about, and a report is shown only if that's all of it.
  claim if result is some(response) and asked_about(heard.bytes) is some((strip, slot)) {
    frames.read_from_base(response.reply.bytes, strip)
        is some(:receipt(receipt_slot, receipt, level))
      and receipt_slot == slot
      and level == frames.in_receipt(heard.level)
      and confirms(receipt, held_for(self, strip, slot))
      and if response.report is some(report) {
        held_for(self, strip, slot) is some(held)
          and report.body == held.bytes
          and held.bytes.size == held.size
      }
  }

  // A piece is added to the report in its own strip's slot, if it's the one that comes next.
  claim if result is some(response)
      and frames.read_from_strip(heard.bytes) is some(:piece(strip, piece)) {
    before = held_for(old self, strip, piece.slot())
    (if is_wanted(piece, before) {
      is_added(piece, before, held_for(self, strip, piece.slot()), response.report is not none)
    }) and if response.report is some(report) { is_labeled(report, strip, piece) }
  }

  if heard.is_stale(@last_heard_at) { return none }
  message = try frames.read_from_strip(heard.bytes)
  @last_heard_at = heard.ended_at
  match message {
    :hello(strip, slot, level) => {
      wait = try @turns.admit(strip, heard.ended_at, quiet_until: @next_probe_at)
      @differences[strip] = Int(level) - heard.level
      Response { reply: @answer(strip, slot, heard, wait), report: none }
    }
    :piece(strip, piece) => {
      // This is when the strip began to send it. The path's length is unknown, and taking the
      // longest errs toward a report that looks older.
      started_at = heard.started_at() - max_path_delay
      slot = piece.slot()
      report = @inboxes.get_or_insert((strip, slot), Inbox.new()).add(strip, piece, started_at)
      @turns.note_piece(strip, heard.ended_at, ends_report: report is not none)
      Response { reply: @answer(strip, slot, heard, no_wait), report }
    }
  }
}

// Returns a strip's receipt, and leaves the air free for the piece that may follow it.
fn Base.answer(
  edit self,
  strip: StripId,
  slot: Slot,
  heard: Reception,
  wait: Wait,
) -> Transmission {
  held = if @inboxes.get((strip, slot)) is some(inbox) {
    inbox.receipt()
  } else {
    Inbox.new().receipt()
  }

  reply = Transmission {
    bytes: frames.receipt(strip, slot, held, heard.level),
    rate: plan.handshake_rate(heard.level + (@differences.get(strip) else 0) - wait.margin),
    starts_at: heard.ended_at + turnaround + wait.delay,
  }

  until = reply.answer_due(plan.max_piece_time) + turnaround
  @turns.grant(Turn { strip, from: reply.starts_at, until })

  // If the frame sat in the host's queue, then a later probe may already be awaiting its answer.
  @next_probe_at = max(@next_probe_at, until)
  reply
}

// The strip that sent a frame, and the slot that it's about.
spec fn asked_about(frame: [u8]) -> (StripId, Slot)? {
  match try frames.read_from_strip(frame) {
    :hello(strip, slot, _) => (strip, slot)
    :piece(strip, piece) => (strip, piece.slot())
  }
}

// When the base may speak again, if the answer to `sent` can be on the air for `airtime`. A path
// takes up to 7 ms each way, and each station takes 2 ms to turn around.
spec fn free_at(sent: Transmission, airtime: Duration) -> MonotonicTime {
  sent.ends_at() + 7ms + 2ms + airtime + 7ms + 2ms
}

// What the base holds for a slot. As a method, this would be part of the package's interface.
pub spec fn held_for(base: Base, strip: StripId, slot: Slot) -> Assembly? {
  base.inboxes.get((strip, slot))?.assembly
}

pub spec fn is_fresh(base: Base, heard: Reception) -> Bool {
  not heard.is_stale(base.last_heard_at)
}

pub spec fn is_out_of_turn(base: Base, heard: Reception) -> Bool {
  frames.read_from_strip(heard.bytes) is some(:hello(strip, _, _))
    and base.turns.must_wait(strip, heard.ended_at)
}

pub spec fn confirms(receipt: Receipt, assembly: Assembly?) -> Bool {
  held = assembly else return receipt.tag == 0 and receipt.count == 0
  receipt.tag == held.tag and receipt.count == held.bytes.size
}
