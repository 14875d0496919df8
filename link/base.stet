// The station that the pilot reads. It probes for openings, and answers one strip at a time.

import ./frames { Receipt, StripId, Urgency }
import ./inbox { Assembly, Inbox, Report, is_added, is_labeled, is_wanted }
import ./modem { Rate, Reception, Transmission, max_path_delay, turnaround }
import ./plan { Difference }
import ./turns { Turn, Turns }

pub type Base {
  // Each line has its own, so an urgent report doesn't push out a half-sent routine one.
  inboxes: Map<(StripId, Urgency), Inbox> = Map(),

  // How much more strongly each strip hears than the base does, as of its last hello.
  differences: Map<StripId, Difference> = Map(),
  turns: Turns = Turns.new(),

  // When the last frame that it answered ended.
  last_heard_at: MonotonicTime? = none,

  // Until this time an answer may be on its way, and a probe would drown it.
  pub readonly next_probe_at: MonotonicTime = MonotonicTime.distant_past(),
}

// What to do about a frame: send `reply`, and show `report` if the frame completed one.
pub data Response { reply: Transmission, report: Report? }

pub fn Base.new() -> Base { Base {} }

// Returns a probe to send now, or none if it's before `next_probe_at`.
pub fn Base.probe(edit self, now: MonotonicTime) -> Transmission? {
  claim (result is none) == (now < old @next_probe_at)
  claim @last_heard_at == old @last_heard_at and identical(@turns, old @turns)

  // The air is left free for the longest hello, whose 6 bytes take 14 ms at the slowest rate.
  claim if result is some(probe) {
    probe.bytes == frames.probe()
      and probe.starts_at == now
      and probe.rate == :kbps4
      and @next_probe_at == free_at(probe, 14ms)
  } else {
    @next_probe_at == old @next_probe_at
  }

  if now < @next_probe_at { return none }
  probe = Transmission { bytes: frames.probe(), rate: :kbps4, starts_at: now }
  @next_probe_at = probe.answer_due(Rate.kbps4.airtime(frames.max_hello_size)) + turnaround
  probe
}

// Takes a frame from the modem. Returns none if it's damaged or stale, isn't from a strip, or is a
// hello that has to wait its turn.
pub fn Base.receive(edit self, heard: Reception) -> Response? {
  // A frame that gets no answer changes nothing, and one that does is stale from then on.
  claim if result is none { identical(self, old self) } else { @last_heard_at == heard.ended_at }

  // A strip's sound, fresh frame gets a short receipt at once, unless it's a hello out of turn.
  claim (result is none)
    == (frames.read_from_strip(heard.bytes) is none
      or heard.is_stale(old @last_heard_at)
      or is_out_of_turn(old self, heard))
  claim if result?.reply is some(reply) {
    reply.starts_at == heard.ended_at + 2ms and reply.bytes.size <= 16
  }

  // It goes as fast as the trail allows at the strip. A hello says how strong it is there, and a
  // piece is judged by how its strip's last hello compared.
  claim if result?.reply is some(reply) {
    match frames.read_from_strip(heard.bytes) {
      some(:hello(strip, _, level)) => plan.is_handshake_rate(level, reply.rate)
        and @differences.get(strip) == Int(level) - heard.level
      some(:piece(strip, _)) => identical(@differences, old @differences)
        and plan.is_handshake_rate(heard.level + (@differences.get(strip) else 0), reply.rate)
      none => false
    }
  }

  // The air is left free for the longest piece, and no frame cuts short an earlier wait.
  claim @next_probe_at
    == if result?.reply is some(reply) {
      max(old @next_probe_at, free_at(reply, 120ms))
    } else {
      old @next_probe_at
    }

  // That time is the strip's turn, which only another receipt changes.
  claim @turns.latest
    == if result?.reply is some(reply) and asked_about(heard.bytes) is some((strip, _)) {
      some(Turn { strip, until: free_at(reply, 120ms) })
    } else {
      (old @turns).latest
    }

  // A receipt gives the base's reading and confirms just what it holds of the line that it was
  // asked about, and a report is shown only if that's all of it.
  claim if result is some(response) and asked_about(heard.bytes) is some((strip, line)) {
    frames.read_from_base(response.reply.bytes, strip)
        is some(:receipt(receipt_line, receipt, level))
      and receipt_line == line
      and level == frames.in_receipt(heard.level)
      and confirms(receipt, held_for(self, strip, line))
      and if response.report is some(report) {
        held_for(self, strip, line) is some(held)
          and report.body == held.bytes
          and held.bytes.size == held.size
      }
  }

  // A piece is added to the report in its own strip's line, if it's the one that comes next.
  claim if result is some(response)
      and frames.read_from_strip(heard.bytes) is some(:piece(strip, piece)) {
    before = held_for(old self, strip, piece.line())
    (if is_wanted(piece, before) {
      is_added(piece, before, held_for(self, strip, piece.line()), response.report is not none)
    }) and if response.report is some(report) { is_labeled(report, strip, piece) }
  }

  if heard.is_stale(@last_heard_at) { return none }
  message = try frames.read_from_strip(heard.bytes)
  if message is :hello(strip, _, _) and not @turns.admits(strip, heard.ended_at) { return none }
  @last_heard_at = heard.ended_at
  match message {
    :hello(strip, line, level) => {
      @differences[strip] = Int(level) - heard.level
      Response { reply: @answer(strip, line, heard), report: none }
    }
    :piece(strip, piece) => {
      // The path's length is unknown. Taking the longest errs toward a report that looks older.
      sent_at = heard.started_at() - max_path_delay
      line = piece.line()
      report = @inboxes.get_or_insert((strip, line), Inbox.new()).add(strip, piece, sent_at)
      Response { reply: @answer(strip, line, heard), report }
    }
  }
}

// Returns a strip's receipt, and leaves the air free for the piece that may follow it.
fn Base.answer(edit self, strip: StripId, line: Urgency, heard: Reception) -> Transmission {
  held = if @inboxes.get((strip, line)) is some(inbox) {
    inbox.receipt()
  } else {
    Inbox.new().receipt()
  }

  reply = Transmission {
    bytes: frames.receipt(strip, line, held, heard.level),
    rate: plan.handshake_rate(heard.level + (@differences.get(strip) else 0)),
    starts_at: heard.ended_at + turnaround,
  }

  until = reply.answer_due(plan.max_piece_time) + turnaround
  @turns.grant(Turn { strip, until })

  // If the frame sat in the host's queue, then a later probe may already be awaiting its answer.
  @next_probe_at = max(@next_probe_at, until)
  reply
}

// The strip that sent a frame, and the line that it's about.
spec fn asked_about(frame: [u8]) -> (StripId, Urgency)? {
  match try frames.read_from_strip(frame) {
    :hello(strip, line, _) => (strip, line)
    :piece(strip, piece) => (strip, piece.line())
  }
}

// When the base may speak again, if the answer to `sent` can be on the air for `airtime`. A path
// takes up to 7 ms each way, and each station takes 2 ms to turn around.
spec fn free_at(sent: Transmission, airtime: Duration) -> MonotonicTime {
  sent.ends_at() + 7ms + 2ms + airtime + 7ms + 2ms
}

// What the base holds for a line. As a method, this would be part of the package's interface.
pub spec fn held_for(base: Base, strip: StripId, line: Urgency) -> Assembly? {
  base.inboxes.get((strip, line))?.assembly
}

pub spec fn is_fresh(base: Base, heard: Reception) -> Bool {
  not heard.is_stale(base.last_heard_at)
}

// Whether the frame is a hello that came while another strip's piece might be on its way.
pub spec fn is_out_of_turn(base: Base, heard: Reception) -> Bool {
  frames.read_from_strip(heard.bytes) is some(:hello(strip, _, _))
    and base.turns.latest is some(turn)
    and turn.strip != strip
    and heard.ended_at < turn.until
}

pub spec fn confirms(receipt: Receipt, assembly: Assembly?) -> Bool {
  held = assembly else return receipt.tag == 0 and receipt.count == 0
  receipt.tag == held.tag and receipt.count == held.bytes.size
}
