// A base and one strip, between which a test carries each frame by hand.

import meteor { Base, Level, Reception, Report, Strip, Subject, Transmission, Urgency }
import ../../link/frames
import ../../link/helpers { at }

pub const path_delay = 5ms

// How far the strip's clock is ahead of the base's.
pub const skew = 2_400h

// `time` is on the base's clock.
pub data Pair {
  base: Base = Base.new(),
  strip: Strip = Strip.new(7),
  time: Duration = 0s,
  from_strip: List<Transmission> = [],
  shown: List<Report> = [],
}

pub fn Pair.strip_clock(self) -> MonotonicTime { at(@time + skew) }

pub fn Pair.post(
  edit self,
  body: [u8],
  lifetime: Duration = 1h,
  subject: Subject = 0,
  urgency: Urgency = :routine,
) {
  @strip.post(body, lifetime, @strip_clock(), subject, urgency)
}

pub fn Pair.hurry(edit self, subject: Subject) -> Bool { @strip.hurry(subject, @strip_clock()) }

pub type Upset = nothing | base_restarts | strip_restarts

pub fn Pair.suffer(edit self, upset: Upset) {
  if upset == :base_restarts { @base = Base.new() }
  if upset == :strip_restarts { @strip = Strip.new(@strip.id) }
}

// One frame at a time

pub fn Pair.probe(edit self) -> Transmission { @base.probe(at(@time)) else panic("it's too early") }

pub fn Pair.to_strip(edit self, sent: Transmission, level: Level) -> Transmission? {
  @time = sent.ends_at() + path_delay - at(0s)
  heard = Reception { bytes: sent.bytes, rate: sent.rate, level, ended_at: @strip_clock() }
  reply = try @strip.receive(heard)
  @from_strip.push(reply)
  reply
}

pub fn Pair.to_base(edit self, sent: Transmission, level: Level) -> Transmission? {
  @time = sent.ends_at() + path_delay - at(skew)
  heard = Reception { bytes: sent.bytes, rate: sent.rate, level, ended_at: at(@time) }
  response = try @base.receive(heard)
  if response.report is some(report) { @shown.push(report) }
  response.reply
}

pub fn Pair.answers_probe(take self) -> Bool { @to_strip(@probe(), 300) is not none }

// After a wait, shakes hands, and returns the receipt that's on its way to the strip.
pub fn Pair.handshake(edit self, wait: Duration = 1m) -> Transmission {
  @time += wait
  hello = @to_strip(@probe(), 300) else panic("no hello")
  @to_base(hello, 300) else panic("no receipt")
}

// Whole trails

// A frame on its way. `number` counts from 0 in its exchange, which the base begins.
pub data Hop { sent: Transmission, number: Size }

pub fn Hop.is_to_strip(self) -> Bool { @number % 2 == 0 }

pub fn Pair.carry(edit self, hop: Hop, level: Level) -> Transmission? {
  if hop.is_to_strip() { @to_strip(hop.sent, level) } else { @to_base(hop.sent, level) }
}

// Gives `channel` a frame from the base, and then each answer that it returns, until there's none.
pub fn Pair.exchange(edit self, first: Transmission, channel: fn(edit Pair, Hop) -> Transmission?) {
  var hop = Hop { sent: first, number: 0 }
  while channel(edit self, hop) is some(answer) {
    hop = Hop { sent: answer, number: hop.number + 1 }
  }
}

// After a wait, opens a steady trail that carries at most `count` frames. The first three are the
// handshake.
pub fn Pair.trail(edit self, count: Int, level: Level = 300, wait: Duration = 1m) {
  @time += wait
  @exchange(@probe(), (edit pair, hop) => if hop.number < count {
    pair.carry(hop, level)
  } else {
    none
  })
}

// Opens a strong trail at `time`, which lasts as long as the strip needs.
pub fn Pair.trail_at(edit self, time: Duration) {
  @time = time
  @strong_exchange(@probe())
}

// Carries a frame from the strip, and all that follow it, on a strong trail.
pub fn Pair.go_on(edit self, sent: Transmission) {
  @strong_exchange(@to_base(sent, 300) else panic("no receipt"))
}

fn Pair.strong_exchange(edit self, from_base: Transmission) {
  @exchange(from_base, (edit pair, hop) => {
    answer = pair.carry(hop, 300)
    expect hop.is_to_strip() or answer is not none
    answer
  })
}

// What has happened so far

pub fn Pair.texts(self) -> List<Text> { @shown.map(report => report.body.utf8_lossy()) }
pub fn Pair.subjects(self) -> List<Subject> { @shown.map(report => report.subject) }
pub fn Pair.urgencies(self) -> List<Urgency> { @shown.map(report => report.urgency) }
pub fn Pair.superseded(self) -> List<Bool> { @shown.map(report => report.is_superseded) }

// The strip's pieces, whether or not they arrived.
pub fn Pair.pieces(self) -> List<frames.Piece> {
  var pieces = List<frames.Piece>()
  for sent in @from_strip {
    if frames.read_from_strip(sent.bytes) is some(:piece(_, piece)) { pieces.push(piece) }
  }

  pieces
}

// Everything that the strip has sent on a subject.
pub fn Pair.carried(self, subject: Subject) -> Text {
  @pieces()
    .filter(piece => piece.subject == subject)
    .map(piece => piece.bytes.utf8_lossy())
    .join("")
}
