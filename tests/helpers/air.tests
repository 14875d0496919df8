// A half-duplex channel that times every frame over each strip's own path, which Simulation
// doesn't. Levels are read exactly. A frame is carried only if it's strong enough for its rate as
// the sender finishes it, and if its receiver is neither hearing another, nor sending, nor about
// to.

import meteor { Base, Level, Reception, Strip, StripId, Subject, Transmission }
import ../../link/frames
import ../../link/helpers { at }

// A strip and its path. Levels are in tenths of a decibel, as the strip hears them.
pub data Airstrip {
  strip: Strip,
  path: Duration = 5ms,

  // The level between trails.
  floor: Int = 0,

  // How many more frames it sends before it goes silent for good.
  frames_left: Int = Int.max_value(),

  // The reports that haven't been shown, in order, and how much of the first has reached the base.
  unshown: List<UnshownReport> = [],
  received: Int = 0,
  hellos: Int = 0,
}

pub data UnshownReport { body: List<u8>, posted_at: Duration }

// Any path that the link allows, in microseconds, for a test to draw.
pub type PathMicros = Int where 0 <= it <= 7_000

pub fn airstrip(id: Int, path: Duration = 5ms, floor: Int = 0) -> Airstrip {
  Airstrip { strip: Strip.new(StripId(id)), path, floor }
}

type Station = base | strip(Size)

// `fade` is in tenths of a decibel a second.
data Opening { from: Duration, until: Duration, peak: Int, fade: Int }

// A station either sends a frame, or hears it over the path of the airstrip with this index.
type Role = sends | hears(Size)

// A time for which a frame occupies a station.
data Passage {
  sent: Transmission,
  station: Station,
  role: Role,
  from: Duration,
  until: Duration,
  is_drowned: Bool = false,
}

pub type Air {
  pub readonly airstrips: List<Airstrip>,
  pub readonly probes: Int = 0,
  base: Base = Base.new(),
  base_noise: Int,
  now: Duration = 0s,
  opening: Opening? = none,
  passages: List<Passage> = [],
}

pub fn Air.new(airstrips: [Airstrip], base_noise: Int = 0) -> Air {
  Air { airstrips: copy airstrips, base_noise }
}

// Posts an urgent report at one of the airstrips.
pub fn Air.post(edit self, index: Size, body: [u8], lifetime: Duration = 6h, subject: Subject = 0) {
  @airstrips[index].strip.post(body, lifetime, at(@now), subject, :urgent)
  @airstrips[index].unshown.push(UnshownReport { body: copy body, posted_at: @now })
}

pub fn Air.has_shown_all(self) -> Bool { @airstrips.all(airstrip => airstrip.unshown.is_empty()) }

// After a minute's wait, opens a trail for a second.
pub fn Air.trail(edit self, peak: Int, fade: Int = 0) {
  @wait(1m)
  @open(1s, peak, fade)
}

pub fn Air.open(edit self, length: Duration, peak: Int, fade: Int = 0) {
  @opening = Opening { from: @now, until: @now + length, peak, fade }
  @run_until(@now + length)
}

// Jumps over the probes that nobody could hear.
pub fn Air.wait(edit self, length: Duration) {
  end = @now + length
  @run_until(
    if @airstrips.any(airstrip => airstrip.floor > 0) { end } else { min(end, @now + 200ms) }
  )
  @now = end
}

fn Air.run_until(edit self, end: Duration) {
  loop {
    probe_time = max(@now, @base.next_probe_at - at(0s))
    if @passages.find_min_by(passage => passage.until) is some(first)
        and @passages[first].until <= min(probe_time, end) {
      @land(@passages.remove(first))
    } else if probe_time < end {
      @now = probe_time
      @probes += 1
      @send(:base, @base.probe(at(@now)) else panic("no probe"))
    } else {
      break
    }
  }

  @now = end
}

fn Air.send(edit self, sender: Station, sent: Transmission) {
  (from, until) = (sent.starts_at - at(0s), sent.ends_at() - at(0s))
  @occupy(Passage { sent, station: sender, role: :sends, from: from - 2ms, until })
  for index in 0..@airstrips.size {
    if sender != :base and sender != :strip(index) { continue }
    station: Station = if sender == :base { :strip(index) } else { :base }
    path = @airstrips[index].path
    @occupy(Passage { sent, station, role: :hears(index), from: from + path, until: until + path })
  }
}

fn Air.occupy(edit self, take passage: Passage) {
  for edit other in @passages {
    if other.station == passage.station
        and other.from < passage.until
        and passage.from < other.until {
      other.is_drowned = true
      passage.is_drowned = true
    }
  }

  @passages.push(passage)
}

fn Air.strength(self, index: Size, time: Duration) -> F64 {
  floor = F64(@airstrips[index].floor)
  opening = @opening else return floor
  if time < opening.from or time > opening.until { return floor }
  max(floor, F64(opening.peak) - F64(opening.fade * (time - opening.from).micros()) / 1e6)
}

fn Air.land(edit self, passage: Passage) {
  @now = passage.until
  :hears(index) = passage.role else return
  if passage.is_drowned { return }
  sent = passage.sent
  noise = if passage.station == :base { @base_noise } else { 0 }
  strength = @strength(index, sent.ends_at() - at(0s)) - F64(noise)
  if strength < F64(sent.rate.min_level) { return }

  level = Level(strength.round().to_int() else panic("no level"))
  heard = Reception { bytes: sent.bytes, rate: sent.rate, level, ended_at: at(@now) }
  if passage.station == :base { @base_hears(index, heard) } else { @strip_hears(index, heard) }
}

// No byte that has reached the base may be sent again.
fn Air.strip_hears(edit self, index: Size, heard: Reception) {
  edit airstrip = @airstrips[index]
  if airstrip.frames_left == 0 { return }
  answer = airstrip.strip.receive(heard) else return
  airstrip.frames_left -= 1
  if frames.read_from_strip(answer.bytes) is some(:piece(_, piece)) {
    expect piece.position.offset() == airstrip.received
  } else {
    airstrip.hellos += 1
  }

  @send(:strip(index), answer)
}

// Each report must be shown once, complete and with its true age.
fn Air.base_hears(edit self, index: Size, heard: Reception) {
  response = @base.receive(heard) else return
  edit airstrip = @airstrips[index]
  if frames.read_from_strip(heard.bytes) is some(:piece(_, piece)) {
    airstrip.received += piece.bytes.size
  }

  if response.report is some(report) {
    expected = airstrip.unshown.remove(0)
    expect report.strip == airstrip.strip.id and report.body == expected.body
    expect 0ms <= report.age(at(@now)) - (@now - expected.posted_at) < 8ms
    airstrip.received = 0
  }

  @send(:base, response.reply)
}
