// Runs a base and its strips under simulated skies, for trying the link without a radio.

pub module

import random
import ./link/frames
import ./meteor { Base, Reception, Report, Strip, StripId, Subject, Transmission, Urgency }
import ./sky { Noise, Sky, Trail }

// A report comes with the time at which the base completed it.
pub type Event = frame(Crossing) | report(Report, MonotonicTime)
pub type Direction = to_strip | to_base
pub type FrameKind = probe | hello | receipt | piece

// A frame that was sent over a strip's path while a trail was open, with its time on the base's
// clock. `strength` is the trail's as the frame began, in decibels, without any extra noise. If a
// strip hears nothing of a frame, it's listed only if it was that strip's own receipt.
pub data Crossing {
  strip: StripId,
  direction: Direction,
  sent: Transmission,
  strength: F64,
  heard: Reception?,
}

pub fn Crossing.kind(self) -> FrameKind {
  if frames.read_from_strip(@sent.bytes) is some(message) {
    return if message is :hello(_, _, _) { :hello } else { :piece }
  }

  if @sent.bytes == frames.probe() { :probe } else { :receipt }
}

pub fn Crossing.is_intact(self) -> Bool { @heard is some(heard) and heard.bytes == @sent.bytes }

// `skew` is how far the strip's clock is ahead of the base's.
type Site { strip: Strip, sky: Sky, skew: Duration, noise: Noise }

pub type Simulation {
  // The time on the base's clock.
  pub readonly now: MonotonicTime,
  started_at: MonotonicTime,
  base: Base,
  base_noise: Noise = 0.0,
  sites: Map<StripId, Site>,
  rng: random.Rng,

  // A receipt that the base is about to send.
  reply: Transmission? = none,
}

pub fn Simulation.new(seed: Int) -> Simulation {
  // Clocks start well inside their range, so that no sum or difference of times is clamped.
  now = MonotonicTime.distant_past() + 24h * 365_000
  Simulation { now, started_at: now, base: Base.new(), sites: Map(), rng: random.new(seed) }
}

// Sets up a strip, whose clock is off by as much as a year. Adding it again restarts it, which
// leaves the noise around it as it was. A new sky's trails are counted from the start of the
// simulation, and one that has been used keeps its own.
pub fn Simulation.add_strip(edit self, id: StripId, take sky: Sky) {
  sky.begin(@started_at)
  skew = 1s * @rng.between(-31_536_000, 31_536_000)
  @sites[id] = Site { strip: Strip.new(id), sky, skew, noise: @sites.get(id)?.noise else 0.0 }
}

// Sets the extra noise at the base, in decibels, from now on. There's none at first.
pub fn Simulation.set_base_noise(edit self, noise: Noise) { @base_noise = noise }

// Does the same at a strip that has been added.
pub fn Simulation.set_strip_noise(edit self, id: StripId, noise: Noise) {
  require @sites.has(id)

  @sites[id].noise = noise
}

// Posts a report at a strip that has been added.
pub fn Simulation.post(
  edit self,
  id: StripId,
  body: [u8],
  lifetime: Duration,
  subject: Subject = 0,
  urgency: Urgency = :routine,
) {
  require @sites.has(id)

  edit site = @sites[id]
  site.strip.post(body, lifetime, @now + site.skew, subject, urgency)
}

// Hurries a subject at a strip that has been added, and returns the strip's answer.
pub fn Simulation.hurry(edit self, id: StripId, subject: Subject) -> Bool {
  require @sites.has(id)

  edit site = @sites[id]
  site.strip.hurry(subject, @now + site.skew)
}

// Lets `duration` pass, or a little more if a frame is on the air, and returns what happened.
pub fn Simulation.run(edit self, duration: Duration) -> List<Event> {
  end = @now + duration
  var events = List<Event>()
  while @now < end {
    if @reply.take() is some(reply) {
      @exchange(reply, edit events)
    } else {
      @skip_silence(end)
      if @now < end and @base.probe(@now) is some(probe) { @exchange(probe, edit events) }
    }
  }

  events
}

// Jumps over the probes that nobody could hear. It stops a random way short of the next trail, so
// that the base still has to find it.
fn Simulation.skip_silence(edit self, end: MonotonicTime) {
  lead = 1us * @rng.below(100_000)
  var next = end
  for _, edit site in @sites { next = min(next, site.sky.trail_at(@now).starts_at - lead) }
  @now = max(@now, next)
}

// Sends one frame from the base, and brings back any answer.
fn Simulation.exchange(edit self, sent: Transmission, edit events: List<Event>) {
  var answers = List<Crossing>()
  for id, edit site in @sites {
    trail = site.sky.trail_at(@now)
    if trail.starts_at > @now { continue }
    outward = cross(id, :to_strip, sent, trail, site.noise, edit @rng)
    if outward.heard is not none
        or frames.read_from_base(sent.bytes, id) is some(:receipt(_, _, _)) {
      events.push(:frame(outward))
    }

    heard = outward.heard else continue
    if site.answer(heard) is some(answer) {
      answers.push(cross(id, :to_base, answer, trail, @base_noise, edit @rng))
    }
  }

  // Answers that reach the base together drown each other.
  if answers.count(answer => answer.heard is not none) > 1 {
    for edit answer in answers { answer.heard = none }
  }

  for answer in answers {
    events.push(:frame(answer))
    heard = answer.heard else continue
    response = @base.receive(heard) else continue
    @reply = response.reply
    if response.report is some(report) { events.push(:report(report, heard.ended_at)) }
  }

  @now = @reply?.starts_at else @base.next_probe_at
}

// Gives the strip a frame, converting times to its clock and back.
fn Site.answer(edit self, heard: Reception) -> Transmission? {
  answer = try @strip.receive(Reception { ..heard, ended_at: heard.ended_at + @skew })
  Transmission { ..answer, starts_at: answer.starts_at - @skew }
}

fn cross(
  strip: StripId,
  direction: Direction,
  sent: Transmission,
  trail: Trail,
  noise: Noise,
  edit rng: random.Rng,
) -> Crossing {
  Crossing {
    strip,
    direction,
    sent,
    strength: trail.strength(sent.starts_at),
    heard: trail.carry(sent, edit rng, noise),
  }
}
