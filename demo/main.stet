// A morning on three remote strips, as the pilot's base hears it. The first strip's frames are
// listed one by one, as a closure interrupts its long note. Give a number as the argument for
// another sky.

import meteor { Report, StripId, Subject, Urgency }
import ../simulation { Crossing, Event, Simulation }
import ../sky { Sky }

const strip_names: List<Text> = ["Ptarmigan Creek", "Wolverine Bar", "Kobuk Bend"]
const subject_names: List<Text> = ["conditions", "closures"]

data Note {
  minute: Int,
  strip: StripId,
  subject: Subject = 0,
  urgency: Urgency = :routine,
  lifetime: Duration,
  text: Text,
}

const long_note = "Rwy 09/27 gravel, 1400 ft usable. First 200 ft of 09 is soft after "
  + "the thaw, with ruts to 6 in on the north side. Land long and keep left of the orange cones. "
  + "Overflow ice on the creek, so no skis there. Wind 120 at 8, gusting 15 in the afternoon. "
  + "Two drums of 100LL at the cache. Bring a tailwheel tube if you have room."

const notes: List<Note> = [
  Note { minute: 0, strip: 0, lifetime: 6h, text: long_note },
  Note {
    minute: 6,
    strip: 0,
    subject: 1,
    urgency: :urgent,
    lifetime: 6h,
    text: "CLOSED: grader on the runway.",
  },
  Note { minute: 30, strip: 1, lifetime: 2h, text: "Bar is dry and clear." },
  Note { minute: 30, strip: 1, lifetime: 2h, text: "Correction: moose and calf at midfield." },
  Note { minute: 60, strip: 2, lifetime: 5s, text: "Fog is lifting just now." },
  Note { minute: 90, strip: 2, lifetime: 3h, text: "3 in of new snow, not packed. Skis only." },
]

fn main() -> u8 {
  seed = match Env.args() {
    [] => 3
    [word] if word.to_int() is some(number) => number
    else => {
      Log.line("usage: demo [SEED]")
      return 2
    }
  }

  var simulation = Simulation.new(seed)
  for strip in 0..strip_names.size {
    simulation.add_strip(StripId(strip), Sky.new(seed *% 3 +% strip, 2m))
  }

  start = simulation.now
  for minute in 0..180 {
    for note in notes.filter(note => note.minute == minute) {
      simulation.post(note.strip, note.text, note.lifetime, note.subject, note.urgency)
      name = strip_names[note.strip]
      topic = label(note.subject, note.urgency)
      say(
        simulation.now - start,
        "{name} posts {topic}, good for {span(note.lifetime)}: {note.text}",
      )
    }

    print_events(simulation.run(start + 1m * (minute + 1) - simulation.now), start)
  }

  0
}

fn print_events(events: [Event], start: MonotonicTime) {
  for i, event in events {
    match event {
      :report(report, time) => say(time - start, headline(report, time))
      :frame(frame) => {
        // The base probes all the time, so only a probe that's answered is worth a line.
        is_answered = events.get(i + 1) is some(:frame(next)) and next.kind() == :hello
        if frame.strip == 0 and (frame.kind() != :probe or is_answered) {
          say(frame.sent.starts_at - start, describe(frame))
        }
      }
    }
  }
}

fn describe(frame: Crossing) -> Text {
  sender = if frame.direction == :to_base { "strip" } else { "base " }
  size = "{frame.sent.bytes.size}".pad_start(3)
  rate = "{frame.sent.rate.bits_per_second / 1_000}".pad_start(2)
  strength = frame.strength.to_fixed(1).pad_start(4)
  fate = if frame.is_intact() { "" } else { ", lost" }
  "  {sender}  {frame.kind().name.pad_end(7)} {size} B at {rate} kbit/s, {strength} dB{fate}"
}

fn headline(report: Report, now: MonotonicTime) -> Text {
  warning = if report.is_superseded { ", and a newer one was written" } else { "" }
  name = strip_names[report.strip]
  topic = label(report.subject, report.urgency)
  "PILOT READS {name} {topic}, {span(report.age(now))} old{warning}: {report.body.utf8_lossy()}"
}

fn label(subject: Subject, urgency: Urgency) -> Text {
  "({subject_names[subject]}, {urgency.name})"
}

fn span(time: Duration) -> Text {
  if time < 1m { return "{time.seconds()} s" }
  if time < 1h { return "{time / 1m} min {time.seconds() % 60} s" }
  if time.seconds() % 3_600 < 60 { "{time / 1h} h" } else { "{time / 1h} h {time / 1m % 60} min" }
}

fn say(time: Duration, text: Str) {
  clock = "{time / 1h}:{(time / 1m % 60).zero_pad(2)}:{(time.seconds() % 60).zero_pad(2)}"
  Console.print("{clock}.{(time.ms() % 1_000).zero_pad(3)}  {text}")
}
