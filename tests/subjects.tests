// Which of a strip's reports go first, and which replace others, by their subjects and urgency.

import meteor { Subject, Urgency }
import ../link/frames
import ../link/helpers { at }
import ./helpers/notes { both_half_sent, briefly_superseded, half_sent, long_note, urgent_note }
import ./helpers/pair { Pair }

fn Pair.expect_closure_then_note(self) {
  expect @pieces()[1].bytes == "CLOSED".bytes
  expect @texts() == ["CLOSED", long_note] and @carried(1) == long_note
  expect @shown[0].urgency == :urgent and @superseded() == [false, false]
  expect 0ms <= @shown[1].age(at(@time)) - @time < 8ms
}

// Reports that are waiting

test "subjects run from 0 to 7" {
  expect [-1, 0, 7, 8].map(number => Subject.of(number) is not none) == [false, true, true, false]
}

test "a newer report replaces only the one on its own subject" {
  runway = "dry ".repeat(30)
  var pair = Pair {}
  pair.post(runway, subject: 1)
  pair.post("wind 120 at 8", subject: 2)
  pair.post("wind 140 at 12", subject: 2)
  pair.trail(99)
  expect pair.texts() == [runway, "wind 140 at 12"] and pair.subjects() == [1, 2]
  expect pair.shown.all(report => not report.is_superseded)
  expect pair.pieces().map(piece => piece.bytes.utf8_lossy()) == pair.texts()
}

test "urgent reports go first, each line is in order, and a live report hands on its place" {
  (lifetime, order) = each((6h, "efcbd"), (2s + 1us, "efcbd"), (2s, "efbcd"), (1s, "efbcd"))
  var pair = Pair {}
  pair.post("a", lifetime, 5)
  pair.time += 1s
  pair.post("b", subject: 3)
  pair.time += 1s
  pair.post("c", subject: 5)
  pair.time += 1s
  pair.strip.post("d", 6h, pair.strip_clock())
  pair.time += 1s
  pair.post("e", subject: 7, urgency: :urgent)
  pair.time += 1s
  pair.post("f", subject: 2, urgency: :urgent)
  pair.trail(99)
  expect pair.texts().join("") == order and pair.shown[4].subject == 0
  expect pair.shown.map(report => report.urgency == :urgent) == [true, true, false, false, false]
}

test "each report expires by its own lifetime" {
  var pair = Pair {}
  start = pair.strip_clock()
  pair.post("dry", 1h, 1)
  pair.post("fog", 30s, 2)
  expect pair.strip.has_report(start + 1h - 1us) and not pair.strip.has_report(start + 1h)
  pair.trail(99)
  expect pair.texts() == ["dry"] and not pair.strip.has_report(pair.strip_clock())
}

test "the handshake is 11 bytes with a report on every subject" {
  var pair = Pair {}
  for subject in 0..8 {
    pair.post("ice", 6h, subject, if subject % 2 == 1 { :urgent } else { :routine })
  }

  var other = copy pair
  receipt = other.handshake()
  expect frames.probe().size + other.from_strip[0].bytes.size + receipt.bytes.size == 11

  // Besides its pieces, the strip sends just one hello for each line.
  pair.trail(99)
  expect pair.subjects() == [1, 3, 5, 7, 0, 2, 4, 6] and pair.from_strip.size == 8 + 2
}

// Interrupting a half-sent report

test "an urgent report interrupts a note, which resumes after the piece whose receipt was lost" {
  var pair = half_sent()
  pair.post("CLOSED", 6h, 2, :urgent)
  pair.trail(99)
  pair.expect_closure_then_note()
}

test "it interrupts in the middle of a trail too, between a piece and its receipt" {
  var pair = Pair {}
  pair.post(long_note, 6h, 1)
  sent = pair.to_strip(pair.handshake(), 300) else panic("no piece")
  pair.post("CLOSED", 6h, 2, :urgent)
  pair.go_on(sent)
  pair.expect_closure_then_note()
}

test "each line finishes its half-sent report first, and no byte goes twice" {
  var pair = both_half_sent()
  pair.post("x", 6h, 3, :urgent)
  pair.post("y", 6h, 2, :urgent)
  pair.post("z", 6h, 3)
  pair.trail(99)
  expect pair.texts() == [urgent_note, "y", long_note, "z"]
  expect pair.superseded() == [true, false, false, false]
  expect [1, 2, 3].map(subject => pair.carried(subject)) == [long_note, urgent_note + "y", "z"]
}

test "if the urgent note expires half sent, the routine one resumes where it stopped" {
  var pair = both_half_sent(90s)
  sent_before = pair.carried(2)
  pair.trail(99)
  expect pair.texts() == [long_note] and pair.carried(1) == long_note
  expect pair.carried(2) == sent_before
}

test "if the base restarts, both notes are sent again from the start, the urgent one first" {
  var pair = both_half_sent()
  pair.suffer(:base_restarts)
  pair.from_strip.clear()
  pair.trail(99)
  expect pair.texts() == [urgent_note, long_note]
  expect pair.carried(1) == long_note and pair.carried(2) == urgent_note
}

test "if the strip restarts, its new notes aren't mixed with the halves that the base holds" {
  var pair = both_half_sent()
  pair.suffer(:strip_restarts)
  pair.post("icy ".repeat(500), 6h, 1)
  pair.post("fog ".repeat(500), 6h, 2, :urgent)
  pair.trail(99)
  expect pair.texts() == ["fog ".repeat(500), "icy ".repeat(500)]
}

// A newer report on the subject of a half-sent one

test "an urgent report replaces a half-sent routine one on its subject" {
  var pair = half_sent()
  pair.post("CLOSED", 6h, 1, :urgent)
  pair.trail(99)
  expect pair.texts() == ["CLOSED"] and pair.pieces().size == 2
  expect not pair.strip.has_report(pair.strip_clock())
}

test "the routine one doesn't come back if the urgent one expires or is replaced" {
  var pair = half_sent()
  is_replaced = each(false, true)
  pair.post("CLOSED", if is_replaced { 6h } else { 1s }, 1, :urgent)
  if is_replaced { pair.post("open", 6h, 1) }
  pair.trail(99)
  expect pair.texts() == (if is_replaced { ["open"] } else { [] })
  expect pair.pieces().size == 1 + pair.shown.size
}

test "in every other case, a half-sent report is finished before a newer one on its subject" {
  (older, newer) = each((Urgency.routine, Urgency.routine), (:urgent, :routine), (:urgent, :urgent))
  var pair = Pair {}
  pair.post(long_note, 6h, 1, older)
  pair.trail(4)
  pair.post("CLOSED", 6h, 1, newer)
  pair.trail(99)
  expect pair.texts() == [long_note, "CLOSED"] and pair.superseded() == [true, false]
}

test "a superseded report outlasts the newer one, unless the base restarts" {
  does_restart = each(false, true)
  var pair = briefly_superseded(:urgent)
  if does_restart { pair.suffer(:base_restarts) }
  pair.trail_at(2m)
  if does_restart {
    expect pair.shown.is_empty()
  } else {
    expect pair.texts() == [long_note] and pair.urgencies() == [:urgent]
    expect pair.superseded() == [true] and pair.shown[0].age(at(pair.time)).seconds() == 120
  }

  expect not pair.strip.has_report(pair.strip_clock())
}
