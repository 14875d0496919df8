// Making a report urgent after it's posted.

import meteor { Subject, Urgency }
import ../link/helpers { at }
import ./helpers/notes { both_half_sent, briefly_superseded, half_sent, long_note, urgent_note }
import ./helpers/pair { Pair }

// Expects the answer to be no, and the strip to go on just as if it hadn't been asked.
fn Pair.expect_refusal(take self, subject: Subject) {
  var unasked = copy self
  expect not @hurry(subject)
  @trail(99)
  unasked.trail(99)
  expect @from_strip == unasked.from_strip
}

// The long note's first piece has been aired, with no receipt yet, and it's hurried between two
// urgent reports. Then an urgent one is posted on its subject.
fn hurried_in_doubt(is_lost: Bool, lifetime: Duration) -> Pair {
  var pair = Pair {}
  pair.post(long_note, lifetime, 1)
  pair.trail(if is_lost { 3 } else { 4 })
  pair.post("before", 6h, 2, :urgent)
  expect pair.hurry(1)
  pair.post("after", 6h, 3, :urgent)
  pair.post("ice", 6h, 1, :urgent)
  pair
}

// What can be hurried

test "there's nothing to hurry before a report is posted, or once it's confirmed" {
  var pair = Pair {}
  pair.expect_refusal(5)
  pair.post("ice", 6h, 5)
  pair.expect_refusal(4)
  pair.trail(5)
  expect pair.texts() == ["ice"]
  expect not pair.hurry(5)
  pair.time += 1m
  expect not pair.answers_probe()
}

test "a report can be hurried until it expires, unless it has been given up" {
  var pair = Pair {}
  pair.post("ice", 10m, urgency: each(Urgency.all))
  pair.time = 10m - 100ms
  if each(false, true) {
    expect pair.to_strip(pair.probe(), 300) is none
    pair.expect_refusal(0)
  } else {
    pair.time = 10m - 1us
    expect pair.hurry(0)
    pair.time = 10m
    pair.expect_refusal(0)
  }
}

test "if the newest report has expired, neither it nor an older one is hurried" {
  var pair = half_sent()
  pair.post("ice", 1m, 1)
  pair.time += 1m

  // A probe makes the strip forget the expired report.
  if each(false, true) { pair.trail(1) }
  pair.expect_refusal(1)
  expect not pair.hurry(1)
  pair.trail(99)
  expect pair.texts() == [long_note] and pair.urgencies() == [:routine]
  expect pair.superseded() == [true]
}

test "hurrying doesn't make a report last longer, even if it's half sent" {
  is_half_sent = each(false, true)
  var pair = Pair {}
  pair.post(if is_half_sent { long_note } else { "ice" }, 10m)
  if is_half_sent { pair.trail(4) }
  pair.time = 9m
  expect pair.hurry(0)
  pair.time = 10m
  expect pair.strip.has_report(pair.strip_clock() - 1us)
  expect not pair.strip.has_report(pair.strip_clock()) and not pair.answers_probe()
}

// A report that's waiting

test "a hurried report goes first, as urgent, and is as old as it really is" {
  var pair = Pair {}
  pair.post(long_note, 6h, 1)
  pair.post("ice", 6h, 2)
  pair.time += 1h
  expect pair.hurry(2)
  pair.trail_at(1h)
  expect pair.texts() == ["ice", long_note] and pair.urgencies() == [:urgent, :routine]
  expect pair.superseded() == [false, false]
  expect 0ms <= pair.shown[0].age(at(1h)) - 1h < 8ms
}

test "hurried reports join the back of the urgent line, and an urgent one keeps its place" {
  var pair = Pair {}
  for i, text in ["a", "b", "c", "d"] {
    pair.post(text, 6h, i + 1, if text == "d" { :urgent } else { :routine })
    pair.time += 1s
  }

  for subject in [3, 1, 4] { expect pair.hurry(subject) }
  pair.trail(99)
  expect pair.texts() == ["d", "c", "a", "b"]
  expect pair.urgencies() == [:urgent, :urgent, :urgent, :routine]
}

test "a report that's posted after a hurried one has its own urgency" {
  var pair = Pair {}
  pair.post("a", 6h, 1)
  pair.post("b", 6h, 2)
  expect pair.hurry(1)
  pair.post("c", 6h, 1)
  pair.trail(99)
  expect pair.texts() == ["b", "c"] and pair.urgencies() == [:routine, :routine]
  expect pair.carried(1) == "c"
}

test "an urgent one takes the hurried one's place" {
  var pair = Pair {}
  pair.post("a", 6h, 1)
  expect pair.hurry(1)
  pair.post("b", 6h, 2, :urgent)
  pair.post("c", 6h, 1, :urgent)
  pair.trail(99)
  expect pair.texts() == ["c", "b"]
}

test "a hurried report interrupts a half-sent routine one on another subject" {
  var pair = half_sent()
  pair.post("ice", 6h, 2)
  expect pair.hurry(2)
  pair.trail(99)
  expect pair.texts() == ["ice", long_note] and pair.carried(1) == long_note
}

test "it replaces a half-sent routine one on its own subject" {
  var pair = half_sent()
  pair.post("ice", 6h, 1)
  expect pair.hurry(1)
  pair.trail(99)
  expect pair.texts() == ["ice"] and pair.pieces().size == 2
  expect not pair.strip.has_report(pair.strip_clock())
}

test "it follows a half-sent urgent one on its own subject, even if that was hurried" {
  var pair = Pair {}
  pair.post(long_note, 6h, 1, each(Urgency.all))
  pair.trail(4)
  expect pair.hurry(1)
  pair.post("ice", 6h, 1)
  expect pair.hurry(1)
  pair.trail(99)
  expect pair.texts() == [long_note, "ice"] and pair.urgencies() == [:urgent, :urgent]
  expect pair.superseded() == [true, false]
}

test "a hurry drops an older routine report, even if it's too late for the hurried one to be sent" {
  time = each(60s, 60.9s)
  var pair = briefly_superseded(:routine)
  pair.time = time
  expect pair.hurry(1)
  pair.trail_at(time)
  if time == 60s {
    expect pair.texts() == ["ice"] and pair.urgencies() == [:urgent]
    expect pair.shown[0].age(at(pair.time)).seconds() == 59
  } else {
    expect pair.shown.is_empty()
  }

  shown_before = pair.shown
  pair.trail_at(2m)
  expect pair.shown == shown_before
}

// A report that's under way

test "a half-sent report that's hurried waits its turn, and no byte of it goes twice" {
  var pair = both_half_sent()
  pair.post("before", 6h, 3, :urgent)
  pair.post("routine", 6h, 4)
  expect pair.hurry(1)
  pair.post("after", 6h, 5, :urgent)
  expect pair.hurry(1)
  pair.trail(99)
  expect pair.texts() == [urgent_note, "before", long_note, "after", "routine"]
  expect pair.carried(1) == long_note and pair.carried(2) == urgent_note
  note = pair.shown[2]
  expect note.urgency == :urgent and not note.is_superseded
  expect 0ms <= note.age(at(pair.time)) - pair.time < 8ms
}

test "a report that's hurried between a piece and its receipt goes straight on" {
  var pair = Pair {}
  pair.post(long_note, 6h, 1)
  sent = pair.to_strip(pair.handshake(), 300) else panic("no piece")
  expect pair.hurry(1)
  pair.go_on(sent)
  expect pair.texts() == [long_note] and pair.urgencies() == [:urgent]
  expect pair.carried(1) == long_note and pair.from_strip.size == 1 + pair.pieces().size
}

test "a hurried report whose last receipt was lost is neither sent nor shown again" {
  var pair = Pair {}
  pair.post("ice")
  pair.trail(4)
  expect pair.hurry(0)
  pair.trail(99)
  expect pair.texts() == ["ice"] and pair.urgencies() == [:routine] and pair.pieces().size == 1
  pair.expect_refusal(0)
}

test "a hurried report starts again in its place if its piece was lost or the base restarts" {
  var pair = Pair {}
  pair.post(long_note, 6h, 1)
  is_lost = each(false, true)
  pair.trail(if is_lost { 3 } else { 5 })
  pair.post("before", 6h, 2, :urgent)
  expect pair.hurry(1)
  pair.post("after", 6h, 3, :urgent)
  if not is_lost { pair.suffer(:base_restarts) }
  pair.trail(99)
  expect pair.texts() == ["before", long_note, "after"] and pair.shown[1].urgency == :urgent
}

test "a half-sent report that was hurried keeps its place when a newer one is posted" {
  newer = each(Urgency.all)
  var pair = half_sent()
  expect pair.hurry(1)
  pair.post("fog", 6h, 2, :urgent)
  pair.post("ice", 6h, 1, newer)
  pair.trail(99)
  expect pair.texts() == [long_note, "fog", "ice"] and pair.carried(1) == long_note + "ice"
  expect pair.urgencies() == [:urgent, :urgent, newer] and pair.superseded() == [true, false, false]
}

test "a report takes the place of a hurried one whose piece was lost, even if that then expires" {
  var pair = hurried_in_doubt(true, each(6h, 90s))
  pair.trail(99)
  expect pair.texts() == ["before", "ice", "after"]
}

test "it joins the back of the urgent line if that piece arrived" {
  is_expired = each(false, true)
  var pair = hurried_in_doubt(false, if is_expired { 90s } else { 6h })
  pair.trail(99)
  expect pair.texts()
    == if is_expired { ["before", "after", "ice"] } else { ["before", long_note, "after", "ice"] }
}

test "a hurried report doesn't pass one that's heir to an earlier place" {
  is_lost = each(false, true)
  var pair = half_sent()
  pair.post("fog", 90s, 2, :urgent)
  pair.trail(if is_lost { 3 } else { 4 })
  expect pair.hurry(1)
  pair.post("ice", 6h, 2, :urgent)
  pair.trail(99)
  expect pair.texts() == if is_lost { ["ice", long_note] } else { ["fog", long_note, "ice"] }
}
