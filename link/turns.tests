import ./helpers { at }

// Whether a hello is answered. If so, its strip then has the air for 150 ms.
fn Turns.answers(edit self, strip: StripId, time: Duration) -> Bool {
  if @admit(strip, at(time), quiet_until: at(time)) is none { return false }
  @grant(Turn { strip, from: at(time + 2ms), until: at(time + 150ms) })
  true
}

// Strip 2 has just been heard behind strip 1.
fn contested() -> Turns {
  var turns = Turns.new()
  expect turns.answers(1, 0s) and not turns.answers(2, 10ms)
  turns
}

// On how many of ten later trails a strip gives way, with no neighbor about.
fn Turns.trails_given(take self, strip: StripId) -> Int {
  var count = 0
  for trail in 1..=10 {
    if @answers(strip, 1h * trail) { continue }
    expect @answers(strip, 1h * trail + 300ms)
    count += 1
  }

  count
}

test "a strip that was in a neighbor's way gives way on three trails" {
  expect contested().trails_given(1) == 3 and contested().trails_given(2) == 0
}

test "it starts afresh ten minutes after its last piece, if that finished a report" {
  (ends_report, pause) = (each(false, true), each(10m - 1us, 10m))
  var turns = contested()
  turns.note_piece(1, at(100ms), ends_report)
  expect turns.answers(1, 100ms + pause) == (ends_report and pause == 10m)
}

test "if a neighbor sends a piece in the turn that it gave up, then both give way" {
  var turns = contested()
  expect not turns.answers(1, 1m) and turns.answers(2, 1m + 10ms)
  expect turns.trails_given(1) == 2 and turns.trails_given(2) == 0
  turns.note_piece(2, at(1m + 100ms), ends_report: false)
  expect turns.trails_given(1) == 3 and turns.trails_given(2) == 3
}

test "that holds however late in the turn the piece comes" {
  var turns = contested()
  expect not turns.answers(1, 1m) and turns.answers(2, 1m + 300ms)
  turns.note_piece(2, at(1m + 440ms), ends_report: false)
  expect turns.trails_given(1) == 3 and turns.trails_given(2) == 3
}

test "a strip under another sky has no part in that" {
  var turns = contested()
  expect not turns.answers(1, 1m) and turns.answers(3, 1m + 301ms)
  turns.note_piece(3, at(1m + 400ms), ends_report: false)
  expect turns.trails_given(1) == 2 and turns.trails_given(3) == 0
}

test "a busy lone strip gives way just once for a hundred pieces" {
  var turns = Turns.new()
  for count in 1..=300 {
    turns.note_piece(1, at(1m * count), ends_report: count % 7 == 0)
    expect turns.answers(1, 1m * count) == (count % 100 > 0)
  }
}

test "a busy strip that has had a neighbor gives way once for ten" {
  var turns = contested()
  for count in 1..=30 {
    turns.note_piece(1, at(1m * count), ends_report: false)
    expect turns.answers(1, 1m * count) == (count > 3 and count % 10 > 0)
  }
}
