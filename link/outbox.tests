import ./helpers { at }

const nothing = Receipt { tag: 0, count: 0 }

fn Outbox.write(edit self, text: Str, lifetime: Duration = 1h, subject: Subject = 0) {
  @post(Entry.new(text, subject, :routine, at(0s), at(lifetime)))
}

// Returns what's left to send after a receipt.
fn Outbox.answer(edit self, receipt: Receipt) -> Text? {
  @acknowledge(:main, receipt)
  transfer = try @current(:main)
  transfer.piece(at(1s), transfer.bytes_left()).bytes.utf8_lossy()
}

test "a report goes on from the byte that the base confirms" {
  var outbox = Outbox.new()
  outbox.write("soft snow")
  expect outbox.answer(nothing) == "soft snow"
  expect outbox.answer(Receipt { tag: 1, count: 2 }) == "ft snow"
  expect outbox.answer(Receipt { tag: 1, count: 2 }) == "ft snow"
  expect outbox.answer(Receipt { tag: 1, count: 8 }) == "w"
  expect outbox.answer(Receipt { tag: 1, count: 9 }) is none and outbox.next_slot() is none
}

test "a newer report replaces one that was never sent, or that never arrived" {
  var outbox = Outbox.new()
  outbox.write("dry")
  if each(false, true) { expect outbox.answer(nothing) == "dry" }
  outbox.write("wet")
  expect outbox.answer(nothing) == "wet"
  expect outbox.answer(Receipt { tag: 1, count: 3 }) is none
}

test "a replaced report doesn't come back when the newer one expires" {
  var outbox = Outbox.new()
  outbox.write("dry")
  _ = outbox.answer(nothing)
  outbox.write("wet", 1m)
  outbox.drop_expired(at(2m))
  expect outbox.answer(nothing) is none
}

test "a half-sent report is finished as superseded, and then the newest follows" {
  var outbox = Outbox.new()
  outbox.write("dry")
  _ = outbox.answer(nothing)
  outbox.write("wet")
  outbox.write("ice")
  expect outbox.answer(Receipt { tag: 1, count: 1 }) == "ry"
  expect outbox.current(:main)?.is_superseded == true
  expect outbox.answer(Receipt { tag: 1, count: 3 }) == "ice"
  expect outbox.current(:main)?.is_superseded == false and outbox.current(:main)?.tag == 2
}

test "a report is dropped at the moment that it expires, even if it's half sent" {
  var outbox = Outbox.new()
  outbox.write("dry", 1m)
  if each(false, true) {
    _ = outbox.answer(nothing)
    _ = outbox.answer(Receipt { tag: 1, count: 1 })
  }

  outbox.drop_expired(at(1m - 1us))
  expect outbox.next_slot() is not none
  outbox.drop_expired(at(1m))
  expect outbox.next_slot() is none
}

test "a strip that has restarted doesn't take an old receipt for its new report's" {
  tag = each(0..=31)
  var outbox = Outbox.new()
  outbox.write("wet")
  expect outbox.answer(Receipt { tag, count: each(1, 3) }) == "wet"
  expect outbox.current(:main)?.tag != tag and outbox.current(:main)?.tag != 0
}

test "a report starts again if the base has lost it" {
  var outbox = Outbox.new()
  outbox.write("soft snow")
  _ = outbox.answer(nothing)
  _ = outbox.answer(Receipt { tag: 1, count: 5 })
  expect outbox.answer(each(nothing, Receipt { tag: 1, count: 10 })) == "soft snow"
}

// "dry" has had its first piece aired, with no receipt yet, and "fuel" waits behind it.
fn in_doubt(lifetime: Duration = 1h) -> Outbox {
  var outbox = Outbox.new()
  outbox.write("dry", lifetime)
  outbox.write("fuel", subject: 1)
  expect outbox.answer(nothing) == "dry"
  outbox
}

test "a report takes the place of one whose first piece was lost, even if that then expires" {
  var outbox = in_doubt(1m)
  if each(false, true) { outbox.write("wet") }
  outbox.write("ice")
  if each(false, true) { outbox.drop_expired(at(2m)) }
  expect outbox.answer(nothing) == "ice"
  expect outbox.answer(Receipt { tag: 1, count: 3 }) == "fuel"
}

test "it joins the back if that piece arrived" {
  var outbox = in_doubt(1m)
  outbox.write("ice")
  if each(false, true) {
    outbox.drop_expired(at(2m))
  } else {
    expect outbox.answer(Receipt { tag: 1, count: 1 }) == "ry"
  }

  expect outbox.answer(Receipt { tag: 1, count: 3 }) == "fuel"
  expect outbox.answer(Receipt { tag: 2, count: 4 }) == "ice"
}

test "a place isn't handed on by a report that has expired" {
  has_another = each(false, true)
  var outbox = in_doubt(if has_another { 1h } else { 0s })
  if has_another { outbox.write("wet", 0s) }
  outbox.write("ice")
  expect outbox.answer(nothing) == "fuel"
}

test "a report that joined behind a half-sent one stays there if the base restarts" {
  var outbox = in_doubt()
  _ = outbox.answer(Receipt { tag: 1, count: 1 })
  outbox.write("ice")
  expect outbox.answer(nothing) == "fuel"
}
