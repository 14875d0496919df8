import ./frames { Heading }
import ./helpers { at }

// Adds body[from..to] as a piece of a report that's five seconds old.
fn Inbox.add_part(edit self, tag: Tag, body: [u8], from: Size, to: Size) -> Report? {
  heading = Heading { size: body.size, age_ms: 5_000, checksum: crc.crc32(0, body) }
  position: frames.Position = if from == 0 { :first(heading) } else { :later(from) }
  @add(
    7,
    Piece {
      subject: 0,
      urgency: :routine,
      tag,
      position,
      is_superseded: false,
      bytes: body[from..to],
    },
    at(1m * from),
  )
}

test "a report is shown when its last byte comes, and its age counts the wait" {
  var inbox = Inbox.new()
  expect inbox.add_part(1, "soft snow", 0, 2) is none
  expect inbox.add_part(1, "soft snow", 2, 8) is none
  expect inbox.receipt() == Receipt { tag: 1, count: 8 }
  report = inbox.add_part(1, "soft snow", 8, 9) else panic("nothing was shown")
  expect report.strip == 7 and report.body == "soft snow".bytes
  expect report.age(at(8m)) == 8m + 5s and report.age(at(1h)) == 1h + 5s
}

test "a report is shown only once, even if it's empty" {
  body = each("", "ice")
  var inbox = Inbox.new()
  expect inbox.add_part(1, body, 0, body.size) is not none
  for from in 0..=body.size { expect inbox.add_part(1, body, from, body.size) is none }
  expect inbox.receipt() == Receipt { tag: 1, count: body.size }
}

test "a gap, an overlap, an overrun or another report's middle changes nothing" {
  var inbox = Inbox.new()
  expect inbox.add_part(1, "soft snow", 4, 9) is none and inbox == Inbox.new()
  _ = inbox.add_part(1, "soft snow", 0, 4)
  before = inbox
  (tag, from, to) = each((1, 5, 9), (1, 3, 9), (1, 0, 2), (1, 4, 10), (2, 4, 9))
  expect inbox.add_part(tag, "soft snow!", from, to) is none and inbox == before
}

test "a new report pushes out an unfinished one" {
  var inbox = Inbox.new()
  _ = inbox.add_part(1, "soft snow", 0, 4)
  expect inbox.add_part(2, "ice", 0, 3)?.body == "ice".bytes
}

test "halves of two reports are never shown as one" {
  var inbox = Inbox.new()
  _ = inbox.add_part(1, "north end is bad", 0, 9)
  expect inbox.add_part(1, "south end is dry", 9, 16) is none
  expect inbox.receipt() == Receipt { tag: 0, count: 0 }
}
