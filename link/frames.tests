import ./helpers { flipped, with_wrong_bits }

const heading = Heading { size: 300, age_ms: 5, checksum: 0x0102_0304 }

fn first_piece() -> List<u8> {
  piece(7, Piece {
    subject: 5,
    urgency: :urgent,
    tag: 3,
    position: :first(heading),
    is_superseded: true,
    bytes: "ice",
  })
}

test "the format, with checks worked out by another program" {
  expect probe() == [0x2d]
  expect hello(7, :main, 199) == [0x13, 7, 0x3b, 0xc8]
  expect hello(7, :express, 199) == [0x53, 7, 0x36, 0x04]
  held = Receipt { tag: 3, count: 300 }
  expect receipt(7, :main, held, 199) == [0x83, 7, 0xac, 2, 39, 0x76, 0x39]
  expect receipt(7, :express, held, 199) == [0xa3, 7, 0xac, 2, 39, 0x7e, 0x8d]
  expect first_piece()
    == [0xe3, 0x0d, 7, 0, 0xac, 2, 5, 1, 2, 3, 4, 'i', 'c', 'e', 0x40, 0x2d, 0x14, 0x12]
}

test "a hurried piece spends a spare bit, with a check worked out by another program" {
  part = Piece {
    subject: 5,
    urgency: :urgent,
    tag: 3,
    position: :later(40),
    is_superseded: false,
    bytes: "ice",
    is_hurried: true,
  }

  expect piece(7, part) == [0xc3, 0x1d, 7, 40, 'i', 'c', 'e', 0xa3, 0x47, 0xc6, 0x4a]
}

test "a whole handshake takes 11 bytes, or 17 for the last strip and a long report" {
  slot = each(Slot.all)
  expect probe().size
      + hello(127, slot, 300).size
      + receipt(127, slot, Receipt { tag: 31, count: 127 }, 300).size
    == 11
  long = Receipt { tag: 31, count: 2_000_000 }
  expect probe().size + hello(65_535, slot, 300).size + receipt(65_535, slot, long, 300).size == 17
}

test "the stations wait long enough for the longest hello and receipt" {
  slot = each(Slot.all)
  expect hello(65_535, slot, 300).size == max_hello_size
  expect receipt(65_535, slot, Receipt { tag: 31, count: 1 << 56 }, 300).size == max_receipt_size
}

test "handshake frames read back" (strip: StripId, slot: Slot, held: Receipt, decibels: u8) {
  level = Level(decibels % 64) * 10
  expect read_from_base(probe(), strip) == :probe
  expect read_from_strip(hello(strip, slot, level)) == :hello(strip, slot, level)
  expect read_from_base(receipt(strip, slot, held, level), strip) == :receipt(slot, held, level)
}

test "a level is rounded down to what a frame can say" {
  slot = each(Slot.all)
  (level, in_hello, in_receipt) =
    each((-32_768, 0, 0), (4, 0, 0), (199, 190, 195), (640, 630, 640), (32_767, 630, 1_275))
  held = Receipt { tag: 3, count: 40 }
  expect read_from_strip(hello(7, slot, Level(level))) == :hello(7, slot, Level(in_hello))
  expect read_from_base(receipt(7, slot, held, Level(level)), 7)
    == :receipt(slot, held, Level(in_receipt))
}

test "a piece reads back, and has the size that was planned for" (
  strip: StripId,
  subject: Subject,
  urgency: Urgency,
  tag: Tag,
  position: Position,
  is_superseded: Bool,
  bytes: List<u8>,
  is_hurried: Bool,
) {
  part = Piece { subject, urgency, tag, position, is_superseded, bytes, is_hurried }
  frame = piece(strip, part)
  expect read_from_strip(frame) == :piece(strip, part)
  expect frame.size == piece_overhead(strip, position) + bytes.size
}

test "no other strip accepts a receipt" {
  slot = each(Slot.all)
  frame = receipt(7, slot, Receipt { tag: 3, count: 40 }, 300)
  expect every strip in 0..65_536 { (read_from_base(frame, u16(strip)) is none) == (strip != 7) }
}

test "a station ignores the frames of its own side" {
  slot = each(Slot.all)
  expect read_from_base(hello(7, slot, 300), 7) is none and read_from_base(first_piece(), 7) is none
  expect read_from_strip(probe()) is none
  expect read_from_strip(receipt(7, slot, Receipt { tag: 0, count: 7 }, 300)) is none
}

test "a frame with one or two wrong bits, or the wrong length, is refused" {
  slot = each(Slot.all)
  held = Receipt { tag: 3, count: 300 }
  frame = each(
    hello(7, slot, 300),
    receipt(7, slot, held, 300),
    receipt(6, slot, held, 300),
    first_piece(),
  )
  var damaged: List<List<u8>> = [frame + [0]]
  for size in 0..frame.size { damaged.push(copy frame[..size]) }
  for a in 0..frame.size * 8 {
    damaged.push(flipped(frame, [a]))
    for b in 0..a { damaged.push(flipped(frame, [a, b])) }
  }

  for bytes in damaged {
    expect read_from_strip(bytes) is none and read_from_base(bytes, 7) is none
  }
}

fn expect_damage_refused(strip: StripId, other: StripId, slot: Slot, held: Receipt) {
  with_wrong_bits(receipt(strip, slot, held, 300), bytes => {
    expect read_from_base(bytes, strip) is none and read_from_base(bytes, other) is none
    expect read_from_strip(bytes) is none
  })
}

test "a receipt with up to three wrong bits is refused, whatever the strips' numbers" (
  strip: StripId,
  other: StripId,
  slot: Slot,
  tag: Tag,
  count: u8,
) {
  expect_damage_refused(strip, other, slot, Receipt { tag, count })
}

// Which wrong bits a CRC catches depends on a frame's length, and not on what it says.
test "a receipt of any length is refused with up to three wrong bits" {
  slot = each(Slot.all)
  strip = each(u16(7), 300, 65_535)
  count = 1 << (7 * each(0..=8))
  expect_damage_refused(strip, strip ^ 17, slot, Receipt { tag: 3, count })
}
