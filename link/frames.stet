// The four frames, as bytes. A frame's first byte has its kind in the top bits, and only a probe is
// one byte long. Numbers are LEB128, so one below 128 takes a byte, and checks are big-endian.
//
//   probe    00 101101                                 base:  "Can anyone hear me?"
//   hello    0e llllll  strip  CRC-16                  strip: "I have a report."
//   receipt  10 ettttt  strip  count  level  CRC-16    base:  "I hold this much of it."
//   piece    11 sttttt  000hubbb  strip  offset        strip: "Here's some more."
//              [heading]  bytes  CRC-32C
//
// t is the report's tag, b is its subject, and s says that it's superseded. Only the piece at
// offset 0 has a heading, which is the report's size, its age in milliseconds and the CRC-32 of its
// whole body.
//
// The base has two slots for each strip, and each holds the bytes of one report. e says that a
// hello or a receipt is about the express slot, and not the main one. A receipt is for the slot of
// the frame that it answers.
//
// u says that a piece's report is urgent, and h that it was hurried after it had begun. Together
// they give its slot.
//
// Each end has its own noise, so a hello and a receipt say how strongly the frame that they answer
// was heard. l is in decibels, and a receipt's level is a byte of half decibels. Both round down.
//
// A CRC-16 covers all of its frame and nothing else, so every station finds the same damage. At
// these lengths it catches any one, two or three wrong bits.

import crc
import cursor
import leb128
import ./modem { Level }

pub type StripId = u16

// What a report is about, such as the runway or the wind. It only replaces one on the same subject.
pub type Subject = Int where 0 <= it < subject_count
pub const subject_count = 8

// At a strip, reports wait in a line for each urgency.
pub type Urgency = routine | urgent

// Where the base holds a report's bytes. One that's urgent when it begins goes in the express slot,
// so that it doesn't push out a half-sent routine one. A report stays in the slot where it began,
// even if it's hurried.
pub type Slot = main | express

// Tells a report from the one that the base held before it in its slot. No report has the tag 0.
pub type Tag = Int where 0 <= it <= 31

// What the base holds for one of a strip's slots: the first `count` bytes of the report with this
// tag.
pub data Receipt { tag: Tag, count: Size }

// `age_ms` is the report's age as this frame begins to be sent.
pub data Heading { size: Size, age_ms: Size, checksum: u32 }

pub type Position = first(Heading) | later(Offset)
pub type Offset = Size where it > 0

pub data Piece {
  subject: Subject,
  urgency: Urgency,
  tag: Tag,
  position: Position,
  is_superseded: Bool,
  bytes: [u8],
  is_hurried: Bool = false,
}

pub type FromStrip = hello(StripId, Slot, Level) | piece(StripId, Piece)
pub type FromBase = probe | receipt(Slot, Receipt, Level)

const probe_byte: u8 = 0b00_101101
const receipt_kind: u8 = 0b10_000000
const piece_kind: u8 = 0b11_000000
const superseded_bit: u8 = 0b00_100000
const tag_bits: u8 = 0b00_011111
const level_bits: u8 = 0b00_111111
const subject_bits: u8 = 0b0000_0111
const hurried_bit: u8 = 0b0001_0000
const urgent_bit: u8 = 0b0000_1000

// Where a hello and a receipt have their e.
const express_hello: u8 = 0b01_000000
const express_receipt: u8 = 0b00_100000

// In tenths of a decibel.
const hello_level_step = 10
const receipt_level_step = 5

const ccitt = crc.HighCrc.of(0x1021, 16)

pub const max_hello_size = 6
pub const max_receipt_size = 16

pub fn Position.offset(self) -> Size {
  match self {
    :first(_) => 0
    :later(offset) => offset
  }
}

// The slot for a report that has this urgency when it begins.
pub fn Slot.for_new(urgency: Urgency) -> Slot {
  if urgency == :urgent { :express } else { :main }
}

pub fn Piece.slot(self) -> Slot {
  if @is_hurried { :main } else { Slot.for_new(@urgency) }
}

// A probe has no check, since mistaking noise for one only costs a hello.
pub fn probe() -> List<u8> {
  claim result.size == 1
  claim every strip: StripId { read_from_base(result, strip) == :probe }

  [probe_byte]
}

pub fn hello(strip: StripId, slot: Slot, level: Level) -> List<u8> {
  claim result.size == if strip < 128 { 4 } else if strip < 16_384 { 5 } else { 6 }
  claim read_from_strip(result) == :hello(strip, slot, in_hello(level))

  var frame: List<u8> = [
    bit_if(slot == :express, express_hello) | u8((level / hello_level_step).clamp(0, level_bits)),
  ]
  leb128.put(edit frame, strip)
  frame.put_be16(crc16(frame))
  frame
}

pub fn receipt(strip: StripId, slot: Slot, held: Receipt, level: Level) -> List<u8> {
  claim result.size
    <= hello(strip, slot, level).size
      + if held.count < 128 { 2 } else if held.count < 1 << 21 { 4 } else { 10 }
  claim read_from_base(result, strip) == :receipt(slot, held, in_receipt(level))
  claim every other: StripId {
    if other != strip { read_from_base(result, other) is none }
  }

  var frame: List<u8> = [receipt_kind | bit_if(slot == :express, express_receipt) | u8(held.tag)]
  leb128.put(edit frame, strip)
  leb128.put(edit frame, u64(held.count))
  frame.push(u8((level / receipt_level_step).clamp(0, 255)))
  frame.put_be16(crc16(frame))
  frame
}

pub fn piece(strip: StripId, part: Piece) -> List<u8> {
  claim result.size == piece_overhead(strip, part.position) + part.bytes.size
  claim read_from_strip(result) == :piece(strip, part)

  var frame = List<u8>()
  frame.reserve(piece_overhead(strip, part.position) + part.bytes.size)
  frame.push(piece_kind | u8(part.tag) | if part.is_superseded { superseded_bit } else { 0 })
  hurried = if part.is_hurried { hurried_bit } else { 0 }
  frame.push(hurried | bit_if(part.urgency == :urgent, urgent_bit) | u8(part.subject))
  leb128.put(edit frame, strip)
  put_position(edit frame, part.position)
  frame.extend(part.bytes)
  prove frame == unchecked_piece(strip, part)
  frame.put_be32(crc.crc32c(0, frame))
  frame
}

fn put_position(edit frame: List<u8>, position: Position) {
  claim frame == old frame + position_bytes(position)

  leb128.put(edit frame, u64(position.offset()))
  if position is :first(heading) {
    leb128.put(edit frame, u64(heading.size))
    leb128.put(edit frame, u64(heading.age_ms))
    frame.put_be32(heading.checksum)
  }
}

// How many bytes a piece's frame has besides the report's own.
pub fn piece_overhead(strip: StripId, position: Position) -> Size {
  claim result <= 32

  heading_size = match position {
    :first(heading) => number_size(heading.size) + number_size(heading.age_ms) + 4
    :later(_) => 0
  }

  2 + number_size(strip) + number_size(position.offset()) + heading_size + 4
}

// Returns none if the frame is damaged, or isn't a base's, or is a receipt for another strip.
pub fn read_from_base(frame: [u8], strip: StripId) -> FromBase? {
  // A frame that fails its check is no strip's receipt, whatever its number.
  claim if result is some(:receipt(_, _, _)) {
    frame.size >= 2 and frame.be16(frame.size - 2) == crc16(frame[..frame.size - 2])
  }

  if frame == [probe_byte] { return :probe }

  var input = cursor.new(frame)
  {
    first = input.u8()
    if input.varint() != strip { return none }
    count = input.varint_size()
    level = Level(input.u8()) * receipt_level_step
    is_intact = input.be16() == crc16(try frame.slice(0, frame.size - 2))
    is_receipt = first & ~(express_receipt | tag_bits) == receipt_kind
    if not is_receipt or not is_intact or not input.is_at_end() { return none }
    FromBase.receipt(
      slot_in(first, express_receipt),
      Receipt { tag: first & tag_bits, count },
      level,
    )
  } catch _ {
    none
  }
}

// Returns none if the frame is damaged, or isn't a strip's.
pub fn read_from_strip(frame: [u8]) -> FromStrip? {
  first = try frame.first()
  {
    if first & ~(express_hello | level_bits) == 0 { return read_hello(frame) }
    if first & piece_kind == piece_kind { read_piece(frame) } else { none }
  } catch _ {
    none
  }
}

fn read_hello(frame: [u8]) -> FromStrip? {
  var input = cursor.new(frame)
  first = input.u8()
  slot = slot_in(first, express_hello)
  level = Level(first & level_bits) * hello_level_step
  strip = try StripId.of(input.varint())
  is_intact = input.be16() == crc16(try frame.slice(0, frame.size - 2))
  if is_intact and input.is_at_end() { :hello(strip, slot, level) } else { none }
}

fn read_piece(frame: [u8]) -> FromStrip? {
  claim every strip: StripId {
    every part: Piece {
      if is_piece_frame(frame, strip, part) { succeeds and result == :piece(strip, part) }
    }
  }

  checked = try frame.slice(0, frame.size - 4)
  if frame.be32(checked.size) != crc.crc32c(0, checked) { return none }

  var input = cursor.new(checked)
  first = input.u8()
  second = input.u8()
  if second & ~(hurried_bit | urgent_bit | subject_bits) != 0 { return none }
  strip = try StripId.of(input.varint())
  position = read_position(edit input)
  is_superseded = first & superseded_bit != 0
  :piece(strip, Piece {
    subject: second & subject_bits,
    urgency: if second & urgent_bit != 0 { :urgent } else { :routine },
    tag: first & tag_bits,
    position,
    is_superseded,
    bytes: input.rest,
    is_hurried: second & hurried_bit != 0,
  })
}

fn read_position(edit input: cursor.Cursor) -> Position {
  claim every position: Position {
    if (old input.rest).starts_with(position_bytes(position)) {
      succeeds and result == position and old input.rest == position_bytes(position) + input.rest
    }
  }

  offset = input.varint_size()
  if offset > 0 { return :later(offset) }
  :first(Heading { size: input.varint_size(), age_ms: input.varint_size(), checksum: input.be32() })
}

fn bit_if(is_set: Bool, bit: u8) -> u8 {
  if is_set { bit } else { 0 }
}

fn slot_in(byte: u8, bit: u8) -> Slot {
  if byte & bit != 0 { :express } else { :main }
}

fn crc16(bytes: [u8]) -> u16 { u16.wrap(ccitt.update_raw(0xffff, bytes)) }

fn number_size(number: Size) -> Int {
  claim 1 <= result <= 10
  claim result == leb128.encoding(number).size

  max(u64(number).bit_width(), 1).ceil_div(7)
}

// A level as each frame carries it. No modem hears a frame below 0 dB, and the most that either can
// say is far more than the fastest rate needs.
pub spec fn in_hello(level: Level) -> Level { level.clamp(0, 630) / 10 * 10 }
pub spec fn in_receipt(level: Level) -> Level { level.clamp(0, 1_275) / 5 * 5 }

// What the writer and the reader of a piece agree on, for the proof that it reads back.
spec fn is_piece_frame(frame: [u8], strip: StripId, part: Piece) -> Bool {
  frame.size >= 4
    and frame[..frame.size - 4] == unchecked_piece(strip, part)
    and frame.be32(frame.size - 4) == crc.crc32c_of(0, frame[..frame.size - 4])
}

spec fn unchecked_piece(strip: StripId, part: Piece) -> List<u8> {
  first = piece_kind | u8(part.tag) | if part.is_superseded { superseded_bit } else { 0 }
  hurried = if part.is_hurried { hurried_bit } else { 0 }
  [first, hurried | bit_if(part.urgency == :urgent, urgent_bit) | u8(part.subject)]
    + leb128.encoding(strip)
    + position_bytes(part.position)
    + part.bytes
}

spec fn position_bytes(position: Position) -> List<u8> {
  match position {
    :first(heading) => leb128.encoding(0)
      + leb128.encoding(heading.size)
      + leb128.encoding(heading.age_ms)
      + big_endian_bytes(Int(heading.checksum), 4)
    :later(offset) => leb128.encoding(offset)
  }
}
