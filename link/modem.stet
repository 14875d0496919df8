// The radio that both stations use: its bit rates and timing, and what goes in and out of it.
// It's half duplex, and a receiver learns each frame's rate and length from its preamble.

// A signal's strength in tenths of a decibel above the noise, measured as at the slowest rate.
pub type Level = i16

// Each doubling of the rate halves the energy in a bit, so it needs 3 dB more.
pub table Rate | bits_per_second: Int | min_level: Level {
  kbps4        | 4_000                | 80
  kbps8        | 8_000                | 110
  kbps16       | 16_000               | 140
  kbps32       | 32_000               | 170
  kbps64       | 64_000               | 200
}

pub const preamble_time = 2ms

// How long a station takes to switch from listening to sending.
pub const turnaround = 2ms

// A trail can join stations up to about 2,000 km apart.
pub const max_path_delay = 7ms

// A frame to put on the air. If it can't start on time, drop it, which is as safe as losing it.
// Sending it late would make a report look fresher than it is.
pub data Transmission { bytes: List<u8>, rate: Rate, starts_at: MonotonicTime }

// A frame that the modem heard, which may be damaged. `level` is the strength at its end.
pub data Reception { bytes: List<u8>, rate: Rate, level: Level, ended_at: MonotonicTime }

pub fn Rate.byte_time(self) -> Duration { 8s / @bits_per_second }

// How long a frame of `size` bytes is on the air.
pub fn Rate.airtime(self, size: Size) -> Duration {
  // A Duration stops at 2^60 microseconds.
  claim result.micros() == min(2_000 + size * 8_000_000 / @bits_per_second, 1 << 60)

  preamble_time + @byte_time() * size
}

pub fn Transmission.ends_at(self) -> MonotonicTime {
  // The stations' claims about time are in terms of this.
  claim result == @starts_at + 1us * (2_000 + @bytes.size * (8_000_000 / @rate.bits_per_second))

  @starts_at + @rate.airtime(@bytes.size)
}

internal fn Reception.started_at(self) -> MonotonicTime { @ended_at - @rate.airtime(@bytes.size) }

// A modem hears one frame at a time. So a frame that began before the last one ended is a repeat,
// or has been overtaken, and what it says may no longer be true.
internal fn Reception.is_stale(self, last_ended_at: MonotonicTime?) -> Bool {
  spec airtime = 1us * (2_000 + @bytes.size * (8_000_000 / @rate.bits_per_second))
  claim result == (last_ended_at is some(time) and @ended_at - airtime < time)

  last_ended_at is some(time) and @started_at() < time
}

// The latest that an answer can have arrived, if it's on the air for at most `airtime`.
pub fn Transmission.answer_due(self, airtime: Duration) -> MonotonicTime {
  @ends_at() + max_path_delay * 2 + turnaround + airtime
}
