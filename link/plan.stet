// Chooses a bit rate and a piece size to suit a fade.

import ./fade { Forecast }
import ./modem { Rate, preamble_time }

// Even on a steady trail, a strip stops this often for a receipt, which brings a new reading. The
// base relies on this to know how long to keep quiet.
pub const max_piece_time = 120ms

// A hello or a receipt has one reading to go by, and no forecast, so it keeps 3 dB in hand.
const handshake_margin = 30

// About how long it takes from the end of one piece to the start of the next.
const pause_between_pieces = 20ms

// How much more strongly the far end hears a trail than this end does, in tenths of a decibel.
pub type Difference = Int where -65_535 <= it <= 65_535

// `size` counts only the report's own bytes.
pub data Plan { rate: Rate, size: Size }

// Returns the piece that moves the report along fastest, or none if the trail can't carry any. As
// the trail fades, that steps down through the rates, and uses each for as long as it lasts.
pub fn best_piece(forecast: Forecast, overhead: Size, bytes_left: Size) -> Plan? {
  // A piece is chosen exactly when the smallest one would be safe at some rate.
  claim (result is not none)
    == any rate: Rate { is_safe(forecast, rate, overhead + min(bytes_left, 1)) }
  claim if result is some(plan) {
    min(bytes_left, 1) <= plan.size <= bytes_left
      and is_safe(forecast, plan.rate, overhead + plan.size)
  }

  var best: Plan? = none, best_speed = 0
  for rate in Rate.all {
    room = frame_room(forecast, rate) - overhead

    // Only an empty report may go in an empty piece.
    if room < min(bytes_left, 1) { continue }
    size = min(room, bytes_left)
    speed = 1s * size / (rate.airtime(overhead + size) + pause_between_pieces)
    if speed >= best_speed {
      best = Plan { rate, size }
      best_speed = speed
    }
  }

  best
}

// Whether a frame ends within 120 ms, and before the forecast falls below what its rate needs.
pub spec fn is_safe(forecast: Forecast, rate: Rate, frame_size: Int) -> Bool {
  micros = 2_000 + frame_size * (8_000_000 / rate.bits_per_second)
  micros <= 120_000 and forecast.fade * micros <= (forecast.level - rate.min_level) * 1_000_000
}

pub proof fn safe_if_milder(harsh: Forecast, mild: Forecast, rate: Rate, frame_size: Int) {
  require harsh.level <= mild.level, harsh.fade >= mild.fade, frame_size >= 0
  claim if is_safe(harsh, rate, frame_size) { is_safe(mild, rate, frame_size) }
}

// The size of the longest frame that ends while the signal is still strong enough for the rate. It
// is negative if there's no time even for a preamble.
fn frame_room(forecast: Forecast, rate: Rate) -> Int {
  claim every size: Int {
    if size >= 0 { (size <= result) == is_safe(forecast, rate, size) }
  }

  headroom = Int(forecast.level) - rate.min_level
  if headroom < 0 { return -1 }
  time_left = if forecast.fade == 0 { max_piece_time } else { 1s * headroom / forecast.fade }
  if time_left < preamble_time { return -1 }
  (min(time_left, max_piece_time) - preamble_time) / rate.byte_time()
}

// The rate for a hello or a receipt, where `level` is the trail's at the end that must hear it.
pub fn handshake_rate(level: Int) -> Rate {
  claim is_handshake_rate(level, result)

  Rate.all.last_where(rate => level >= Int(rate.min_level) + handshake_margin) else :kbps4
}

// Whether this is the fastest rate that leaves 3 dB in hand, or the slowest if none does.
pub spec fn is_handshake_rate(level: Int, rate: Rate) -> Bool {
  (rate == :kbps4 or level >= rate.min_level + 30) and every other: Rate {
    if level >= other.min_level + 30 { other.bits_per_second <= rate.bits_per_second }
  }
}
