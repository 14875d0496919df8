// Makes a strip's pieces smaller after it loses one, since the forecast that lost it would lose it
// again on a trail like the last.

import ./fade { Forecast, Reading }
import ./frames { Receipt, Slot }
import ./plan { Plan }

pub type Caution {
  // The receipt that the last piece answered. If the next says the same, then that piece was lost.
  last_answered: (Slot, Receipt)? = none,

  // Whether a piece was lost, and the fade has looked fast for every one since.
  is_wary: Bool = false,
}

pub fn Caution.new() -> Caution { Caution {} }

// Takes in a receipt that the strip wants to answer with a piece.
pub fn Caution.note_receipt(edit self, slot: Slot, receipt: Receipt, forecast: Forecast) {
  @is_wary = (@is_wary or @last_answered == (slot, receipt)) and forecast.is_fast()
}

pub fn Caution.note_answered(edit self, slot: Slot, receipt: Receipt) {
  @last_answered = (slot, receipt)
}

// Like `plan.best_piece`, but a wary strip plans for the worst fade since the base's reading.
pub fn Caution.best_piece(
  self,
  forecast: Forecast,
  at_base: Reading,
  starts_at: MonotonicTime,
  overhead: Size,
  bytes_left: Size,
) -> Plan? {
  usual = try plan.best_piece(forecast, overhead, bytes_left)
  if not @is_wary { return usual }

  // If the worst fade leaves no room for a piece, then the forecast is the only hope.
  worst = forecast.at_worst(at_base, starts_at)
  wary = plan.best_piece(worst, overhead, bytes_left) else return usual
  proof plan.safe_if_milder(worst, forecast, wary.rate, overhead + wary.size)
  wary
}
