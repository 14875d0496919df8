// A model of what a strip holds on one subject, in whose terms the outbox and the strip make their
// claims. It spells out the outbox's rules again on purpose, so that one slip can't change both.

import ./frames { Receipt, Slot }
import ./transfer { Entry, Transfer }

pub spec data Holding { transfer: Transfer?, waiting: Entry? }

// The last report that was posted, unless it has been given up or confirmed.
pub spec fn Holding.newest(self) -> Entry? {
  if @waiting is not none or @transfer?.is_superseded == true { @waiting } else { @transfer?.entry }
}

// What's held once the newest report has gone from routine to urgent. An older routine one is
// dropped, and nothing else changes.
pub spec fn Holding.hurried(self) -> Holding {
  if @waiting is some(entry) {
    return Holding {
      transfer: if @transfer?.entry.urgency == :urgent { @transfer } else { none },
      waiting: entry.as_urgent(),
    }
  }

  transfer = @transfer else return self
  entry = transfer.entry.as_urgent()
  Holding { transfer: Transfer { ..transfer, entry, is_hurried: true }, waiting: none }
}

// What's left once the reports that expire by `time` are given up.
pub spec fn Holding.live(self, time: MonotonicTime) -> Holding {
  Holding {
    transfer: if @transfer is some(transfer) and time < transfer.entry.expires_at {
      @transfer
    } else {
      none
    },
    waiting: if @waiting is some(entry) and time < entry.expires_at { @waiting } else { none },
  }
}

// What's left once a receipt has shown whether a report is half sent, delivered or unsent.
pub spec fn Holding.settled(self, slot: Slot, receipt: Receipt) -> Holding {
  transfer = @transfer else return self
  if transfer.slot() != slot { return self }
  is_held = receipt.tag == transfer.tag
  if is_held and 0 < receipt.count < transfer.entry.body.size {
    return Holding { ..self, transfer: Transfer { ..transfer, confirmed: receipt.count } }
  }

  is_done = (is_held and receipt.count == transfer.entry.body.size) or transfer.is_superseded
  Holding { transfer: none, waiting: if is_done { @waiting } else { transfer.entry } }
}

// The same once it's this subject's turn. A half-sent report goes before a waiting one.
pub spec fn Holding.begun(self, receipt: Receipt) -> Holding {
  if @transfer is not none { return self }
  entry = @waiting else return self
  tag = receipt.tag % 31 + 1
  Holding { transfer: Transfer { entry, tag, confirmed: 0, is_superseded: false }, waiting: none }
}

// The report that would go first, unless one is under way in the other slot.
pub spec fn Holding.first(self, slot: Slot) -> Entry? {
  transfer = @transfer else return @waiting
  if transfer.slot() == slot { transfer.entry } else { none }
}
