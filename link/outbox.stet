// Decides which of a strip's reports goes next.
//
// Reports wait in an urgent line and a routine one. Each of the base's two slots has its own report
// under way, and its own receipts and tags. So an interruption leaves the main slot just as it was.
//
// A report that's hurried while it's under way takes a place in the urgent line, but stays in the
// main slot. No routine report needs that until it's done.

import ./frames { Receipt, Slot, Subject, Tag, Urgency, subject_count }
import ./holding { Holding }
import ./transfer { Entry, Transfer }

// Where a report stands in its line. The lowest number goes first.
//
// A report that replaces an unsent one takes its place. But if the older one's first piece has been
// aired, only a receipt can say whether it's unsent. Until then, it's in `if_unsent`.
data Place { number: Size, if_unsent: Doubt? = none }

// The older report's slot at the base, its tag, and the number of the place that it would hand on.
data Doubt { slot: Slot, tag: Tag, number: Size }

fn Place.earliest(self) -> Size { @if_unsent?.number else @number }

const front = Place { number: 0 }

pub type Outbox {
  // The report that's under way in each slot.
  transfers: [Transfer?; 2] = [none, none],

  // The newest report on each subject, if none of it has been sent.
  pub readonly waiting: [Entry?; subject_count] = [none; subject_count],

  // The place of the newest report on each subject.
  places: [Place; subject_count] = [front; subject_count],
  last_place: Size = 0,

  // The place of the last report that was hurried while under way. It's kept apart, since a newer
  // one may be posted on its subject.
  hurried_place: Size = 0,
}
  claim every subject: Subject {
    if @waiting[subject] is some(entry) { entry.subject == subject }
  }

  // So an older report that goes back to waiting never pushes out a newer one.
  claim every slot: Slot {
    if @transfers[Int(slot)] is some(transfer) {
      transfer.slot() == slot
        and (if transfer.is_hurried { transfer.entry.urgency == :urgent })
        and if @waiting[transfer.entry.subject] is not none { transfer.is_superseded }
    }
  }

  // A routine report isn't under way if there's an urgent one on its subject, and a hurried one is
  // ahead of any newer one. So the two slots never have one subject under way.
  claim @hurried_place <= @last_place
  claim if @transfers[Int(Slot.main)] is some(transfer) {
    subject = transfer.entry.subject
    @transfers[Int(Slot.express)]?.entry.subject != subject
      and if transfer.is_hurried {
        @hurried_place <= min(@places[subject].number, @places[subject].earliest())
      } else {
        @waiting[subject]?.urgency != :urgent
      }
  }

pub fn Outbox.new() -> Outbox { Outbox {} }

pub fn Outbox.current(self, slot: Slot) -> read Transfer? { @transfers[Int(slot)] }

// The slot whose receipt the next piece has to answer, if there's a report.
pub fn Outbox.next_slot(self) -> Slot? {
  if @is_hurried_first() { return :main }
  if @has_any(:urgent) { :express } else if @has_any(:routine) { :main } else { none }
}

fn Outbox.has_any(self, urgency: Urgency) -> Bool {
  @current(Slot.for_new(urgency)) is not none or @waiting.any(held => held?.urgency == urgency)
}

// Whether the front of the urgent line needs a receipt for the main slot. That's so for a report
// that was hurried while under way, and for one that may take its place, even once it has expired.
fn Outbox.is_hurried_first(self) -> Bool {
  claim result
    == (@current(:express) is none
      and (every subject: Subject {
        if @waiting[subject]?.urgency == :urgent {
          @places[subject].if_unsent?.slot == :main or @hurried_place <= @places[subject].earliest()
        }
      })
      and (@current(:main)?.is_hurried == true or any subject: Subject {
        @waiting[subject]?.urgency == :urgent and @places[subject].if_unsent?.slot == :main
      }))

  if @current(:express) is not none { return false }
  var needs_receipt = @current(:main)?.is_hurried == true
  for subject, place in @places {
    if @waiting[subject]?.urgency != :urgent { continue }
    if place.if_unsent?.slot == :main {
      needs_receipt = true
    } else if place.earliest() < @hurried_place {
      return false
    }
  }

  needs_receipt
}

// The report on this subject that the base may hold part of.
pub spec fn Outbox.transfer_on(self, subject: Subject) -> Transfer? {
  if @transfers[Int(Slot.express)]?.entry.subject == subject {
    return @transfers[Int(Slot.express)]
  }

  if @transfers[Int(Slot.main)]?.entry.subject == subject {
    @transfers[Int(Slot.main)]
  } else {
    none
  }
}

pub spec fn Outbox.on(self, subject: Subject) -> Holding {
  Holding { transfer: @transfer_on(subject), waiting: @waiting[subject] }
}

pub spec fn Outbox.holds(self, entry: Entry) -> Bool {
  @waiting[entry.subject] == entry or @transfer_on(entry.subject)?.entry == entry
}

pub spec fn Outbox.outlives(self, time: MonotonicTime) -> Bool {
  any subject: Subject {
    (@waiting[subject] is some(entry) and time < entry.expires_at)
      or (@transfer_on(subject) is some(transfer) and time < transfer.entry.expires_at)
  }
}

pub spec fn Outbox.all_outlive(self, time: MonotonicTime) -> Bool {
  every subject: Subject {
    (if @waiting[subject] is some(entry) { time < entry.expires_at })
      and (if @transfer_on(subject) is some(transfer) { time < transfer.entry.expires_at })
  }
}

pub fn Outbox.has_live_report(self, time: MonotonicTime) -> Bool {
  @waiting.any(held => held is some(entry) and time < entry.expires_at)
    or @transfers.any(held => held is some(transfer) and time < transfer.entry.expires_at)
}

pub fn Outbox.post(edit self, take entry: Entry) {
  claim @waiting[entry.subject] == entry

  // A report that's under way on its subject is superseded, or dropped if only the new one is
  // urgent.
  claim @transfer_on(entry.subject)
    == if (old self).transfer_on(entry.subject) is some(transfer)
        and (transfer.entry.urgency == :urgent or entry.urgency == :routine) {
          some(Transfer { ..transfer, is_superseded: true })
        } else {
          none
        }

  // Reports on other subjects are left as they were, and where they were.
  claim every other: Subject {
    if other != entry.subject {
      @waiting[other] == (old @waiting)[other]
        and @transfer_on(other) == (old self).transfer_on(other)
        and @places[other] == (old @places)[other]
    }
  }

  subject = entry.subject
  keeps_place = @waiting[subject] is some(older) and may_take_place(entry, older)
  if not keeps_place {
    @last_place += 1
    @places[subject] = Place { number: @last_place, if_unsent: @doubt_for(entry) }
  }

  for edit held in @transfers {
    edit transfer = held else continue
    if transfer.entry.subject != subject { continue }
    transfer.is_superseded = true
    if entry.urgency == :urgent and transfer.entry.urgency == :routine { held = none }
  }

  @waiting[subject] = entry
}

// Makes the newest report on a subject urgent. Returns false if that has expired or is gone.
pub fn Outbox.hurry(edit self, subject: Subject, now: MonotonicTime) -> Bool {
  spec before = (old self).on(subject)

  claim result == (before.newest() is some(entry) and now < entry.expires_at)
  claim if result and before.newest()?.urgency == :routine {
    @on(subject) == before.hurried()
  } else {
    identical(self, old self)
  }

  // Reports on other subjects are left as they were, and where they were.
  claim every other: Subject {
    if other != subject {
      @on(other) == (old self).on(other)
        and @places[other] == (old @places)[other]
        and if @transfer_on(other)?.is_hurried == true { @hurried_place == old @hurried_place }
    }
  }

  newest = @newest(subject) else return false
  if newest.expires_at <= now { return false }
  if newest.urgency == :urgent { return true }

  @last_place += 1
  @places[subject] = Place { number: @last_place }
  if edit @waiting[subject] is some(entry) {
    entry.hurry()
    if @transfers[Int(Slot.main)] is some(older)
        and older.entry.subject == subject
        and not older.is_hurried {
      @transfers[Int(Slot.main)] = none
    }
  } else if edit @transfers[Int(Slot.main)] is some(transfer) {
    transfer.hurry()
    @hurried_place = @last_place
  }

  true
}

// The last report that was posted on a subject, if it's still held.
fn Outbox.newest(self, subject: Subject) -> read Entry? {
  if @waiting[subject] is some(entry) { return entry }
  for held in @transfers {
    transfer = held else continue
    if transfer.entry.subject == subject and not transfer.is_superseded { return transfer.entry }
  }

  none
}

fn may_take_place(newer: Entry, older: Entry) -> Bool {
  newer.subject == older.subject
    and newer.urgency == older.urgency
    and newer.posted_at < older.expires_at
}

// The report under way, if it may be unsent and `newer` would then take its place.
fn Outbox.doubt_for(self, newer: Entry) -> Doubt? {
  for held in @transfers {
    transfer = held else continue
    is_in_doubt = transfer.is_just_begun()
    if is_in_doubt and may_take_place(newer, transfer.entry) {
      number = if transfer.is_hurried { @hurried_place } else { front.number }
      return Doubt { slot: transfer.slot(), tag: transfer.tag, number }
    }
  }

  none
}

// Forgets each report that will have expired by `time`.
pub fn Outbox.drop_expired(edit self, time: MonotonicTime) {
  claim @all_outlive(time)
  claim every subject: Subject {
    before = (old self).transfer_on(subject)
    @transfer_on(subject)
      == if before is some(transfer) and time < transfer.entry.expires_at { before } else { none }
  }

  claim every subject: Subject {
    before = (old @waiting)[subject]
    @waiting[subject]
      == if before is some(entry) and time < entry.expires_at { before } else { none }
  }

  for edit held in @transfers {
    if held is some(transfer) and transfer.entry.expires_at <= time { held = none }
  }

  for edit held in @waiting {
    if held is some(entry) and entry.expires_at <= time { held = none }
  }
}

// Takes in what the base holds of a slot. If that's then the next slot, its `current` is what to
// send.
pub fn Outbox.acknowledge(edit self, slot: Slot, receipt: Receipt) {
  claim if @next_slot() == slot { @current(slot) is not none }

  // A routine report is only next if there's no urgent one.
  claim if @next_slot() == slot and @current(slot)?.entry.urgency == :routine {
    @current(:express) is none and every subject: Subject { @waiting[subject]?.urgency != :urgent }
  }

  claim every time: MonotonicTime {
    if (old self).all_outlive(time) { @all_outlive(time) }
  }

  claim every subject: Subject {
    settled = (old self).on(subject).settled(slot, receipt)
    @on(subject)
      == if @next_slot() == slot and @current(slot)?.entry.subject == subject {
        settled.begun(receipt)
      } else {
        settled
      }
  }

  @settle_places(slot, receipt)
  if @transfers[Int(slot)].take() is some(transfer) {
    if transfer.is_half_sent(receipt) {
      @transfers[Int(slot)] = Transfer { ..transfer, confirmed: receipt.count }
      return
    }

    // If the base holds none of it, then it's unsent after all, and a newer one replaces it.
    if not transfer.is_delivered(receipt) and not transfer.is_superseded {
      subject = transfer.entry.subject
      @waiting[subject] = transfer.entry
    }
  }

  if @next_slot() != slot { return }

  entry = @take_first(if slot == :express { :urgent } else { :routine }) else return
  @transfers[Int(slot)] = Transfer.new(entry, receipt)
}

// If the receipt shows that a report was replaced while unsent, moves the newer one to its place.
fn Outbox.settle_places(edit self, slot: Slot, receipt: Receipt) {
  claim identical(self, Outbox { ..old self, places: @places })
  claim every subject: Subject {
    before = (old @places)[subject]
    @places[subject]
      == if before.if_unsent is some(doubt) and doubt.slot == slot {
        Place { number: if doubt.tag == receipt.tag { before.number } else { doubt.number } }
      } else {
        before
      }
  }

  for edit place in @places {
    if place.if_unsent?.slot != slot { continue }
    if place.if_unsent.take() is some(doubt) and doubt.tag != receipt.tag {
      place.number = doubt.number
    }
  }
}

// Removes the waiting report that's nearest the front of a line.
fn Outbox.take_first(edit self, urgency: Urgency) -> Entry? {
  claim @transfers == old @transfers
  claim if result is some(entry) {
    entry.urgency == urgency and (old @waiting)[entry.subject] == entry and every subject: Subject {
      before = (old @waiting)[subject]
      @waiting[subject] == (if subject == entry.subject { none } else { before })
        and if before?.urgency == urgency {
          @places[entry.subject].number <= @places[subject].number
        }
    }
  } else {
    @waiting == old @waiting and every subject: Subject { @waiting[subject]?.urgency != urgency }
  }

  var first: Subject? = none
  for subject in 0..subject_count {
    if @waiting[subject]?.urgency != urgency { continue }
    if first is some(other) and @places[other].number <= @places[subject].number { continue }
    first = subject
  }

  @waiting[try first].take()
}

// Call this if a receipt isn't answered with a piece. A report that hasn't begun goes back to
// waiting, where a newer one can replace it without asking the base.
pub fn Outbox.postpone(edit self, slot: Slot) {
  claim every time: MonotonicTime {
    if (old self).all_outlive(time) { @all_outlive(time) }
  }

  claim every subject: Subject {
    before = (old self).on(subject)
    @on(subject)
      == if before.transfer is some(transfer)
          and transfer.slot() == slot
          and transfer.confirmed == 0
          and not transfer.is_superseded {
            Holding { transfer: none, waiting: transfer.entry }
          } else {
            before
          }
  }

  transfer = @transfers[Int(slot)].take() else return
  if transfer.is_just_begun() {
    subject = transfer.entry.subject
    @waiting[subject] = transfer.entry
  } else {
    @transfers[Int(slot)] = transfer
  }
}
