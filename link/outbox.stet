// Decides which of a strip's reports goes next.
//
// Reports stand in an urgent line and a routine one, and the one at the very front goes next. Each
// carries its own place, whether it's waiting or under way.
//
// A report may be under way in each of the base's two slots, so an interruption leaves the main
// slot just as it was. One that's hurried while it's under way changes its line, but not its slot.
// No routine report needs that slot until it's done.

import ./frames { Receipt, Slot, Subject, Tag, Urgency, subject_count }
import ./holding { Holding }
import ./transfer { Entry, Transfer }

// Where a report stands in its line. The lowest goes first.
type Place = Size

data UnderWay { transfer: Transfer, place: Place }
data Waiting { entry: Entry, place: Place, doubt: Doubt? = none }

// A report that replaces an unsent one takes its place. But if the older one's first piece has been
// aired, only a receipt can say whether it's unsent. If the next one for `slot` has `tag`, then
// that piece arrived, and the newer report falls back to where it would have joined the line.
data Doubt { slot: Slot, tag: Tag, fallback: Place }

pub type Outbox {
  // The report that's under way in each slot.
  under_way: [UnderWay?; 2] = [none, none],

  // The newest report on each subject, if none of it has been sent.
  waiting: [Waiting?; subject_count] = [none; subject_count],
  last_place: Place = 0,
}
  // Each report is filed under its own subject or slot, and no place is behind the last.
  claim every subject: Subject {
    if @waiting[subject] is some(report) {
      report.entry.subject == subject
        and report.place <= (report.doubt?.fallback else report.place) <= @last_place
    }
  }

  claim every slot: Slot {
    if @under_way[Int(slot)] is some(report) {
      report.transfer.slot() == slot
        and report.place <= @last_place
        and if report.transfer.is_hurried { report.transfer.entry.urgency == :urgent }
    }
  }

  // If a report waits on the subject of one that's under way, then the older one is superseded, so
  // it never goes back to waiting and pushes out the newer. Nor is the newer one ahead of it.
  claim every slot: Slot {
    if @under_way[Int(slot)] is some(older)
        and @waiting[older.transfer.entry.subject] is some(newer) {
      older.transfer.is_superseded and not newer.candidate().is_ahead_of(older.candidate())
    }
  }

  // The two slots never have one subject under way.
  claim if @under_way[Int(Slot.main)] is some(report) {
    @under_way[Int(Slot.express)]?.transfer.entry.subject != report.transfer.entry.subject
  }

pub fn Outbox.new() -> Outbox { Outbox {} }

pub fn Outbox.current(self, slot: Slot) -> read Transfer? {
  report = @under_way[Int(slot)] else return none
  report.transfer
}

// The slot whose receipt the strip needs before it can go on, if there's a report.
pub fn Outbox.next_slot(self) -> Slot? { @front()?.slot }

// Where a report stands, and the slot whose receipt it needs.
data Candidate { subject: Subject, urgency: Urgency, place: Place, slot: Slot }

fn UnderWay.candidate(self) -> Candidate {
  claim result.urgency == @transfer.entry.urgency and result.place == @place

  entry = @transfer.entry
  Candidate {
    subject: entry.subject,
    urgency: entry.urgency,
    place: @place,
    slot: @transfer.slot(),
  }
}

// A doubt has to be settled before the report begins, even if the older one has since expired.
fn Waiting.candidate(self) -> Candidate {
  claim result.urgency == @entry.urgency and result.place == @place
  claim result.slot
    == if @doubt is some(doubt) {
      doubt.slot
    } else if @entry.urgency == :urgent {
      :express
    } else {
      :main
    }

  slot = @doubt?.slot else Slot.for_new(@entry.urgency)
  Candidate { subject: @entry.subject, urgency: @entry.urgency, place: @place, slot }
}

fn Candidate.is_ahead_of(self, rival: Candidate?) -> Bool {
  // The claims on the order are in terms of this, so it's spelled out.
  claim result
    == (rival is none
      or (@urgency == :urgent and rival?.urgency == :routine)
      or (rival is some(other) and @urgency == other.urgency and @place < other.place))

  other = rival else return true
  if @urgency == other.urgency { @place < other.place } else { @urgency == :urgent }
}

// The report that goes next. One that's under way goes before a waiting one that shares its place.
fn Outbox.front(self) -> Candidate? {
  claim every slot: Slot {
    if @under_way[Int(slot)] is some(report) { not report.candidate().is_ahead_of(result) }
  }

  claim every subject: Subject {
    if @waiting[subject] is some(report) { not report.candidate().is_ahead_of(result) }
  }

  claim if result is some(front) and @under_way[Int(front.slot)]?.candidate() != front {
    @waiting[front.subject]?.candidate() == front
      and every slot: Slot { front.is_ahead_of(@under_way[Int(slot)]?.candidate()) }
  }

  var first: Candidate? = none
  for held in @under_way {
    if held is some(report) and report.candidate().is_ahead_of(first) { first = report.candidate() }
  }

  for held in @waiting {
    if held is some(report) and report.candidate().is_ahead_of(first) { first = report.candidate() }
  }

  first
}

pub fn Outbox.has_live_report(self, time: MonotonicTime) -> Bool {
  @waiting.any(held => held is some(report) and time < report.entry.expires_at)
    or @under_way.any(held => held is some(report) and time < report.transfer.entry.expires_at)
}

pub fn Outbox.post(edit self, take entry: Entry) {
  claim @waiting_on(entry.subject) == entry

  // A report that's under way on its subject is superseded, or dropped if only the new one is
  // urgent.
  claim @transfer_on(entry.subject)
    == if (old self).transfer_on(entry.subject) is some(transfer)
        and (transfer.entry.urgency == :urgent or entry.urgency == :routine) {
          some(Transfer { ..transfer, is_superseded: true })
        } else {
          none
        }

  claim @is_same_apart_from(entry.subject, old self)

  subject = entry.subject
  (place, doubt) = @place_for(entry, back: @new_place())
  @supersede(subject, entry.urgency)
  @waiting[subject] = Waiting { entry, place, doubt }
}

// Returns a place that's at the back of either line.
fn Outbox.new_place(edit self) -> Place {
  @last_place += 1
  @last_place
}

// A new report joins at the back, unless it replaces one that's unsent, or that may be.
fn Outbox.place_for(self, entry: Entry, back: Place) -> (Place, Doubt?) {
  if @waiting[entry.subject] is some(older) and may_take_place(entry, older.entry) {
    return (older.place, older.doubt)
  }

  for held in @under_way {
    UnderWay { transfer, place } = held else continue
    if transfer.is_just_begun() and may_take_place(entry, transfer.entry) {
      return (place, Doubt { slot: transfer.slot(), tag: transfer.tag, fallback: back })
    }
  }

  (back, none)
}

fn may_take_place(newer: Entry, older: Entry) -> Bool {
  newer.subject == older.subject
    and newer.urgency == older.urgency
    and newer.posted_at < older.expires_at
}

// Marks any report that's under way on a subject as superseded, or drops it if only the newer one
// is urgent.
fn Outbox.supersede(edit self, subject: Subject, newer: Urgency) {
  for edit held in @under_way {
    edit older = held else continue
    if older.transfer.entry.subject != subject { continue }
    older.transfer.is_superseded = true
    if newer == :urgent and older.transfer.entry.urgency == :routine { held = none }
  }
}

// Makes the newest report on a subject urgent. Returns false if that has expired or is gone.
pub fn Outbox.hurry(edit self, subject: Subject, now: MonotonicTime) -> Bool {
  spec before = (old self).on(subject)

  claim result == (before.newest() is some(entry) and now < entry.expires_at)
  claim if result and before.newest()?.urgency == :routine {
    @on(subject) == before.hurried()
  } else {
    identical(self, old self)
  }

  claim @is_same_apart_from(subject, old self)

  newest = @newest(subject) else return false
  if newest.expires_at <= now { return false }
  if newest.urgency == :urgent { return true }

  back = @new_place()
  if @waiting[subject] is not none { @supersede(subject, :urgent) }
  if edit @waiting[subject] is some(report) {
    report.entry.hurry()
    report.place = back
    report.doubt = none
  } else if edit @under_way[Int(Slot.main)] is some(report) {
    report.transfer.hurry()
    report.place = back
  }

  true
}

// The last report that was posted on a subject, if it's still held.
fn Outbox.newest(self, subject: Subject) -> read Entry? {
  if @waiting[subject] is some(report) { return report.entry }
  for slot in Slot.all {
    transfer = @current(slot) else continue
    if transfer.entry.subject == subject and not transfer.is_superseded { return transfer.entry }
  }

  none
}

// Forgets each report that will have expired by `time`.
pub fn Outbox.drop_expired(edit self, time: MonotonicTime) {
  claim @all_outlive(time)
  claim every subject: Subject {
    before = (old self).transfer_on(subject)
    @transfer_on(subject)
      == if before is some(transfer) and time < transfer.entry.expires_at { before } else { none }
  }

  claim every subject: Subject {
    before = (old self).waiting_on(subject)
    @waiting_on(subject)
      == if before is some(entry) and time < entry.expires_at { before } else { none }
  }

  for edit held in @under_way {
    if held is some(report) and report.transfer.entry.expires_at <= time { held = none }
  }

  for edit held in @waiting {
    if held is some(report) and report.entry.expires_at <= time { held = none }
  }
}

// Takes in what the base holds in a slot. If that's then the next slot, its `current` is what to
// send.
pub fn Outbox.acknowledge(edit self, slot: Slot, receipt: Receipt) {
  claim if @next_slot() == slot { @current(slot) is not none }

  // A report is begun only from the front of its line.
  claim if @under_way[Int(slot)] is some(begun) and begun.transfer.confirmed == 0 {
    every subject: Subject {
      if @waiting[subject] is some(other) and other.entry.urgency == begun.transfer.entry.urgency {
        begun.place <= other.place
      }
    }
  }

  // A routine report is only next if there's no urgent one.
  claim if @next_slot() == slot and @current(slot)?.entry.urgency == :routine {
    @current(:express) is none
      and every subject: Subject { @waiting_on(subject)?.urgency != :urgent }
  }

  claim every time: MonotonicTime {
    if (old self).all_outlive(time) { @all_outlive(time) }
  }

  claim every subject: Subject {
    settled = (old self).on(subject).settled(slot, receipt)
    @on(subject)
      == if @next_slot() == slot and @current(slot)?.entry.subject == subject {
        settled.begun(receipt)
      } else {
        settled
      }
  }

  @settle_doubts(slot, receipt)
  if edit @under_way[Int(slot)] is some(report) {
    if report.transfer.is_half_sent(receipt) {
      report.transfer.confirmed = receipt.count
      return
    }

    // If the base holds none of it, then it's unsent after all, and a newer one replaces it.
    if report.transfer.is_delivered(receipt) or report.transfer.is_superseded {
      @under_way[Int(slot)] = none
    } else {
      @return_to_waiting(slot)
    }
  }

  // The slot is now free, so a report at the front that needs it is a waiting one.
  front = @front() else return
  if front.slot != slot { return }
  Waiting { entry, place, .. } = @waiting[front.subject].take() else return
  @under_way[Int(slot)] = UnderWay { transfer: Transfer.new(entry, receipt), place }
}

// If the receipt shows that a report took the place of one that wasn't unsent, it falls back.
fn Outbox.settle_doubts(edit self, slot: Slot, receipt: Receipt) {
  claim identical(self, Outbox { ..old self, waiting: @waiting })
  claim every subject: Subject {
    before = (old @waiting)[subject]
    @waiting[subject]
      == if before is some(report) and report.doubt is some(doubt) and doubt.slot == slot {
        place = if doubt.tag == receipt.tag { doubt.fallback } else { report.place }
        some(Waiting { entry: report.entry, place })
      } else {
        before
      }
  }

  for edit held in @waiting {
    edit report = held else continue
    if report.doubt?.slot != slot { continue }
    if report.doubt.take() is some(doubt) and doubt.tag == receipt.tag {
      report.place = doubt.fallback
    }
  }
}

// Call this if a receipt isn't answered with a piece. A report that has only just begun goes back
// to waiting, where a newer one can replace it without asking the base.
pub fn Outbox.postpone(edit self, slot: Slot) {
  claim every time: MonotonicTime {
    if (old self).all_outlive(time) { @all_outlive(time) }
  }

  claim every subject: Subject {
    before = (old self).on(subject)
    @on(subject)
      == if before.transfer is some(transfer)
          and transfer.slot() == slot
          and transfer.confirmed == 0
          and not transfer.is_superseded {
            Holding { transfer: none, waiting: transfer.entry }
          } else {
            before
          }
  }

  if @current(slot)?.is_just_begun() == true { @return_to_waiting(slot) }
}

fn Outbox.return_to_waiting(edit self, slot: Slot) {
  proved require @current(slot)?.is_superseded != true

  UnderWay { transfer, place } = @under_way[Int(slot)].take() else return
  subject = transfer.entry.subject
  @waiting[subject] = Waiting { entry: transfer.entry, place }
}

// The report on this subject that the base may hold part of.
pub spec fn Outbox.transfer_on(self, subject: Subject) -> Transfer? {
  @under_way_on(subject)?.transfer
}

spec fn Outbox.under_way_on(self, subject: Subject) -> UnderWay? {
  (main, express) = (@under_way[Int(Slot.main)], @under_way[Int(Slot.express)])
  if express?.transfer.entry.subject == subject { return express }
  if main?.transfer.entry.subject == subject { main } else { none }
}

pub spec fn Outbox.waiting_on(self, subject: Subject) -> Entry? { @waiting[subject]?.entry }

pub spec fn Outbox.on(self, subject: Subject) -> Holding {
  Holding { transfer: @transfer_on(subject), waiting: @waiting_on(subject) }
}

// Whether the reports on the other subjects are as they were, and where they were.
spec fn Outbox.is_same_apart_from(self, subject: Subject, before: Outbox) -> Bool {
  every other: Subject {
    if other != subject {
      @waiting[other] == before.waiting[other]
        and @under_way_on(other) == before.under_way_on(other)
    }
  }
}

pub spec fn Outbox.holds(self, entry: Entry) -> Bool {
  @waiting_on(entry.subject) == entry or @transfer_on(entry.subject)?.entry == entry
}

pub spec fn Outbox.outlives(self, time: MonotonicTime) -> Bool {
  any subject: Subject {
    (@waiting_on(subject) is some(entry) and time < entry.expires_at)
      or (@transfer_on(subject) is some(transfer) and time < transfer.entry.expires_at)
  }
}

pub spec fn Outbox.all_outlive(self, time: MonotonicTime) -> Bool {
  every subject: Subject {
    (if @waiting_on(subject) is some(entry) { time < entry.expires_at })
      and (if @transfer_on(subject) is some(transfer) { time < transfer.entry.expires_at })
  }
}
