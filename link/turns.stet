// Decides which hellos the base answers, and how soon, so that strips which share a trail take
// turns.
//
// A near strip's hello can arrive well before a far one's, and each receipt invites a piece. So a
// strip that gets one has the air to itself, until that piece has had time to come.
//
// A far strip's hello is then lost under a prompt receipt, or lands on the piece. Always waiting
// for it would waste too much of a lone strip's trail, so the base waits on just some of a strip's
// turns.
//
// The nearest strip would still win every trail. So one that's in a neighbor's way has to give way
// on its next few: its first hello goes unanswered, as if it had collided, and it holds back at
// random.

import ./frames { StripId }
import ./modem { turnaround }

const turns_per_wait = 3

// The most by which the slowest hello over the longest path can lag the fastest over the shortest.
const max_wait = 25_500us

// A trail can lose this much more in that time, in tenths of a decibel.
const wait_margin = 30

const trails_to_give = 3

// Far strips whose hellos drown each other are never heard behind a near one, so it also owes a
// trail for every so many of its pieces. That's rare, since it costs a lone strip too, until it's
// known to have a neighbor.
const pieces_to_owe_alone = 100
const pieces_to_owe_with_neighbor = 10

// A hello that comes this soon after one that gave way is taken to be on the same trail.
const retry_time = 300ms

// A strip that finished a report this long ago, and has sent no piece since, is in nobody's way.
const idle_time = 10m

// A turn runs from the start of the strip's latest receipt.
pub data Turn { strip: StripId, from: MonotonicTime, until: MonotonicTime }

// What it costs a receipt to wait for far hellos. It starts `delay` later, and its rate keeps
// `margin` more in hand, in tenths of a decibel, since the trail goes on fading.
pub data Wait { delay: Duration, margin: u8 }

pub const no_wait = Wait { delay: 0s, margin: 0 }

// What the base remembers of a strip. Each count goes round, and has its effect on coming back
// to 0.
data Standing {
  turns_toward_wait: Size = 0,
  pieces_toward_owing: Size = 0,

  // On how many more trails it has to give way.
  trails_owed: Size = 0,
  has_neighbor: Bool = false,

  // When its last piece came, if that finished a report.
  finished_at: MonotonicTime? = none,
}

fn Standing.is_idle(self, time: MonotonicTime) -> Bool {
  @finished_at is some(then) and time - then >= idle_time
}

fn Standing.count_piece(edit self) {
  limit = if @has_neighbor { pieces_to_owe_with_neighbor } else { pieces_to_owe_alone }
  @pieces_toward_owing = (@pieces_toward_owing + 1) % limit
  if @pieces_toward_owing == 0 { @trails_owed = max(@trails_owed, 1) }
}

// The contest for the air, as of the last hello that found it free. It stands until the next such
// hello, however long the turn lasts.
type Contest {
  at: MonotonicTime = MonotonicTime.distant_past(),

  // The strips that had given way on that hello's trail, and when.
  gave_way: Map<StripId, MonotonicTime> = Map(),
}
  // So no strip is taken for a neighbor because it gave way on some earlier trail.
  claim every _, then in @gave_way { @at - then <= 300ms }

fn Contest.reopen(edit self, time: MonotonicTime) {
  @gave_way.retain((_, then) => time - then <= retry_time)
  @at = time
}

pub type Turns {
  pub readonly latest: Turn? = none,
  standings: Map<StripId, Standing> = Map(),
  contest: Contest = Contest {},
}

pub fn Turns.new() -> Turns { Turns {} }

// Says how soon to answer a hello that ended at `time`, or returns none to leave it unanswered.
// Other hellos to the latest probe may be on their way until `quiet_until`.
pub fn Turns.admit(
  edit self,
  strip: StripId,
  time: MonotonicTime,
  quiet_until: MonotonicTime,
) -> Wait? {
  claim (result is none) == (old self).must_wait(strip, time)
  claim @latest == old @latest

  // Giving way costs a strip just the one hello.
  claim if result is none and not @is_taken(time) {
    every later: MonotonicTime {
      if time <= later and later - time <= 300ms { not @must_wait(strip, later) }
    }
  }

  if @latest is some(turn) and time < turn.until {
    if turn.strip != strip {
      @mark_in_way(turn.strip)
      return none
    }

    // A receipt that overtook the strip's last would leave that one out of date when it came.
    return if turn.from <= time { no_wait } else { none }
  }

  @contest.reopen(time)
  edit own = @standings.get_or_insert(strip, Standing {})
  if own.is_idle(time) { own = Standing {} }
  if own.trails_owed > 0 and not @contest.gave_way.has(strip) {
    own.trails_owed -= 1
    @contest.gave_way[strip] = time
    return none
  }

  own.turns_toward_wait = (own.turns_toward_wait + 1) % turns_per_wait
  if own.turns_toward_wait == 0 { wait_for_far_hellos(time, quiet_until) } else { no_wait }
}

fn wait_for_far_hellos(heard_at: MonotonicTime, quiet_until: MonotonicTime) -> Wait {
  delay = quiet_until - (heard_at + turnaround)

  // If it would be any longer, then this hello didn't answer the latest probe.
  if 0s < delay <= max_wait { Wait { delay, margin: wait_margin } } else { no_wait }
}

// Takes in a piece that ended at `time`, which is answered whoever's turn it is.
pub fn Turns.note_piece(edit self, strip: StripId, time: MonotonicTime, ends_report: Bool) {
  @mark_neighbors_of(strip)
  edit own = @standings.get_or_insert(strip, Standing {})
  own.count_piece()
  own.finished_at = if ends_report { some(time) } else { none }
}

// If a strip makes use of a turn that another gave up, then each is in the other's way.
fn Turns.mark_neighbors_of(edit self, strip: StripId) {
  for neighbor in @contest.gave_way.keys() {
    if neighbor == strip { continue }
    @mark_in_way(strip)
    @mark_in_way(neighbor)
  }
}

fn Turns.mark_in_way(edit self, strip: StripId) {
  edit own = @standings.get_or_insert(strip, Standing {})
  own.trails_owed = trails_to_give
  own.has_neighbor = true
}

pub fn Turns.grant(edit self, turn: Turn) { @latest = turn }

spec fn Turns.is_taken(self, time: MonotonicTime) -> Bool {
  @latest is some(turn) and time < turn.until
}

// Whether it's another strip's turn, or this one's receipt has yet to go, or it has to give way.
pub spec fn Turns.must_wait(self, strip: StripId, time: MonotonicTime) -> Bool {
  if @latest is some(turn) and time < turn.until { return turn.strip != strip or time < turn.from }
  @standings.get(strip) is some(own)
    and own.trails_owed > 0
    and not own.is_idle(time)
    and not (@contest.gave_way.get(strip) is some(then) and time - then <= 300ms)
}
