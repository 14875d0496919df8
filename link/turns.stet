// Decides which hellos the base answers, and how soon, so that strips which share a trail take
// turns.
//
// A near strip's hello can arrive well before a far one's, and each receipt invites a piece. So a
// strip that gets one has the air to itself, until that piece has had time to come.
//
// A far strip's hello is then lost under a prompt receipt, or lands on the piece. Always waiting
// for it would waste too much of a lone strip's trail, so the base waits on just some of a strip's
// turns.
//
// The nearest strip would still win every trail. So one that's in a neighbor's way has to give way
// on its next few: its first hello goes unanswered, as if it had collided, and it holds back at
// random.

import ./frames { StripId }

const turns_per_wait = 3
const trails_to_give = 3

// Far strips whose hellos drown each other are never heard behind a near one, so it also gives way
// once for this many pieces. That's rare, since it costs a lone strip too, until it's known to have
// a neighbor.
const pieces_per_trial = 100
const pieces_per_crowded_trial = 10

// A hello that comes this soon after one that gave way is taken to be on the same trail.
const retry_time = 300ms

// A strip that finished a report this long ago, and has sent no piece since, is in nobody's way.
const idle_time = 10m

// A turn runs from the start of the strip's latest receipt.
pub data Turn { strip: StripId, from: MonotonicTime, until: MonotonicTime }

pub type Answer = at_once | after_far_hellos

// `turns` counts toward a strip's next wait, and `pieces` toward its next trial.
data Standing {
  turns: Size = 0,
  pieces: Size = 0,
  trails_owed: Size = 0,
  has_neighbor: Bool = false,
  finished_at: MonotonicTime? = none,
}

fn Standing.is_idle(self, time: MonotonicTime) -> Bool {
  @finished_at is some(then) and time - then >= idle_time
}

pub type Turns {
  pub readonly latest: Turn? = none,
  standings: Map<StripId, Standing> = Map(),

  // The strips that have given way on this trail, and when.
  gave_way: Map<StripId, MonotonicTime> = Map(),
}

pub fn Turns.new() -> Turns { Turns {} }

// Says when to answer a hello that ended at `time`, or returns none to leave it unanswered.
pub fn Turns.admit(edit self, strip: StripId, time: MonotonicTime) -> Answer? {
  claim (result is none) == (old self).must_wait(strip, time)
  claim @latest == old @latest

  // Giving way costs a strip just the one hello.
  claim if result is none and not @is_taken(time) {
    every later: MonotonicTime {
      if time <= later and later - time <= 300ms { not @must_wait(strip, later) }
    }
  }

  if @latest is some(turn) and time < turn.until {
    if turn.strip != strip {
      @mark_in_way(turn.strip)
      return none
    }

    // A receipt that overtook the strip's last would leave that one out of date when it came.
    return if turn.from <= time { :at_once } else { none }
  }

  @gave_way.retain((_, then) => time - then <= retry_time)
  edit own = @standings.get_or_insert(strip, Standing {})
  if own.is_idle(time) { own = Standing {} }
  if own.trails_owed > 0 and not @gave_way.has(strip) {
    own.trails_owed -= 1
    @gave_way[strip] = time
    return none
  }

  own.turns = (own.turns + 1) % turns_per_wait
  if own.turns == 0 { :after_far_hellos } else { :at_once }
}

pub fn Turns.count_piece(edit self, strip: StripId, time: MonotonicTime, ends_report: Bool) {
  // If it has made use of a turn that a neighbor gave up, then each is in the other's way.
  for neighbor in @gave_way.keys() {
    if neighbor == strip { continue }
    @mark_in_way(strip)
    @mark_in_way(neighbor)
  }

  edit own = @standings.get_or_insert(strip, Standing {})
  own.finished_at = if ends_report { some(time) } else { none }
  own.pieces = (own.pieces + 1)
    % if own.has_neighbor { pieces_per_crowded_trial } else { pieces_per_trial }
  if own.pieces == 0 { own.trails_owed = max(own.trails_owed, 1) }
}

fn Turns.mark_in_way(edit self, strip: StripId) {
  edit own = @standings.get_or_insert(strip, Standing {})
  own.trails_owed = trails_to_give
  own.has_neighbor = true
}

pub fn Turns.grant(edit self, turn: Turn) { @latest = turn }

spec fn Turns.is_taken(self, time: MonotonicTime) -> Bool {
  @latest is some(turn) and time < turn.until
}

// Whether it's another strip's turn, or this one's receipt has yet to go, or it has to give way.
pub spec fn Turns.must_wait(self, strip: StripId, time: MonotonicTime) -> Bool {
  if @latest is some(turn) and time < turn.until { return turn.strip != strip or time < turn.from }
  @standings.get(strip) is some(own)
    and own.trails_owed > 0
    and not own.is_idle(time)
    and not (@gave_way.get(strip) is some(then) and time - then <= 300ms)
}
