// Decides which hellos the base answers, and how soon, so that strips which share a trail take
// turns.
//
// A near strip's hello can arrive well before a far one's, and each receipt invites a piece. So a
// strip that gets one has the air to itself, until that piece has had time to come.
//
// A far strip's hello is then lost under a prompt receipt, or lands on the piece. Always waiting
// for it would waste too much of a lone strip's trail, so the base waits on just some of a strip's
// turns.

import ./frames { StripId }

const turns_per_wait = 3

// A turn runs from the start of the strip's latest receipt.
pub data Turn { strip: StripId, from: MonotonicTime, until: MonotonicTime }

pub type Answer = at_once | after_far_hellos

pub type Turns {
  pub readonly latest: Turn? = none,

  // How many turns in a row each strip has begun with no wait.
  prompt_turns: Map<StripId, Size> = Map(),
}

pub fn Turns.new() -> Turns { Turns {} }

// Says when to answer a hello that ended at `time`, or returns none to leave it unanswered.
pub fn Turns.admit(edit self, strip: StripId, time: MonotonicTime) -> Answer? {
  if @latest is some(turn) and time < turn.until {
    // A receipt that overtook the strip's last would leave that one out of date when it came.
    return if turn.strip == strip and turn.from <= time { :at_once } else { none }
  }

  count = ((@prompt_turns.get(strip) else 0) + 1) % turns_per_wait
  @prompt_turns[strip] = count
  if count == 0 { :after_far_hellos } else { :at_once }
}

pub fn Turns.grant(edit self, turn: Turn) { @latest = turn }
