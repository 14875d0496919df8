// Decides which hellos the base answers, so that strips which share a trail take turns.
//
// A near strip's hello can arrive well before a far one's, and each receipt invites a piece. So a
// strip that gets one has the air to itself, until that piece has had time to come.

import ./frames { StripId }

pub data Turn { strip: StripId, until: MonotonicTime }

pub type Turns { pub readonly latest: Turn? = none }

pub fn Turns.new() -> Turns { Turns {} }

// Whether to answer a hello that ended at `time`.
pub fn Turns.admits(self, strip: StripId, time: MonotonicTime) -> Bool {
  turn = @latest else return true
  turn.strip == strip or turn.until <= time
}

pub fn Turns.grant(edit self, turn: Turn) { @latest = turn }
