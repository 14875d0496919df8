// A reading of a clock that has been running for a year, plus `time`.
pub fn at(time: Duration) -> MonotonicTime { MonotonicTime.distant_past() + 8_760h + time }
