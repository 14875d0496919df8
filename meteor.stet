// A link layer that carries short reports from remote strips to a base, by way of meteor trails.

pub module

import ./link/frames
import ./link/inbox
import ./link/modem

pub type StripId = frames.StripId
pub type Level = modem.Level
pub type Rate = modem.Rate
pub type Transmission = modem.Transmission
pub type Reception = modem.Reception
pub type Report = inbox.Report
