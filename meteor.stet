// A link layer that carries short reports from remote strips to a base, by way of meteor trails.

pub module

// No frame, however damaged, may crash a station.
must only panic explicitly

import ./link/base
import ./link/frames
import ./link/inbox
import ./link/modem
import ./link/strip

pub type StripId = frames.StripId
pub type Subject = frames.Subject
pub type Urgency = frames.Urgency
pub type Level = modem.Level
pub type Rate = modem.Rate
pub type Transmission = modem.Transmission
pub type Reception = modem.Reception
pub type Report = inbox.Report
pub type Response = base.Response
pub type Base = base.Base
pub type Strip = strip.Strip
