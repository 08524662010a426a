// Works out which files may be destroyed, and what a change of rules would alter.

pub module

import ./engine/history

pub type Event = history.Event
pub type Kind = history.Kind
pub type Hold = history.Hold
pub type Contradiction = history.Contradiction
pub type Conflict = history.Conflict
