// A file's dated events, as a caller gives them and as verdicts report them.

import time { Date }

pub type Kind =
  | opened
  | closed
  | reopened
  | complaint
  | other(Text)        // One of the caller's own, such as "repaid".
  | hold_placed(Text)  // The text names the hold, and only a release with that name ends it.
  | hold_released(Text)

pub data Event { on: Date, kind: Kind }

pub data Hold { name: Text, since: Date }

// Why an event can't follow the ones before it.
pub type Conflict = already_in_use | already_closed | not_closed | already_held | not_held

// A history's first contradiction, and the holds that the whole history leaves open, oldest first.
// Here a hold is open if it was placed more often than released, or if its latest event is a
// placing.
pub data Contradiction { event: Event, conflict: Conflict, holds: List<Hold> = [] }
