// Short ways to write dates and events in tests.

import retention { Event, Kind }
import time { Date }

pub fn date(text: Str) -> Date { Date.parse(text) else panic("a test's date is valid") }

pub fn event(on: Str, kind: Kind) -> Event { Event { on: date(on), kind } }
