// A block holds the histories of up to sixteen files side by side, one in each lane of its rows.
//
// Its files all have one shape, so they run the same machines for the same number of steps, and no
// lane waits for another. A lane with no file holds zeros, and its answer is never read.

internal const lanes = 16

internal type Row = [u32; lanes]

// `events` doesn't count the placing and release of holds, which are kept as `spans`.
internal data Shape { class: Size, events: Size, spans: Size }

// Each event has a row of kinds and then a row of stamps. After those, each span has a row of first
// days and then a row of last days.
internal data Block { shape: Shape, first_row: Size }

internal fn Block.event_row(self, at: Int) -> Int { @first_row + 2 * at }

internal fn Block.span_row(self, at: Int) -> Int { @event_row(@shape.events + at) }

internal fn Block.end_row(self) -> Int { @span_row(@shape.spans) }
