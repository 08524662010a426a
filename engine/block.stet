// A block holds the histories of up to sixteen files side by side, one in each lane of its rows.
//
// Its files all have one shape, so they run the same machines for the same number of steps, and no
// lane waits for another. A lane with no file holds zeros, and its answer is never read.

import ./calendar { Day, Stamp }

internal const lanes = 16

internal type Row = [u32; lanes]

// One event of each file, and one span on hold of each file. The ranges of a Stamp and a Day are
// what let the kernel do its arithmetic with no tests for overflow.
internal data EventRow { kinds: Row = [0; lanes], stamps: [Stamp; lanes] = [0; lanes] }
internal data SpanRow { firsts: [Day; lanes] = [0; lanes], lasts: [Day; lanes] = [0; lanes] }

// `events` doesn't count the placing and release of holds, which are kept as `spans`.
internal data Shape { class: Size, events: Size, spans: Size }

// Says where a block's rows start in its archive.
internal data Block { shape: Shape, first_event: Size, first_span: Size }
