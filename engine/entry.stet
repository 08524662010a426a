// An event as one number, which is quick to store, move and compare.

import ./calendar { Stamp }

// From the top, it has the date's stamp, two bits that mark the placing and the release of a hold,
// and a code. That's the kind's code, or the position of the hold's name in its draft.
internal data Entry { bits: u64 }

internal type Code = Int where 0 <= it < 1 << 40

const placed_bit: u64 = 1 << 40
const released_bit: u64 = 1 << 41

internal inline fn Entry.of(stamp: Stamp, code: Code) -> Entry {
  Entry { bits: (u64(stamp) << 42) | u64(code) }
}

internal inline fn Entry.of_hold(stamp: Stamp, name: Code, is_placing: Bool) -> Entry {
  Entry { bits: Entry.of(stamp, name).bits | (if is_placing { placed_bit } else { released_bit }) }
}

internal inline fn Entry.stamp(self) -> Stamp { u32(@bits >> 42) }

internal inline fn Entry.code(self) -> Code { Int(@bits & (placed_bit - 1)) }

internal inline fn Entry.is_hold(self) -> Bool { @bits & (placed_bit | released_bit) != 0 }

internal inline fn Entry.is_placing(self) -> Bool { @bits & placed_bit != 0 }
