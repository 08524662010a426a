// Numbers a fixed list of names, and looks them up several times faster than a Map does.
//
// A name of ordinary length is read as four words, with no loop and no branch on its size. Those
// pick one slot and are compared with what's there. Any name that misses is looked up in a Map, so
// the slots affect only the speed.

import hint

internal type Names {
  numbers: Map<Text, Size>,
  prints: List<Print>,  // For each number.
  slots: List<u32>,     // Each holds a number.
}

// A name's size and overlapping words that cover all its bytes, so equal prints mean equal names.
data Print { size: Size = 0, ends: u64 = 0, first: u64 = 0, second: u64 = 0, third: u64 = 0 }

// With this many, few names share a slot.
const slots_for_each_name = 32

// Names are numbered from 0 in the order that they first appear.
internal fn Names.new(names: [Text]) -> Names {
  var numbers = Map<Text, Size>(), prints = List<Print>()
  var slots = List.filled(names.size * slots_for_each_name + 1, u32(0))
  for name in names {
    if numbers.has(name) { continue }
    numbers[name] = prints.size
    print = if has_print(name) { print_of(name) } else { Print {} }
    if u32.of(prints.size) is some(number) { slots[slot_of(print, slots.size)] = number }
    prints.push(print)
  }

  Names { numbers, prints, slots }
}

internal fn Names.size(self) -> Size { @numbers.size }

internal inline fn Names.number(self, name: Str) -> Size? {
  if has_print(name) {
    print = print_of(name)
    number = @slots[slot_of(print, @slots.size)]
    if @prints.get(number) is some(known) and is_same(known, print) { return number }
  }

  hint.cold_path()
  @number_in_map(name)
}

fn Names.number_in_map(self, name: Str) -> Size? {
  hint.no_inline()

  @numbers.get(name)
}

inline fn has_print(name: [u8]) -> Bool { 4 <= name.size <= 32 }

const blank = [u8(0); 8]

inline fn print_of(name: [u8]) -> Print {
  require has_print(name)

  // The two ends are the whole of a name that's too short for a word.
  middle: [u8] = if name.size >= 8 { name } else { blank }
  last = middle.size - 8
  Print {
    size: name.size,
    ends: u64(name.load_le32(0)) | (u64(name.load_le32(name.size - 4)) << 32),
    first: middle.load_le64(min(4, last)),
    second: middle.load_le64(min(12, last)),
    third: middle.load_le64(min(20, last)),
  }
}

inline fn is_same(a: Print, b: Print) -> Bool {
  words = (a.ends ^ b.ends) | (a.first ^ b.first) | (a.second ^ b.second) | (a.third ^ b.third)
  words == 0 and a.size == b.size
}

inline fn slot_of(print: Print, slot_count: Size) -> Int {
  mixed = print.ends +% print.first.rotate_left(21) +% (print.second +% print.third).rotate_left(42)
  Int((mixed *% 0x9e37_79b9_7f4a_7c15).mul_high(u64(slot_count)))
}
