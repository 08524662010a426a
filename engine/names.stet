// Numbers a fixed list of names, and looks them up several times faster than a Map does.
//
// A name is read as four words, with no loop and no branch on its size. Those pick one slot and are
// compared with what's there. Any name that misses is looked up in a Map, so the slots affect only
// the speed.

internal type Names {
  numbers: Map<Text, Size>,
  internal readonly listed: List<Text>,  // For each number.
  prints: List<Print>,                   // For each number.
  slots: List<u32>,                      // Each holds a number.
  hash: Hash,
}
  claim @numbers.size == @listed.size and @prints.size == @listed.size
  claim every number, name in @listed { @numbers.get(name) == number }
  claim every name, number in @numbers { number < @listed.size and @listed[number] == name }
  claim every number, print in @prints { print.size == 0 or is_print_of(print, @listed[number]) }

// A name's size and some of its words, which overlap. They cover every byte of most names.
data Print { size: Size = 0, ends: u64 = 0, first: u64 = 0, middle: u64 = 0, last: u64 = 0 }

const shortest_printed = 4
const longest_covered = 24

data Hash { multiplier: u64, shift: Int where 1 <= it <= 63 }

// With this many slots, and the best of this many hashes, few names share a slot.
const slots_for_each_name = 16
const hashes_tried = 8

// More slots than this wouldn't stay in a cache, and so would be no faster than the Map.
const most_slot_bits = 18

// Names are numbered from 0 in the order that they first appear.
internal fn Names.new(names: [Text]) -> Names {
  claim every name: Text { result.listed.has(name) == names.has(name) }

  var numbers = Map<Text, Size>()
  for at, name in names {
    invariant every number, entry in numbers.entry_list() { entry.value == number }
    invariant every each: Text { numbers.has(each) == names[..at].has(each) }

    if not numbers.has(name) { numbers[name] = numbers.size }
  }

  listed = numbers.keys()
  prints = listed.map(name => if name.size >= shortest_printed { print_of(name) } else { Print {} })
  bits = min((listed.size * slots_for_each_name + 1).bit_width(), most_slot_bits)
  hash = best_hash(prints, bits)
  var slots = List.filled(1 << bits, u32(0))
  for number, print in prints {
    if u32.of(number) is some(short) { slots[hash.slot_of(print)] = short }
  }

  Names { numbers, listed, prints, slots, hash }
}

fn best_hash(prints: [Print], bits: Int) -> Hash {
  var hash = Hash { multiplier: golden_ratio, shift: 64 - bits }, best = hash, most_used = 0
  for _ in 0..hashes_tried {
    var is_used = List.filled(1 << bits, false)
    used = prints.count(print => not replace(edit is_used[hash.slot_of(print)], true))
    if used == prints.size { return hash }
    if used > most_used { (best, most_used) = (hash, used) }
    hash.multiplier = hash.multiplier *% golden_ratio
  }

  best
}

const golden_ratio: u64 = 0x9e37_79b9_7f4a_7c15

internal fn Names.size(self) -> Size { @numbers.size }

internal inline fn Names.number(self, name: Str) -> Size? {
  claim if result is some(number) {
    number < @listed.size and @listed[number] == name
  } else {
    not @listed.has(name)
  }

  if name.size >= shortest_printed {
    print = print_of(name)
    number = @slots[@hash.slot_of(print)]
    if @prints.get(number) is some(known) and is_same(known, print) {
      proof print_covers(print, name, @listed[number])
      if name.size <= longest_covered or @listed[number] == name { return number }
    }
  }

  @numbers.get(name)
}

const blank = [u8(0); 8]

spec fn is_print_of(print: Print, name: [u8]) -> Bool {
  name.size >= shortest_printed
    and print.size == name.size
    and print.ends & 0xffff_ffff == name.load_le32(0)
    and print.ends >> 32 == name.load_le32(name.size - 4)
    and (name.size < 8
      or (print.first == name.load_le64(0)
        and print.middle == name.load_le64((name.size - 8) / 2)
        and print.last == name.load_le64(name.size - 8)))
}

proof fn print_covers(print: Print, a: [u8], b: [u8]) {
  require is_print_of(print, a), is_print_of(print, b)
  claim if a.size <= longest_covered { a == b }
}

inline fn print_of(name: [u8]) -> Print {
  require name.size >= shortest_printed
  claim is_print_of(result, name)

  // The two ends are the whole of a name that's too short for a word.
  long: [u8] = if name.size >= 8 { name } else { blank }
  last = long.size - 8
  Print {
    size: name.size,
    ends: u64(name.load_le32(0)) | (u64(name.load_le32(name.size - 4)) << 32),
    first: long.load_le64(0),
    middle: long.load_le64(last >> 1),
    last: long.load_le64(last),
  }
}

inline fn is_same(a: Print, b: Print) -> Bool {
  claim result == (a == b)

  words = (a.ends ^ b.ends) | (a.first ^ b.first) | (a.middle ^ b.middle) | (a.last ^ b.last)
  words == 0 and a.size == b.size
}

inline fn Hash.slot_of(self, print: Print) -> Int {
  mixed = print.ends +% print.first +% print.last +% print.middle.rotate_left(29)
  Int((mixed *% @multiplier) >> @shift)
}
