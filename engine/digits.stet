// Writes dates and counts as the standard library does, but from tables and with no Text of their
// own.

import time { Date }

const years: List<[Ascii; 4]> =
  List.filled_by(10_000, n => [digit(n / 1000), digit(n / 100), digit(n / 10), digit(n)])

// Each is like "-03-15", and is at 32 times its month plus its day.
const months_and_days: List<[Ascii; 6]> = List.filled_by(13 * 32, n => {
  (month, day) = (n / 32, n % 32)
  ['-', digit(month / 10), digit(month), '-', digit(day / 10), digit(day)]
})

fn digit(n: Size) -> Ascii { u8(n % 10) + '0' }

internal inline fn add_date(edit out: Text, date: Date) {
  out.add(years[date.year].as_str())
  out.add(months_and_days[date.month * 32 + date.day].as_str())
}

// Writes a count with its commas, and then the noun, which gets an "s" unless the count is 1.
internal inline fn add_count(edit out: Text, count: Int, noun: Str) {
  if 0 <= count < 10 {
    out.push(digit(count))
  } else if 10 <= count < 100 {
    out.add(years[count][2..].as_str())
  } else if 100 <= count < 1000 {
    out.add(years[count][1..].as_str())
  } else if 1000 <= count < 10_000 {
    out.push(years[count][0])
    out.push(',')
    out.add(years[count][1..].as_str())
  } else {
    out.add(count.with_commas())
  }

  out.add(noun)
  if count != 1 { out.push('s') }
}
