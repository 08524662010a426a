// Calendar arithmetic in 32 bits with no branches or tables, so that it runs in vector lanes.
//
// Time is counted from March 1 of the year -400. That keeps every number positive, and puts each
// leap day at the end of its year.

import time { Date }

// A count of days. It has room for a date past the end of the calendar.
internal type Day = u32

// A date as its count of months, followed by five bits for its day of the month, from 0.
internal type Stamp = u32

// No period is longer than the calendar, which keeps every deadline well within a lane's 32 bits.
internal type Months = u32 where it <= 120_000
internal type Days = u32 where it <= 3_652_425

internal data Length { months: Months = 0, days: Days = 0 }

const day_of_1970 = 865_565
const months_before_year_0 = 4798

internal const last_day: Day = day_of(Date { year: 9999, month: 12, day: 31 })

internal fn day_of(date: Date) -> Day { u32(date.day_number() + day_of_1970) }

internal fn date_of_day(day: Day) -> Date { Date.from_day_number(Int(day) - day_of_1970) }

internal fn stamp_of(date: Date) -> Stamp {
  u32((months_before_year_0 + date.year * 12 + date.month - 1) * 32 + date.day - 1)
}

internal fn date_of_stamp(stamp: Stamp) -> Date {
  months = Int(stamp >> 5) - months_before_year_0
  Date { year: months / 12, month: months % 12 + 1, day: Int(stamp & 31) + 1 }
}

// The last day of a period that runs from `start`. With no length, that's the day of `start`
// itself.
internal inline fn period_end(start: Stamp, length: Length) -> Day {
  month = (start >> 5) + length.months
  min(first_day_of(month) + (start & 31), first_day_of(month + 1) - 1) + length.days
}

inline fn first_day_of(month: u32) -> Day {
  year = month / 12
  year * 365 + year / 4 - year / 100 + year / 400 + (month % 12 * 153 + 2) / 5
}
