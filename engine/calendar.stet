// Calendar arithmetic in 32 bits with no branches or tables, so that it runs in vector lanes.
//
// Time is counted from March 1 of the year -400. That keeps every number positive, and puts each
// leap day at the end of its year.

part proofs/calendar

import time { Date, epoch_day }

// A count of days, which 22 bits can hold for any date.
internal type Day = u32 where it < 1 << 22

// A date as its count of months, followed by five bits for its day of the month, from 0.
internal type Stamp = u32 where it < 1 << 22

// No period is longer than the calendar, which keeps every deadline well within a lane's 32 bits.
internal type Months = u32 where it <= 120_000
internal type Days = u32 where it <= 3_652_425

internal data Length { months: Months = 0, days: Days = 0 }

const day_of_1970 = 865_565
const months_before_year_0 = 4798

internal const last_day: Day = day_of(Date { year: 9999, month: 12, day: 31 })

// The Day of a day that's counted from 1970, as the standard library counts them.
internal spec fn day_from_1970(day: Int) -> Int { day + day_of_1970 }

// The date that a stamp stands for. One that `stamp_of` never gives stands for some date too.
internal spec fn date_at(stamp: Int) -> Date {
  months = (stamp / 32 - months_before_year_0).clamp(0, 119_999)
  (year, month) = (months / 12, months % 12 + 1)
  Date { year, month, day: (stamp % 32 + 1).clamp(1, time.month_length(year, month)) }
}

internal spec fn is_date(stamp: Int) -> Bool { stamp == stamp_of(date_at(stamp)) }

internal spec fn stamp_past_calendar() -> Int { (months_before_year_0 + 120_000) * 32 }

// This day is counted from 1970.
internal spec fn day_at(stamp: Int) -> Int { epoch_day(date_at(stamp)) }

internal spec fn is_stamp_of(stamp: Int, day: Int) -> Bool {
  is_date(stamp) and day_at(stamp) == day
}

// The same day of a later month, or that month's last day, counted from 1970.
internal spec fn months_after(date: Date, count: Int) -> Int {
  months = date.year * 12 + date.month - 1 + count
  (year, month) = (months / 12, months % 12 + 1)
  time.day_number(year, month, min(date.day, time.month_length(year, month))) - 719_468
}

internal fn day_of(date: Date) -> Day { u32(date.day_number() + day_of_1970) }

internal inline fn day_of_stamp(stamp: Stamp) -> Day {
  claim if is_date(stamp) { result == day_from_1970(epoch_day(date_at(stamp))) } by {
    time.day_number_matches_epoch_day(date_at(stamp))
  }

  period_end(stamp, Length {})
}

internal fn stamp_of(date: Date) -> Stamp {
  claim date_at(result) == date

  u32((months_before_year_0 + date.year * 12 + date.month - 1) * 32 + date.day - 1)
}

internal inline fn date_of_stamp(stamp: Stamp) -> Date {
  claim result == date_at(stamp) and is_date(stamp)

  months = (stamp >> 5) - months_before_year_0
  (year, month, day) = (Int(months / 12), Int(months % 12) + 1, Int(stamp & 31) + 1)

  // Making a Date tests its day by a jump on the month, which is seldom predicted. This test takes
  // no such jump, and lets the compiler drop that one for every day but February 29.
  is_long = (month + month / 8) % 2
  if day <= 30 + is_long - 2 * Int(month == 2) { return Date { year, month, day } }
  Date.of(year, month, day) else panic("a stamp is a valid date")
}

// Takes a day up to the year 10,000. It's counted off in centuries, years and months, in turn.
internal inline fn stamp_of_day(day: Day) -> Stamp {
  require day <= last_day + 366
  claim if last_day < day <= last_day + 31 { result == stamp_past_calendar() + day - last_day - 1 }
  claim if day_from_1970(-719_528) <= day <= last_day {
    is_date(result) and day_from_1970(epoch_day(date_at(result))) == day
  }

  century = (day * 4 + 3) / 146_097
  quarter_days = (day * 4 + 3 - century * 146_097) | 3
  year = quarter_days / 1461
  day_of_year = (quarter_days - year * 1461) >> 2
  month = (day_of_year * 2141 + 1305) >> 16
  proof {
    prove quarter_days == (day * 4 + 3 - century * 146_097) / 4 * 4 + 3
    year_of_day(day, century, year, day_of_year)
    stamp_from_march(century * 100 + year, month, day_of_year - days_until(month))
  }

  ((century * 100 + year) * 12 + month) * 32 + day_of_year - ((month * 979 + 18) >> 5)
}

// The last day of a period that runs from `start`, which may be past the end of the calendar. With
// no length, it's the day of `start` itself.
//
// Each multiplication and shift is a division by 12, 100 or 5. Written with `/`, they would need 64
// bits in each lane.
internal inline fn period_end(start: Stamp, length: Length) -> u32 {
  claim if is_date(start) {
    result == day_from_1970(months_after(date_at(start), length.months)) + length.days
  }

  months = (start >> 5) + length.months
  year = ((months >> 2) * 43_691) >> 17
  month = months - year * 12
  century = (year * 5243) >> 19
  days_before_year = year * 365 + (year >> 2) - century + (century >> 2)
  days_before_month = (month * 979 + 18) >> 5

  // Of the years that end a century, only one in four has a leap day.
  is_leap = (if year - century * 100 == 99 { century } else { year }) & 3 == 3
  days_in_year: u32 = if is_leap { 366 } else { 365 }
  days_through_month = min((month * 979 + 997) >> 5, days_in_year)
  proof {
    prove year == months / 12 and century == year / 100
    prove days_before_year == years_in_days(year) and days_in_year == year_length(year)

    if is_date(start) { months_from_march(start, length.months, year, month) }
  }

  days_before_year + min(days_before_month + (start & 31), days_through_month - 1) + length.days
}
