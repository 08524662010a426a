part of calendar

internal proof fn months_only_go_forward(date: Date, count: Size) {
  claim months_after(date, count) >= epoch_day(date)

  time.day_number_matches_epoch_day(date)
}

// So the months are counted as the standard library counts them, wherever it has an answer.
pub proof fn months_match_the_library(date: Date, count: Int) {
  claim if date.plus_months(count) is some(later) { months_after(date, count) == epoch_day(later) }

  if date.plus_months(count) is some(later) { time.day_number_matches_epoch_day(later) }
}

// The rest is about years that begin in March, and months that are counted from it.

spec fn years_in_days(years: Int) -> Int { years * 365 + years / 4 - years / 100 + years / 400 }

spec fn year_length(year: Int) -> Int {
  if year % 4 == 3 and (year % 100 != 99 or year % 400 == 399) { 366 } else { 365 }
}

spec fn days_until(month: Int) -> Int { (153 * month + 2) / 5 }

spec fn march_month_length(year: Int, month: Int) -> Int {
  min(days_until(month + 1), year_length(year)) - days_until(month)
}

proof fn in_the_calendar(year: Int, month: Int, day: Int) {
  require 0 <= month < 12, year * 12 + month >= months_before_year_0

  spec months = year * 12 + month - months_before_year_0
  claim march_month_length(year, month) == time.month_length(months / 12, months % 12 + 1)
  claim years_in_days(year) + days_until(month) + day
    == day_from_1970(time.day_number(months / 12, months % 12 + 1, day + 1) - 719_468)
}

proof fn months_from_march(start: Stamp, count: Months, year: Int, month: Int) {
  require is_date(start), 0 <= month < 12, year * 12 + month == start / 32 + count
  claim day_from_1970(months_after(date_at(start), count))
    == years_in_days(year)
      + days_until(month)
      + min(start % 32, march_month_length(year, month) - 1)
}

proof fn year_of_day(day: Int, century: Int, year: Int, day_of_year: Int) {
  spec quarter_days = (day * 4 + 3 - century * 146_097) / 4 * 4 + 3

  require day >= 0, century == (day * 4 + 3) / 146_097, year == quarter_days / 1461
  require day_of_year == (quarter_days - year * 1461) / 4

  claim 0 <= day_of_year < year_length(century * 100 + year)
  claim day == years_in_days(century * 100 + year) + day_of_year

  prove 0 <= year < 100
}

proof fn stamp_from_march(year: Int, month: Int, day: Int) {
  require year >= 0, 0 <= month < 12, 0 <= day < march_month_length(year, month)

  spec (stamp, count) =
    ((year * 12 + month) * 32 + day, years_in_days(year) + days_until(month) + day)
  claim if day_from_1970(-719_528) <= count <= last_day {
    is_date(stamp) and day_from_1970(epoch_day(date_at(stamp))) == count
  } by {
    in_the_calendar(year, month, day)
    time.day_number_matches_epoch_day(date_at(stamp))
  }
}
