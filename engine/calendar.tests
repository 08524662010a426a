import ../tests/dates { date }

test "a date comes back from its day and from its stamp" (on: Date) {
  expect stamp_of_day(day_of(on)) == stamp_of(on) and day_of_stamp(stamp_of(on)) == day_of(on)
  expect date_of_stamp(stamp_of(on)) == on
}

test "a period ends where the standard library says" (start: Date, length: Length) {
  end = period_end(stamp_of(start), length)
  match start.plus_months(length.months)?.plus_days(length.days) {
    some(expected) => { expect end == day_of(expected) }
    none => { expect end > last_day }
  }
}

test "every day of a 400-year cycle has the right end a month later" {
  for start in date("1900-01-01").through(date("2299-12-31")) {
    end = period_end(stamp_of(start), Length { months: 1 })
    expect date_of_stamp(stamp_of_day(end)) == start.plus_months(1)
    expect stamp_of_day(day_of(start)) == stamp_of(start)
  }
}

test "the calendar's two ends are days like any other" {
  for on in [date("0000-01-01"), date("9999-12-31")] {
    expect period_end(stamp_of(on), Length {}) == day_of(on)
  }
}
