test "a date is written as the standard library writes it" (date: Date) {
  var out = ""
  add_date(edit out, date)
  expect out == "{date}"
}

test "a count is written as the standard library writes it" {
  for count in -2..10_002 {
    var out = ""
    add_count(edit out, count, " day")
    expect out == count.with_noun("day", "days")
  }
}
