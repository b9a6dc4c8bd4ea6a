fn chicago_closing(date: Str, closing_time: Str) -> Text {
  schedule = Schedule {
    local: tzdata.load("America/Chicago") else panic("that's a zone"),
    closing_time: TimeOfDay.parse(closing_time) else panic("that's a time"),
  }

  time.format(schedule.closing_on(Date.parse(date) else panic("that's a date")))
}

test "the court closes by its own clocks, in winter and summer" {
  expect chicago_closing("2027-01-07", "17:00") == "2027-01-07T23:00:00.000Z"
  expect chicago_closing("2027-07-07", "17:00") == "2027-07-07T22:00:00.000Z"
}

test "a closing time that's skipped or repeated comes once" {
  expect chicago_closing("2027-03-14", "02:30") == "2027-03-14T08:30:00.000Z"
  expect chicago_closing("2027-11-07", "01:30") == "2027-11-07T07:30:00.000Z"
}
