// Finds the closing that a new filing, a ruling or a recusal sends its cases to.
import time { Date }
import server/store
import ./schedule { Schedule }
import ./state { Day, DayIndexes, Entry, State }

// Returns the first day that hasn't closed, and adds it if this is its first case.
pub fn book(edit state: State, hours: Schedule, now: Moment) -> Date {
  claim state.lists.count_under(result) == 0

  date = first_open_day(state.days, state.lists, hours, now)
  if not state.days.has(date) { state.days.insert(date, Day(hours.closing_on(date))) }
  date
}

// This is given just two tables, so that secrecy.stet can tell that it reads no dealer.
fn first_open_day(
  days: store.Table<Date, Day, store.InMemory, DayIndexes>,
  lists: store.Table<(Date, Int), Entry>,
  hours: Schedule,
  now: Moment,
) -> Date {
  var date = hours.date_at(now)
  loop {
    day = days.get(date) else Day(hours.closing_on(date))

    // Once its first case is dealt, a day stays closed, even if the clock is set back.
    if now < day.closes_at and lists.count_under(date) == 0 { return date }

    date = date.plus_days(1) else panic("it's before the year 10000")
  }
}
