// When the court closes each day.
import settings
import time { Date, TimeOfDay }
import tzdata
import zone { LocalTime, Zone }

pub data Schedule { local: Zone, closing_time: TimeOfDay }

pub fn from_settings() -> Schedule {
  local = settings.parsed("TIME_ZONE", name => tzdata.load(name), "a zone such as America/Chicago")
  closing_time =
    settings.parsed("CLOSING_TIME", text => TimeOfDay.parse(text), "a time such as 17:00")
  Schedule {
    local: local else Zone.new_utc(),
    closing_time: closing_time else TimeOfDay { hour: 17, minute: 0, second: 0, ms: 0 },
  }
}

pub fn Schedule.date_at(self, moment: Moment) -> Date { @local.to_local(moment).date }

// If the clocks skip or repeat the closing time, this is the later reading, so that the court
// never closes early.
pub fn Schedule.closing_on(self, date: Date) -> Moment {
  match @local.to_moment(LocalTime { date, time: @closing_time }) {
    :unique(moment) | :ambiguous(_, moment) | :skipped(_, moment) => moment
  }
}
