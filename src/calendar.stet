// Every date in this service is a day in Uganda.
import time { Date }

const ahead_of_utc = 3h  // East Africa Time has no daylight saving.

pub fn date_at(moment: Moment) -> Date { time.date(moment + ahead_of_utc) }

expect date_at(Moment.epoch() + 21h - 1ms).day == 1
expect date_at(Moment.epoch() + 21h).day == 2
