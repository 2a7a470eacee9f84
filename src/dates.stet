// The server doesn't know the job's time zone, so it takes any date that's today somewhere.
import time

pub fn earliest_today(now: Moment) -> time.Date { time.date(now - 12h) }

pub fn latest_today(now: Moment) -> time.Date { time.date(now + 14h) }
