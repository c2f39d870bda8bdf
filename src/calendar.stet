// Billing goes by whole days, in UTC.
import time { Date }

pub fn today() -> Date { time.date(Clock.now()) }
