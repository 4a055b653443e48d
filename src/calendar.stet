// The day by which facts are judged, which is in UTC.
import time { Date }

pub fn today() -> Date { time.date(Clock.now()) }
