// An offer's deadline and a reservation's last day are days at the school, wherever the server or
// the reader may be.
import time

// Dubai is four hours ahead of UTC all year.
pub fn school_day(now: Moment) -> time.Date { time.date(now + 4h) }

pub fn usual_deadline(now: Moment) -> time.Date { school_day(now + 24h * 7) }
pub fn usual_last_day(now: Moment) -> time.Date { school_day(now + 24h * 30) }

// A later date than this is taken for a slip in typing the year.
pub fn latest_date(now: Moment) -> time.Date { school_day(now + 24h * 365) }
