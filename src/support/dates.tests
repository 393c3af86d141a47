// Dates and times, written as text.
import time { Date }
import ../terms { Term }

pub fn day(text: Str) -> Date { Date.parse(text) else panic("not a date") }
pub fn moment(text: Str) -> Moment { time.parse(text) else panic("not a time") }
pub fn ended(text: Str) -> Term { :ended(day(text)) }
