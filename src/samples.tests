// Values that the tests of several modules start from.
import time { Date }
import ./calendar { Day }

pub fn date(text: Str) -> Date { Date.parse(text) else panic("a test's date is valid") }

pub fn day(text: Str) -> Day { date(text).day_number() }
