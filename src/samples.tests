// Short ways to write the values that tests need.
import time { Date, YearMonth }

pub fn date(text: Str) -> Date { Date.parse(text) else panic("a test has a bad date") }

pub fn month(text: Str) -> YearMonth { YearMonth.parse(text) else panic("a test has a bad month") }
