// How the screens put days and spans into words.
import locale
import ../../share/days { date_of, Day }

pub fn day_count(count: Int) -> Text { count.with_noun("day", "days") }

pub fn short_date(day: Day) -> Text { locale.date(date_of(day), :month_and_day) }

pub fn long_date(day: Day) -> Text { "{locale.date(date_of(day), :weekday)}, {short_date(day)}" }
