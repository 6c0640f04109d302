// Visits are kept by the day. A Day is a number, so that a span's width is a subtraction.
import time

pub type Day = time.DayNumber

pub fn date_of(day: Day) -> time.Date { time.Date.from_day_number(day) }
