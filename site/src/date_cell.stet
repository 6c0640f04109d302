// A table's cell for a date, which is empty if there's none.
import locale
import time

pub view DateCell(date: time.Date?) {
  if date is some(known) { {locale.date(known)} }
}
