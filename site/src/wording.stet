// How the screens put days and spans into words.
import locale
import ../../share/days { date_of, Day }
import ../../share/field { PlotNumber }
import ../../share/flowering { Loss, Span, Visit }

pub fn day_count(count: Int) -> Text { count.with_noun("day", "days") }

pub fn short_date(day: Day) -> Text { locale.date(date_of(day), :month_and_day) }

pub fn full_date(day: Day) -> Text { locale.date(date_of(day)) }

pub fn weekday_date(day: Day) -> Text { "{locale.date(date_of(day), :weekday)}, {short_date(day)}" }

pub fn span_text(span: Span) -> Text {
  match (span.last_without, span.first_with) {
    (some(from), some(to)) => "{short_date(from)} to {short_date(to)} ({day_count(to - from)})"
    (some(from), none) => "No flowers as of {short_date(from)}"
    (none, some(to)) => "Already in flower on {short_date(to)}"
    (none, none) => "No visits yet"
  }
}

pub fn loss_text(loss: Loss) -> Text {
  lost = "Lost on {short_date(loss.lost_on)}"
  day = loss.last_alive else return "{lost}, with no visit before that"
  "{lost}, last seen alive on {short_date(day)}"
}

// Such as "plot 103", or "plots 103 and 104".
pub fn plot_list(numbers: [PlotNumber]) -> Text {
  noun = if numbers.size == 1 { "plot" } else { "plots" }
  "{noun} {locale.list(numbers.map(number => Text("{number}")))}"
}

pub fn visit_text(visit: Visit) -> Text { "{visit.stage.label} on {short_date(visit.day)}" }

pub fn plot_title(number: PlotNumber, variety: Text?) -> Text {
  if variety is some(name) { "Plot {number} · {name}" } else { "Plot {number}" }
}
