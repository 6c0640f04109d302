// When one variety is called earlier than another. A variety is given as its plots' spans, with
// none for each plot that's in dispute.
import ./days { Day }
import ./flowering { Span, span_of, Visit }

pub type Verdict = earlier | later | unclear | not_compared

pub fn verdict_on(ours: [Span?], theirs: [Span?]) -> Verdict {
  claim (result == :earlier) == is_earlier(ours, theirs)
  claim (result == :later) == is_earlier(theirs, ours)

  // So "can't tell" is left for varieties that both have a plot to compare.
  claim (result == :not_compared)
    == ((every plot in ours { plot is none }) or (every plot in theirs { plot is none }))

  if not is_compared(ours) or not is_compared(theirs) { return :not_compared }
  if is_earlier(ours, theirs) {
    :earlier
  } else if is_earlier(theirs, ours) {
    :later
  } else {
    :unclear
  }
}

fn is_compared(plots: [Span?]) -> Bool { plots.any(plot => plot is not none) }

pub fn is_earlier(ours: [Span?], theirs: [Span?]) -> Bool {
  claim result
    == ((any plot in ours { plot is not none })
      and (any plot in theirs { plot is not none })
      and (every our_plot in ours {
        every their_plot in theirs {
          if our_plot is some(our) and their_plot is some(their) {
            our.first_with is some(end)
              and their.last_without is some(beginning)
              and end < beginning
          }
        }
      }))

  is_compared(ours)
    and is_compared(theirs)
    and ours.all(plot => ends_before_all(plot else return true, theirs))
}

// A shared day isn't enough, since nobody knows which plot was seen first that day.
fn ends_before_all(span: Span, plots: [Span?]) -> Bool {
  end = span.first_with else return false
  plots.all(plot => plot is none or (plot?.last_without is some(beginning) and end < beginning))
}

// ## What must never happen

spec fn agree_with(visits: [Visit], flowering_day: Day) -> Bool {
  every visit in visits { visit.saw_flowers() == (visit.day >= flowering_day) }
}

// Take any plot of each variety, and any flowering days that its visits allow. If ours is called
// earlier, then our plot really did flower first.
pub proof fn earlier_means_earlier(
  ours: [Span?],
  theirs: [Span?],
  our_visits: [Visit],
  their_visits: [Visit],
  our_day: Day,
  their_day: Day,
) {
  require ours.has(span_of(our_visits)) and agree_with(our_visits, our_day)
  require theirs.has(span_of(their_visits)) and agree_with(their_visits, their_day)
  claim if is_earlier(ours, theirs) { our_day < their_day }
}

// So the verdicts never go round in a circle.
pub proof fn verdicts_agree(first: [Span?], second: [Span?], third: [Span?]) {
  claim not is_earlier(first, first)
  claim if is_earlier(first, second) and is_earlier(second, third) { is_earlier(first, third) }
}
