// When one variety is called earlier than another. A variety is given as its plots' evidence.
import ./days { Day }
import ./flowering { Loss, loss_of, Span, span_of, Visit }

// What one plot brings to a comparison.
pub type Evidence = compared(Span) | disputed | lost(Loss)

pub fn evidence_of(visits: [Visit], lost_on: Day?) -> Evidence {
  claim result.loss() == lost_on.map(day => loss_of(visits, day))
  claim result.span() == if lost_on is none { span_of(visits) } else { none }

  if lost_on is some(day) { return :lost(loss_of(visits, day)) }
  :compared(span_of(visits) else return :disputed)
}

pub fn Evidence.span(self) -> Span? {
  if self is :compared(span) { span } else { none }
}

pub fn Evidence.loss(self) -> Loss? {
  if self is :lost(loss) { loss } else { none }
}

pub type Verdict = earlier | later | unclear | not_compared

pub fn verdict_on(ours: [Evidence], theirs: [Evidence]) -> Verdict {
  claim (result == :earlier) == is_earlier(ours, theirs)
  claim (result == :later) == is_earlier(theirs, ours)

  // So "can't tell" is left for varieties that both have a plot to compare.
  claim (result == :not_compared)
    == ((every plot in ours { plot is :disputed | :lost(_) })
      or (every plot in theirs { plot is :disputed | :lost(_) }))

  if not is_compared(ours) or not is_compared(theirs) { return :not_compared }
  if is_earlier(ours, theirs) {
    :earlier
  } else if is_earlier(theirs, ours) {
    :later
  } else {
    :unclear
  }
}

fn is_compared(plots: [Evidence]) -> Bool { plots.any(plot => plot is :compared(_)) }

pub fn is_earlier(ours: [Evidence], theirs: [Evidence]) -> Bool {
  claim result
    == (have_earlier_spans(ours, theirs) and every our_plot in ours {
      every their_plot in theirs {
        if our_plot is :lost(loss)
            and loss.last_alive is some(alive)
            and their_plot is :compared(their) {
          their.last_without is some(beginning) and alive < beginning
        }
      }
    })

  is_compared(ours) and is_compared(theirs) and ours.all(plot => is_clear_of(plot, theirs))
}

spec fn have_earlier_spans(ours: [Evidence], theirs: [Evidence]) -> Bool {
  (any plot in ours { plot is :compared(_) })
    and (any plot in theirs { plot is :compared(_) })
    and every our_plot in ours {
      every their_plot in theirs {
        if our_plot is :compared(our) and their_plot is :compared(their) {
          our.first_with is some(end) and their.last_without is some(beginning) and end < beginning
        }
      }
    }
}

// Whether our lost plots are all that keeps us from being earlier.
pub fn is_held_back(ours: [Evidence], theirs: [Evidence]) -> Bool {
  claim result == (have_earlier_spans(ours, theirs) and not is_earlier(ours, theirs))

  not is_earlier(ours, theirs) and is_earlier(ours.filter(plot => plot is not :lost(_)), theirs)
}

// Whether this plot lets its variety be earlier than theirs.
pub fn is_clear_of(plot: Evidence, theirs: [Evidence]) -> Bool {
  match plot {
    :compared(span) => is_before_all(span.first_with else return false, theirs)
    :lost(loss) => is_before_all(loss.last_alive else return true, theirs)
    :disputed => true
  }
}

// A shared day isn't enough, since nobody knows which plot was seen first that day.
fn is_before_all(day: Day, plots: [Evidence]) -> Bool {
  plots.all(plot => {
    :compared(span) = plot else return true
    span.last_without is some(beginning) and day < beginning
  })
}

// ## What must never happen

spec fn agree_with(visits: [Visit], flowering_day: Day) -> Bool {
  every visit in visits { visit.saw_flowers() == (visit.day >= flowering_day) }
}

// Take any plot of each variety that isn't lost, and any flowering days that its visits allow. If
// ours is called earlier, then our plot really did flower first.
pub proof fn earlier_means_earlier(
  ours: [Evidence],
  theirs: [Evidence],
  our_visits: [Visit],
  their_visits: [Visit],
  our_day: Day,
  their_day: Day,
) {
  require ours.has(evidence_of(our_visits, none)) and agree_with(our_visits, our_day)
  require theirs.has(evidence_of(their_visits, none)) and agree_with(their_visits, their_day)
  claim if is_earlier(ours, theirs) { our_day < their_day }
}

// A write-off can't hide that our plot was still alive, and bare, once a span of theirs had begun.
pub proof fn a_lost_plot_is_not_forgotten(
  ours: [Evidence],
  theirs: [Evidence],
  our_visits: [Visit],
  lost_on: Day,
  alive: Visit,
  their_span: Span,
) {
  require ours.has(evidence_of(our_visits, lost_on)) and theirs.has(:compared(their_span))
  require our_visits.has(alive) and alive.day < lost_on and not alive.saw_flowers()
  require their_span.last_without is none
    or (their_span.last_without is some(day) and day <= alive.day)
  claim not is_earlier(ours, theirs)
}

pub proof fn a_lost_plot_never_stops_being_later(ours: [Evidence], theirs: [Evidence]) {
  claim is_earlier(theirs, ours) == is_earlier(theirs, ours.filter(plot => plot is not :lost(_)))
}

// So the verdicts never go round in a circle.
pub proof fn verdicts_agree(first: [Evidence], second: [Evidence], third: [Evidence]) {
  claim not is_earlier(first, first)
  claim if is_earlier(first, second) and is_earlier(second, third) { is_earlier(first, third) }
}
