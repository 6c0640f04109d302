// The plots whose reports contradict each other, and a breeder's choices between those.
import calls { Seen }
import server/backend { User }
import ../share/field { PlotNumber }
import ../share/flowering { Span, span_of }
import ./access
import ./history { History }
import ./reports { ShownReport }
import ./state { PlotKey, State, Trial }

// A contradicted report, and what choosing it would do. `span` is none if other reports would still
// contradict each other.
pub data Choice { report: ShownReport, sets_aside: Int, span: Span? }

pub data Dispute { key number: PlotNumber, variety: Text?, choices: List<Choice>, revision: Int }

export query list(user: User, db: State, trial_id: Text) -> List<Dispute> {
  // Every plot that's left out of comparisons is put before the breeder, and no other is.
  claim succeeds == (access.is_breeder(user) and db.trials.row(trial_id) is not none)
  claim if succeeds {
    disputed =
      access.plots(db, user, trial_id).filter(((_, plot)) => span_of(plot.visits()) is none)
    result.size == disputed.size
      and every i, (key, plot) in disputed { result[i].number == key.1 and offers(result[i], plot) }
  }

  trial = access.trial_to_manage(db, user, trial_id)
  access.plots(db, user, trial_id)
    .filter(((_, plot)) => span_of(plot.visits()) is none)
    .map(((key, plot)) => dispute_of(db, user, trial, key, plot))
}

// The choices are the reports that are contradicted at this revision, each with its own visit.
spec fn offers(dispute: Dispute, plot: History) -> Bool {
  are_as_filed = every choice in dispute.choices {
    plot.reports.get(choice.report.index)?.visit == choice.report.visit
  }

  are_as_filed and dispute.revision == plot.revision and every index, report in plot.reports {
    plot.is_contested(report) == (any choice in dispute.choices { choice.report.index == index })
  }
}

fn dispute_of(db: State, user: User, trial: Trial, key: PlotKey, plot: History) -> Dispute {
  claim succeeds and result.number == key.1 and offers(result, plot)

  visits = plot.visits()
  contested = plot.counted_indexes().filter(index => plot.is_contested(plot.reports[index]))
  choices = contested.map(index => {
    kept = visits.filter(visit => not visit.contradicts(plot.reports[index].visit))
    Choice {
      report: reports.shown(db, user, trial, plot, index),
      sets_aside: visits.size - kept.size,
      span: span_of(kept),
    }
  })

  Dispute {
    number: key.1,
    variety: access.variety(db, user, key),
    choices,
    revision: plot.revision,
  }
}

// Keeps this report, and sets aside those that contradict it.
export mutation choose(
  user: User,
  edit db: State,
  trial_id: Text,
  number: PlotNumber,
  index: Int,
  revision: Seen<Int>,
) {
  spec key = (trial_id, number)
  claim succeeds == may_rule(user, (old db).plots.row(key), index, revision.value)
  claim if succeeds {
    db.plots.differs_only_at((old db).plots, key)
      and (old db).plots.row(key) is some(was)
      and db.plots.row(key) is some(new)
      and new.is_choice_of(was, index, user.id)
  }

  var plot = access.plot_to_manage(db, user, (trial_id, number))
  plot.check_not_lost(number)
  plot.uphold(index, user.id, revision)
  db.plots.put((trial_id, number), plot)
}

// For a report that's known to be wrong, even if nothing contradicts it.
export mutation set_aside(
  user: User,
  edit db: State,
  trial_id: Text,
  number: PlotNumber,
  index: Int,
  revision: Seen<Int>,
) {
  spec key = (trial_id, number)
  claim succeeds == may_rule(user, (old db).plots.row(key), index, revision.value)
  claim if succeeds {
    db.plots.differs_only_at((old db).plots, key)
      and (old db).plots.row(key) is some(was)
      and db.plots.row(key) is some(new)
      and new.is_setting_aside_of(was, index, user.id)
  }

  var plot = access.plot_to_manage(db, user, (trial_id, number))
  plot.check_not_lost(number)
  plot.set_aside(index, user.id, revision)
  db.plots.put((trial_id, number), plot)
}

spec fn may_rule(user: User, plot: History?, index: Int, seen_revision: Int) -> Bool {
  access.is_breeder(user)
    and plot is some(history)
    and not history.is_lost()
    and history.may_rule_on(index, seen_revision)
}
