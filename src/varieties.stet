// How a trial's varieties compare, which only a breeder may see.
import server/backend { User }
import ../share/comparing { Evidence, is_earlier }
import ../share/variety_names { variety_key }
import ./access
import ./plots { ListedPlot }
import ./state { State }

// `earlier_than` counts other varieties.
pub data Variety { key name: Text, plots: List<ListedPlot>, earlier_than: Int }

// A variety comes before all those that it's earlier than, and any that can't be compared are last.
export query list(user: User, db: State, trial_id: Text) -> List<Variety> {
  claim succeeds == (access.is_breeder(user) and db.trials.row(trial_id) is not none)
  claim if succeeds { are_varieties_of(result, plots.listed(db, user, trial_id)) }
  claim if succeeds { have_right_leads(result) }

  access.check_breeder(user)
  compared(plots.listed(db, user, trial_id))
}

fn compared(listed: [ListedPlot]) -> List<Variety> {
  claim are_varieties_of(result, listed)
  claim have_right_leads(result)

  groups = by_variety(listed)
  evidence = groups.map(group => group.map(plot => plot.evidence))
  varieties = List.filled_by(groups.size, i => Variety {
    name: variety_of(groups[i][0]),
    plots: groups[i],
    earlier_than: evidence.count(theirs => is_earlier(evidence[i], theirs)),
  })

  prove evidence == varieties.map(variety => variety.plots.map(plot => plot.evidence))
  prove have_right_leads(varieties)

  varieties.sorted_by(variety => (lateness(variety), variety_key(variety.name)))
}

// A verdict is about all of a variety's plots, so none may be left out or put with another's.
spec fn are_varieties_of(varieties: [Variety], listed: [ListedPlot]) -> Bool {
  (every plot in listed {
    any variety in varieties { variety.plots.has(plot) }
  })
    and every variety in varieties {
      variety.plots == listed.filter(plot => key_of(plot) == variety_key(variety.name))
    }
}

spec fn have_right_leads(varieties: [Variety]) -> Bool {
  every ours in varieties {
    ours.earlier_than
      == varieties.count(theirs => is_earlier(evidence_in(ours.plots), evidence_in(theirs.plots)))
  }
}

spec fn evidence_in(listed: [ListedPlot]) -> [Evidence] { listed.map(plot => plot.evidence) }

// This only orders the list, and decides nothing.
fn lateness(variety: Variety) -> (Bool, Int, Int) {
  spans = variety.plots.filter_map(plot => plot.evidence.span())
  ends = spans.filter_map(span => span.first_with)
  (spans.is_empty(), spans.size - ends.size, ends.max() else 0)
}

fn by_variety(listed: [ListedPlot]) -> List<List<ListedPlot>> {
  claim every plot in listed {
    any group in result { group.has(plot) }
  }

  claim every group in result {
    not group.is_empty() and group == listed.filter(plot => key_of(plot) == key_of(group[0]))
  }

  listed.group_by(key_of).values()
}

fn key_of(plot: ListedPlot) -> Text { variety_key(variety_of(plot)) }

fn variety_of(plot: ListedPlot) -> Text {
  plot.variety else panic("a breeder sees every plot's variety")
}
