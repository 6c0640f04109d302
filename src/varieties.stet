// How a trial's varieties compare, which only a breeder may see.
import unicode
import server/backend { User }
import ../share/comparing { is_earlier }
import ./access
import ./plots { ListedPlot }
import ./state { State }

// `earlier_than` counts other varieties.
pub data Variety { key name: Text, plots: List<ListedPlot>, earlier_than: Int }

// A variety comes before all those that it's earlier than, and any that can't be compared are last.
export query list(user: User, db: State, trial_id: Text) -> List<Variety> {
  access.check_breeder(user)
  groups = by_variety(plots.listed(db, user, trial_id))
  spans = groups.map(group => group.map(plot => plot.span))
  varieties = List.filled_by(groups.size, i => Variety {
    name: variety_of(groups[i][0]),
    plots: groups[i],
    earlier_than: spans.count(theirs => is_earlier(spans[i], theirs)),
  })

  varieties.sorted_by(variety => (lateness(variety), unicode.name_key(variety.name)))
}

// This only orders the list, and decides nothing.
fn lateness(variety: Variety) -> (Bool, Int, Int) {
  spans = variety.plots.filter_map(plot => plot.span)
  ends = spans.filter_map(span => span.first_with)
  (spans.is_empty(), spans.size - ends.size, ends.max() else 0)
}

// Names that differ only in case, or in the spaces around them, are one variety.
fn by_variety(listed: [ListedPlot]) -> List<List<ListedPlot>> {
  var groups = Map<Text, List<ListedPlot>>()
  for plot in listed {
    groups.get_or_insert(unicode.name_key(variety_of(plot)), []).push(plot)
  }

  groups.values()
}

fn variety_of(plot: ListedPlot) -> Text {
  plot.variety else panic("a breeder sees every plot's variety")
}
