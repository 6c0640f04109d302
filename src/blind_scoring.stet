// Proves that nothing which a scout reads about a trial depends on what grows in its plots. Nothing
// calls this code, and main.stet only imports it so that it's proved.
import server/backend { Now, User }
import server/private_rows { Private }
import ../share/field { PlotNumber }
import ../share/trial_settings { Limit }
import ../share/variety_names { VarietyName }
import ./disputes { Dispute }
import ./losses { ListedLoss }
import ./plots { ListedPlot }
import ./reports { PlotRecord }
import ./roles { Role }
import ./state { PlotKey, State }
import ./trials { Overview }
import ./varieties { Variety }
import ./walk { BoardPlot }

// Every query that reads a trial, with its arguments. Add a case for each new one.
pub type Query =
  | trial_list
  | overview(trial_id: Text)
  | details(trial_id: Text)
  | plot_list(trial_id: Text)
  | next_free_row(trial_id: Text)
  | plot(trial_id: Text, number: PlotNumber)
  | board(trial_id: Text, days_to_next_walk: Limit)
  | variety_list(trial_id: Text)
  | dispute_list(trial_id: Text)
  | loss_list(trial_id: Text)

type Reply =
  | trial_list(List<Overview>)
  | overview(Overview)
  | details(trials.Details)
  | plot_list(List<ListedPlot>)
  | next_free_row(Int?)
  | plot(PlotRecord)
  | board(List<BoardPlot>)
  | variety_list(List<Variety>)
  | dispute_list(List<Dispute>)
  | loss_list(List<ListedLoss>)

type Outcome<E> = replied(Reply) | refused(E)

fn reply_to(user: User, db: State, now: Now, asked: Query) -> Reply {
  match asked {
    :trial_list => :trial_list(trials.list(user, db, now))
    :overview(id) => :overview(trials.overview(user, db, now, id))
    :details(id) => :details(trials.details(user, db, id))
    :plot_list(id) => :plot_list(plots.list(user, db, id))
    :next_free_row(id) => :next_free_row(plots.next_free_row(user, db, id))
    :plot(id, number) => :plot(reports.of_plot(user, db, id, number))
    :board(id, days) => :board(walk.board(user, db, now, id, days))
    :variety_list(id) => :variety_list(varieties.list(user, db, id))
    :dispute_list(id) => :dispute_list(disputes.list(user, db, id))
    :loss_list(id) => :loss_list(losses.list(user, db, id))
  }
}

fn outcome<E>(ask: fn() -> Reply fails E) -> Outcome<E> {
  :replied(ask() catch refusal { return :refused(refusal) })
}

// `fails nothing` makes sure that refusals are caught, and compared too.
pub fn a_variety_changes_no_reply(
  user: User,
  edit db: State,
  now: Now,
  asked: Query,
  key: PlotKey,
  other_variety: VarietyName,
) -> ProofOnly<Bool> fails nothing {
  claim result

  if user.role != Role.scout.rank() { return proof_only(true) }
  before = outcome(() => reply_to(user, db, now, asked))
  db.varieties.put(key, Private(key.0, other_variety))
  after = outcome(() => reply_to(user, db, now, asked))
  proof_only(identical(before, after))
}
