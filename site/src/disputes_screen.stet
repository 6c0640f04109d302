// Where a breeder chooses between reports that contradict each other.
import calls
import icons { Icon }
import widgets/toasts
import ../../src/disputes { Choice, Dispute }
import ./report_list { ReportText }
import ./trial_frame { TrialFrame }
import ./wording { plot_title, span_text, visit_text }

view DisputesScreen(trial_id: Text) at "/trials/{trial_id}/disputes" in TrialFrame {
  live open_disputes = await Server.disputes.list(trial_id)

  <hgroup>
    <h2 class="headline">"Which report do you believe?"</h2>
    <p>
      "A plot is left out of comparisons until you choose. Every report is kept, and you can change your mind on the plot's page."
    </p>
  </hgroup>
  if @open_disputes.is_empty() {
    <div class="empty">
      <Icon name={icons.handshake}/><p>"No reports contradict each other."</p>
    </div>
  }
  for dispute in @open_disputes { <DisputeCard trial_id={trial_id} dispute={dispute}/> }
}

view DisputeCard(trial_id: Text, dispute: Dispute) {
  live decision = calls.deciding_on(dispute.revision)

  <div class="card stack">
    <h3>
      <a href="/trials/{trial_id}/plots/{dispute.number}">
        {plot_title(dispute.number, dispute.variety)}
      </a>
    </h3>
    <ul class="choices">
      for group in by_result(dispute.choices) key group[0].report.index {
        choice = nearest_to_flowering(group)
        title = visit_text(choice.report.visit)
        <li class="is-{choice.report.visit.stage.name}">
          <div class="agreeing">
            for it in group key it.report.index { <ReportText report={it.report}/> }
          </div>
          <p class="outcome">{outcome_text(choice)}</p>
          <button
            aria-label="Choose {title} for {dispute.number}"
            on.click={
              await Server.disputes.choose(
                trial_id, dispute.number, choice.report.index, @decision.seen,
              )
              toasts.show("You chose “{title}” for plot {dispute.number}.", kind: :success)
            }
          >
            if group.size == 1 { "Choose this report" } else { "Choose these reports" }
          </button>
        </li>
      }
    </ul>
  </div>
}

// On one side of a dispute, a report sets aside all that a weaker one does. So two that set aside
// as many set aside the same ones.
fn by_result(choices: [Choice]) -> List<List<Choice>> {
  choices.group_by(choice => (choice.report.visit.saw_flowers(), choice.sets_aside)).values()
}

// The choices are in the order of their visits.
fn nearest_to_flowering(group: [Choice]) -> Choice {
  if group[0].report.visit.saw_flowers() { group[0] } else { group[group.size - 1] }
}

fn outcome_text(choice: Choice) -> Text {
  cost = "Sets aside {choice.sets_aside.with_noun("report", "reports")}."
  span = choice.span else return "{cost} Others would still contradict each other."
  "{cost} Result: {span_text(span)}."
}
