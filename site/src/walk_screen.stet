// Today's walk, which is a trial's first screen.
import ../../share/field { PlotNumber }
import ../../share/trial_settings { Limit }
import ../../src/trials { Overview }
import ../../src/walk { BoardPlot }
import ./field_map { FieldMap }
import ./flag_dialog { FlagDialog }
import ./route { count_left, stops_of }
import ./trial_frame { TrialFrame }
import ./walk_stop { Stop }
import ./wording { day_count, weekday_date }

const longest_break = 7

view WalkScreen(
  trial_id: Text,
  edit next_walk: Limit = 1,
  edit with_close: Bool = false,
  edit from_far_end: Bool = false,
) at "/trials/{trial_id}" in TrialFrame {
  live trial = await Server.trials.overview(trial_id)
  live plots = await Server.walk.board(trial_id, @next_walk)
  live close_count = @plots.count(plot => plot.need == :close)
  live stops = stops_of(@plots, @with_close, @from_far_end)

  // The dialog isn't in its stop, so that it can still say why if the plot leaves the walk.
  var flagging: PlotNumber? = none

  <div class="with-aside">
    <div class="stack">
      if reason_for_no_walk(@trial) is some(reason) {
        <p class="empty">{reason}</p>
      } else {
        <Progress stops={@stops}/>
        <div class="row options">
          <NextWalk days={edit @next_walk} limit={@trial.limit}/>
          <label>
            <input type="checkbox" checked={edit @with_close}/>
            "Add close plots ({@close_count.with_commas()})"
          </label>
          <label><input type="checkbox" checked={edit @from_far_end}/>"From the far end"</label>
        </div>
        <ol class="stops">
          for plot in @stops {
            <Stop trial={@trial} plot={plot} on.flag={@flagging = plot.number}/>
          }
        </ol>
      }
    </div>
    if not @plots.is_empty() { <aside><FieldMap trial={@trial} plots={@plots}/></aside> }
  </div>
  if @flagging is some(number) {
    <FlagDialog trial_id={trial_id} number={number} on.close={@flagging = none}/>
  }
}

fn reason_for_no_walk(trial: Overview) -> Text? {
  if trial.is_closed { return "This trial is closed, so there's nothing to walk." }
  if trial.statuses.is_empty() { return "No plots have been laid out yet." }
  if trial.today < trial.first_day { return "Scouting starts on {weekday_date(trial.first_day)}." }
  none
}

view Progress(stops: List<BoardPlot>) {
  live left = count_left(stops)
  live done = stops.size - @left

  <div class="row">
    <h2 class="headline" aria-live="polite">
      if stops.is_empty() {
        "No plot needs a look today"
      } else if @left == 0 {
        "Today's walk is done"
      } else {
        "{@left.with_noun("plot", "plots")} to check today"
      }
    </h2>
    if not stops.is_empty() {
      <span class="end muted">"{@done.with_commas()} of {stops.size.with_commas()} checked"</span>
    }
  </div>
  if not stops.is_empty() {
    <progress aria-label="Plots checked" max="{stops.size}" value="{@done}"></progress>
  }
}

// A break that's longer than the limit isn't offered, since no walk today could make up for it.
view NextWalk(edit days: Limit, limit: Limit) {
  <label>
    "Next walk"
    <select value={edit @days}>
      for count in 1..=max(@days, min(limit, longest_break)) {
        <option value="{count}">
          if count == 1 { "tomorrow" } else { "in {day_count(count)}" }
        </option>
      }
    </select>
  </label>
}
