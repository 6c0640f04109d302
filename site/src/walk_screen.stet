// Today's walk, which is a trial's first screen.
import calls
import json { Json }
import storage
import ../../share/days { Day }
import ../../share/field { PlotNumber }
import ../../share/trial_settings { Limit }
import ../../src/trials { Overview }
import ../../src/walk { BoardPlot }
import ./field_map { FieldMap }
import ./flag_dialog { FlagDialog }
import ./route { count_left, stops_of }
import ./trial_frame { TrialFrame }
import ./walk_stop { Stop }
import ./wording { day_count, weekday_date }

const longest_break = 7

// What a scout has chosen for their walk on one of the field's days.
data Choices {
  day: Day,
  next_walk: Limit = 1,
  with_close: Bool = false,
  from_far_end: Bool = false,
}

Choices is Json

view WalkScreen(trial_id: Text) at "/trials/{trial_id}" in TrialFrame {
  live trial = await Server.trials.overview(trial_id)

  // This area is the account's own, and outlasts a sign-out or a browser that's killed.
  live saved = storage.slot("walk/{trial_id}", Choices { day: 0 }, area: :unsent)
  live choices = if @saved.value.day == @trial.today {
    @saved.value
  } else {
    Choices { day: @trial.today }
  }

  // A screen can only await a query whose arguments are in its address.
  live latest = Server.walk.board(trial_id, @choices.next_walk)
  live board = calls.keep_previous(@latest)

  if @latest.failure is some(failure) { <p class="alert warning">{failure.message}</p> }
  if @board.value is some(plots) {
    <Walk
      trial={@trial}
      plots={plots}
      is_stale={@board.is_stale}
      choices={@choices}
      on.choose={@saved.set(value)}
    />
  } else if @latest.failure is none {
    <p class="empty" role="status">"Getting today's walk…"</p>
  }
}

// `is_stale` says that the plots are still those for the break that was chosen before.
view Walk(
  trial: Overview,
  plots: List<BoardPlot>,
  is_stale: Bool,
  choices: Choices,
  on.choose: Choices,
) {
  live close_count = plots.count(plot => plot.need == :close)
  live stops = stops_of(plots, choices.with_close, choices.from_far_end)

  // The dialog isn't in its stop, so that it can still say why if the plot leaves the walk.
  var flagging: PlotNumber? = none

  <div class="with-aside">
    <div class="stack">
      if reason_for_no_walk(trial) is some(reason) {
        <p class="empty">{reason}</p>
      } else {
        <Progress stops={@stops} is_stale={is_stale}/>
        <div class="row options">
          <NextWalk
            days={choices.next_walk}
            limit={trial.limit}
            on.choose={on.choose(Choices { ..choices, next_walk: value })}
          />
          <label>
            <input
              type="checkbox"
              checked={choices.with_close}
              on.change={on.choose(Choices { ..choices, with_close: checked })}
            />
            "Add close plots ({@close_count.with_commas()})"
          </label>
          <label>
            <input
              type="checkbox"
              checked={choices.from_far_end}
              on.change={on.choose(Choices { ..choices, from_far_end: checked })}
            />
            "From the far end"
          </label>
        </div>
        <ol class="stops">
          for plot in @stops {
            <Stop trial={trial} plot={plot} on.flag={@flagging = plot.number}/>
          }
        </ol>
      }
    </div>
    if not plots.is_empty() { <aside><FieldMap trial={trial} plots={plots}/></aside> }
  </div>
  if @flagging is some(number) {
    <FlagDialog trial_id={trial.id} number={number} on.close={@flagging = none}/>
  }
}

fn reason_for_no_walk(trial: Overview) -> Text? {
  if trial.is_closed { return "This trial is closed, so there's nothing to walk." }
  if trial.statuses.is_empty() { return "No plots have been laid out yet." }
  if trial.today < trial.first_day { return "Scouting starts on {weekday_date(trial.first_day)}." }
  none
}

view Progress(stops: List<BoardPlot>, is_stale: Bool) {
  live left = count_left(stops)
  live done = stops.size - @left

  <div class="row">
    <h2 class="headline" aria-live="polite">
      if is_stale {
        "Updating the walk…"
      } else if stops.is_empty() {
        "No plot needs a look today"
      } else if @left == 0 {
        "Today's walk is done"
      } else {
        "{@left.with_noun("plot", "plots")} to check today"
      }
    </h2>
    if not stops.is_empty() {
      <span class="end muted">"{@done.with_commas()} of {stops.size.with_commas()} checked"</span>
    }
  </div>
  if not stops.is_empty() {
    <progress aria-label="Plots checked" max="{stops.size}" value="{@done}"></progress>
  }
}

// A break that's longer than the limit isn't offered, since no walk today could make up for it.
view NextWalk(days: Limit, limit: Limit, on.choose: Limit) {
  <label>
    "Next walk"
    <select value={days} on.change={on.choose(value)}>
      for count in 1..=max(days, min(limit, longest_break)) {
        <option value="{count}">
          if count == 1 { "tomorrow" } else { "in {day_count(count)}" }
        </option>
      }
    </select>
  </label>
}
