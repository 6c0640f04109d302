// Draws spans and visits along a line of days.
import ../../share/days { Day }
import ../../share/flowering { Loss, Span, Stage, Status, Visit }
import ./wording { short_date }

const max_ticks = 6

// It has a day to spare at each end, which an open span runs into.
pub data Axis { first: Day, last: Day }

pub fn Axis.covering(days: [Day]) -> Axis? { Axis { first: try days.min(), last: try days.max() } }

fn Axis.percent(self, day: Day) -> F64 {
  (F64(day - @first + 1) * 1000.0 / F64(@last - @first + 2)).round() / 10.0
}

fn Axis.left_of(self, span: Span) -> F64 { span.last_without.map(day => @percent(day)) else 0.0 }
fn Axis.right_of(self, span: Span) -> F64 { span.first_with.map(day => @percent(day)) else 100.0 }

fn Axis.ticks(self) -> List<Day> {
  step = (Int(@last) - @first + 1).ceil_div(max_ticks)
  List.filled_by((@last - @first) / step + 1, i => @first + i * step)
}

pub view Dates(axis: Axis) {
  <div class="dates" aria-hidden="true">
    for day in axis.ticks() {
      <span style.left="{axis.percent(day)}%">{short_date(day)}</span>
    }
  </div>
}

pub view Track(axis: Axis, children: view(), ...div) {
  <div class="track" ...>
    for day in axis.ticks() { <span class="rule" style.left="{axis.percent(day)}%"></span> }
    children()
  </div>
}

pub view Bar(axis: Axis, span: Span, status: Status, label: Str) {
  <span
    class="bar is-{status.name}"
    class.no-beginning={span.last_without is none}
    class.no-end={span.first_with is none}
    style.left="{axis.left_of(span)}%"
    style.width="{axis.right_of(span) - axis.left_of(span)}%"
    role="img"
    aria-label={label}
    data-tip={label}
  ></span>
}

// Stands for a lost plot, at its last visit alive. If it had none, it's hollow and at the edge.
pub view LossMark(axis: Axis, loss: Loss, label: Str) {
  <span
    class="loss-mark is-lost"
    class.unseen={loss.last_alive is none}
    style.left="{loss.last_alive.map(day => axis.percent(day)) else 0.0}%"
    role="img"
    aria-label={label}
    data-tip={label}
  ></span>
}

// Shades a lost plot's days from the loss on.
pub view AfterLoss(axis: Axis, lost_on: Day) {
  <span class="after-loss is-lost" style.left="{axis.percent(lost_on)}%"></span>
}

// Shades the days from where the first of these spans begins to where the last ends, or on to the
// last day that a lost plot was seen `alive`.
pub view Band(axis: Axis, spans: List<Span>, alive: List<Day>) {
  left = spans.map(span => axis.left_of(span)).min() else return
  right =
    (spans.map(span => axis.right_of(span)) + alive.map(day => axis.percent(day))).max() else return

  <span class="band" style.left="{left}%" style.width="{right - left}%"></span>
}

// Visits with flowers are above the line and the others below it, so that a dispute shows.
pub view VisitDot(axis: Axis, visit: Visit) {
  <span class="dot is-{visit.stage.name}" style.left="{axis.percent(visit.day)}%"></span>
}

// Says what each kind of mark on one plot's line stands for.
pub view Key(visits: List<Visit>, status: Status) {
  <ul class="key" aria-label="Key to the timeline">
    for stage in Stage.all if visits.any(visit => visit.stage == stage) {
      <li><span class="key-dot is-{stage.name}"></span>"“{stage.label}” visit"</li>
    }
    match status {
      :lost => <li><span class="key-loss is-lost"></span>"From the day it was lost"</li>
      :disputed => {}
      else => <li>
        <span class="key-bar is-{status.name}"></span>"Span in which it comes into flower"
      </li>
    }
  </ul>
}
