// A plot's flags and write-offs. Only the latest step is in force, so a plot has one open flag at
// most, and a write-off closes it.
part of history

pub type Reason = Text
  where not it.is_blank() and it.char_count() <= 300, "Give a reason of up to 300 characters."

// A write-off's reason may name a variety, so only `access.write_off_reason` can look inside it.
pub type Action =
  | flagged(reason: Reason)
  | dismissed
  | written_off(lost_on: Day, reason: Private<Reason>)
  | restored

// Who took a step, and when. `day` is the field's.
pub data Stamp { user_id: Text, day: Day, at: Moment }

pub data Step { action: Action, stamp: Stamp }

// Stands for all of a plot's reports and steps, as they were when a breeder read them.
pub data Version { number: PlotNumber, revision: Int, step_count: Int }

pub fn History.has_open_flag(self) -> Bool { @steps.last()?.action is some(:flagged(_)) }

pub fn History.flagged_on(self) -> Day? {
  if @has_open_flag() { @steps.last()?.stamp.day } else { none }
}

// This is none unless the plot has been written off, and not restored.
pub fn History.lost_on(self) -> Day? {
  if @steps.last()?.action is some(:written_off(day, _)) { day } else { none }
}

pub fn History.is_lost(self) -> Bool { @lost_on() is not none }

pub fn History.check_not_lost(self, number: PlotNumber) {
  if @is_lost() { fail calls.invalid("Plot {number} has been written off.") }
}

pub fn History.has_flowers(self) -> Bool {
  // The rules and the code both call this, so their proofs wouldn't notice a mistake in it.
  claim result == (any visit in @visits() { visit.stage == :flowering })

  @reports.any(report => report.counts() and report.visit.saw_flowers())
}

pub fn History.version(self, number: PlotNumber) -> Version {
  Version { number, revision: @revision, step_count: @steps.size }
}

pub fn History.flag(edit self, number: PlotNumber, reason: Reason, stamp: Stamp) {
  claim succeeds == not ((old self).has_open_flag() or (old self).is_lost())
  claim if fails { self == old self } else { @adds_step_to(old self, :flagged(reason), stamp) }
  claim if succeeds { @flagged_on() == stamp.day and not @is_lost() }

  @check_not_lost(number)
  if @has_open_flag() {
    fail calls.invalid("Plot {number} has already been flagged.")
  }

  @steps.push(Step { action: :flagged(reason), stamp })
}

pub fn History.dismiss_flag(edit self, seen: Seen<Version>, stamp: Stamp) {
  claim succeeds == ((old self).is_at(seen.value) and (old self).has_open_flag())
  claim if fails { self == old self } else { @adds_step_to(old self, :dismissed, stamp) }
  claim if succeeds { not @has_open_flag() and not @is_lost() }

  @check_seen(seen.value)
  if not @has_open_flag() {
    fail calls.invalid("Plot {seen.value.number} has no open flag.")
  }

  @steps.push(Step { action: :dismissed, stamp })
}

// Several plots are written off at once, and this one is at `index` among those that were seen.
pub fn History.write_off(
  edit self,
  seen: Seen<List<Version>>,
  index: Int,
  lost_on: Day,
  reason: Private<Reason>,
  stamp: Stamp,
) {
  proved require 0 <= index < seen.value.size
  spec action = Action.written_off(lost_on, reason)
  claim succeeds == (old self).may_be_written_off(seen.value[index])
  claim if fails { self == old self } else { @adds_step_to(old self, action, stamp) }
  claim if succeeds { @lost_on() == lost_on and not @has_open_flag() }

  number = seen.value[index].number
  @check_not_lost(number)
  @check_seen(seen.value[index])
  if @has_flowers() {
    fail calls.invalid(
      "Plot {number} has a “Flowering” report that counts, so it can't be written off."
    )
  }

  @steps.push(Step { action: :written_off(lost_on, reason), stamp })
}

pub fn History.restore(edit self, seen: Seen<Version>, stamp: Stamp) {
  claim succeeds == ((old self).is_at(seen.value) and (old self).is_lost())
  claim if fails { self == old self } else { @adds_step_to(old self, :restored, stamp) }
  claim if succeeds { not @has_open_flag() and not @is_lost() }

  @check_seen(seen.value)
  if not @is_lost() {
    fail calls.invalid("Plot {seen.value.number} isn't written off.")
  }

  @steps.push(Step { action: :restored, stamp })
}

// `Seen.check_unchanged` would refuse a list whole, without naming the plot that had changed.
fn History.check_seen(self, seen: Version) {
  if seen == @version(seen.number) { return }
  message = "Plot {seen.number} has changed since you looked. Read it again before you decide."
  fail calls.invalid(message).with_code("changed_elsewhere")
}

// ## What each change does, for the claims here and on the mutations

// Steps are only ever added (`State.rules`), so their number stands for them.
pub spec fn History.is_at(self, seen: Version) -> Bool {
  seen.revision == @revision and seen.step_count == @steps.size
}

pub spec fn History.may_be_written_off(self, seen: Version) -> Bool {
  @is_at(seen) and not @is_lost() and not @has_flowers()
}

pub spec fn History.adds_step_to(self, was: History, action: Action, stamp: Stamp) -> Bool {
  @reports == was.reports
    and @revision == was.revision
    and @steps == was.steps + [Step { action, stamp }]
}
