// Draws a whole season at random, with two scouts and two breeders reporting, withdrawing,
// moving reports, choosing, flagging and writing off. Each step is taken on the real server and on
// plain_trial.tests, which then have to agree.
import calls { Edit, ExportCall, Seen }
import random
import server/scenarios { TestClient, kill, move_clock, start }
import ../share/comparing { is_held_back, Verdict, verdict_on }
import ../share/days { date_of, Day }
import ../share/flowering { Span, Stage, Status }
import ../share/reporting { Standing }
import ../share/trial_settings { Limit }
import ../share/variety_names { VarietyName }
import ../share/walking { Need }
import ./disputes
import ./history { Version }
import ./losses { ShownStep }
import ./people { invited }
import ./plain_trial { Person, plain_name, PlainPlot, PlainReport, PlainTrial, PlainZone }
import ./plots
import ./reports { ShownReport }
import ./team { february, peas, with_team }
import ./trials { Details }
import ./varieties
import ./walk

with scenarios

const days_in_season = 10
const steps_in_day = 10

// It has a gap in a row, an empty row, and varieties that are spelled in two ways.
const plan = "Avola, Bingo, , Cosmo's-1\n\navola\nCosmo’s–1, Bıngo"

fn planned_plots() -> List<PlainPlot> {
  [
    PlainPlot { number: 101, variety: "Avola" },
    PlainPlot { number: 102, variety: "Bingo" },
    PlainPlot { number: 104, variety: "Cosmo's-1" },
    PlainPlot { number: 301, variety: "avola" },
    PlainPlot { number: 401, variety: "Cosmo’s–1" },
    PlainPlot { number: 402, variety: "Bıngo" },
  ]
}

// When each of those really flowers. Most reports are true, so that verdicts do come about.
const flowering_days = [1, 4, 7, 0, 8, 4]

fn real_day(day: Int) -> Day { february(28).day_number() + 1 + day }

pub data Season {
  id: Text,
  clients: List<TestClient>,  // one for each Person
  model: PlainTrial,
  chance: random.Rng,
  revisions: List<List<Int>>,     // every one that each plot has been shown with, the oldest first
  versions: List<List<Version>>,  // the same, but with one for each flag and write-off too
}

pub fn Season.client(self, person: Person) -> TestClient { @clients[Int(person)] }

fn Season.one_of<T: Copy>(edit self, choices: [T]) -> T { choices[@chance.below(choices.size)] }

// `look` is called after each step, with whether it was the day's last. Lost plots take no
// reports, so a season without them has more disputes and verdicts.
pub fn play_season(seed: Int, has_losses: Bool, look: fn(Season, Bool)) {
  with_team(plan: plan, team => {
    var season = Season {
      id: team.trial,
      clients: [team.ann, team.bo, team.bea, invited("cy", :breeder).0],
      model: PlainTrial { plots: planned_plots(), first_day: -14, limit: 3 },
      chance: random.new(seed),
      revisions: planned_plots().map(plot => [team.plot(plot.number).revision]),
      versions: planned_plots().map(plot => [team.plot(plot.number).version]),
    }

    // Few steps come before the first report, so most accepted changes of zone are these.
    for person in Person.all { season.change_settings(person) }

    for _ in 0..days_in_season {
      for step in 1..=steps_in_day {
        if has_losses and step % 3 == 1 {
          season.take_loss_step()
          look(season, false)
        }

        if step % 4 == 0 {
          season.move_report()
          look(season, false)
        }

        season.take_step()
        look(season, step == steps_in_day)
      }

      move_clock(24h)
      season.model.today += 1
    }
  })
}

// ## The steps. Anyone may try any of them, so many are refused.

fn Season.take_step(edit self) {
  (person, at) = (@one_of(Person.all), @chance.below(@model.plots.size))
  index = @chance.below(@model.plots[at].reports.size + 1)
  roll = if @model.is_closed and @chance.below(3) == 0 { 38 } else { @chance.below(40) }
  match roll {
    0..=19 => @check_in(person, at)
    20..=24 => @withdraw(@model.plots[at].reports.get(index)?.by else person, at, index)
    25 => @withdraw(person, at, index)
    26..=31 => @rule(person, at, index, :upheld)
    32..=34 => @rule(person, at, index, :set_aside)
    35 | 36 => @change_settings(person)
    37 => @correct_variety(person, at)
    38 => @open_or_close(person)
    else => {
      kill()
      start([])
    }
  }
}

fn Season.take_loss_step(edit self) {
  (person, at) = (@one_of([Person.ann, :bea, :cy]), @chance.below(@model.plots.size))
  match @chance.below(12) {
    0..=2 => @flag(person, at)
    3 | 4 => @dismiss(person, @likely(at, plot => plot.is_flagged))
    5..=8 => @write_off(person, @likely(at, plot => plot.may_be_written_off()))
    else => @restore(person, @likely(at, plot => plot.is_lost()))
  }
}

// Mostly finds a plot that suits the step, if there is one.
fn Season.likely(edit self, at: Int, suits: fn(PlainPlot) -> Bool) -> Int {
  if @chance.below(4) == 0 or suits(@model.plots[at]) { return at }
  @model.plots.find_where(suits) else at
}

// Sends the call, and expects the server to take it just if the model does.
fn Season.attempt<T: Owned>(self, person: Person, call: ExportCall<T>, is_allowed: Bool) -> Bool {
  status = @client(person).post_call(call).status()
  expect if is_allowed { status == 200 } else { 400 <= status < 500 }
  is_allowed
}

fn Season.note_revision(edit self, at: Int) {
  plot = @client(:bea).send(Server.reports.of_plot(@id, @model.plots[at].number))
  @revisions[at].push(plot.revision)
  @versions[at].push(plot.version)
}

fn Season.check_in(edit self, person: Person, at: Int) {
  days_ago =
    @one_of([0, 0, 0, 0, 1, 1, 2, 4, -1, @model.today - @model.first_day + @chance.below(2)])
  day = @model.today - days_ago
  truth: Stage = if day >= flowering_days[at] {
    :flowering
  } else {
    @one_of([Stage.not_yet, :close])
  }

  stage = if @chance.below(4) == 0 { @one_of(Stage.all) } else { truth }
  date = if days_ago == 0 and @chance.below(2) == 0 { none } else { some(date_of(real_day(day))) }
  call = Server.reports.check_in(@id, @model.plots[at].number, stage, date, "")
  if @attempt(person, call, @model.takes_report_on(day) and not @model.plots[at].is_lost()) {
    @model.file(at, PlainReport { by: person, day, stage })
    @note_revision(at)
  }
}

fn Season.withdraw(edit self, person: Person, at: Int, index: Int) {
  call = Server.reports.withdraw(@id, @model.plots[at].number, index)
  if @attempt(person, call, @model.may_withdraw(person, @model.plots[at], index)) {
    @model.plots[at].reports[index].standing = :withdrawn
    @note_revision(at)
  }
}

// It's mostly the report's own scout who tries.
fn Season.move_report(edit self) {
  (from, to) = (@chance.below(@model.plots.size), @chance.below(@model.plots.size))
  index = @chance.below(max(@model.plots[from].reports.size, 1))
  report = copy @model.plots[from].reports.get(index)
  person = if report is some(it) and @chance.below(5) > 0 { it.by } else { @one_of(Person.all) }
  is_allowed = @model.may_move(person, @model.plots[from], index)
    and from != to
    and report is some(moved)
    and @model.takes_report_on(moved.day)
    and not @model.plots[to].is_lost()

  call = Server.reports.move(@id, @model.plots[from].number, index, @model.plots[to].number)
  if @attempt(person, call, is_allowed) {
    @model.move_report(from, index, to)
    @note_revision(from)
    @note_revision(to)
  }
}

// Now and then, the ruling comes from a screen that's some changes behind.
fn Season.rule(edit self, person: Person, at: Int, index: Int, standing: Standing) {
  changes_behind = min(@one_of([0, 0, 0, 0, 1, 2]), @revisions[at].size - 1)
  seen = Seen.of(@revisions[at].reversed()[changes_behind])
  number = @model.plots[at].number
  call = if standing == :upheld {
    Server.disputes.choose(@id, number, index, seen)
  } else {
    Server.disputes.set_aside(@id, number, index, seen)
  }

  is_there = @model.plots[at].reports.get(index) is some(report)
    and report.standing is not :withdrawn | :moved(_)
  is_open = is_there and not @model.plots[at].is_lost()
  if @attempt(person, call, person.is_breeder() and changes_behind == 0 and is_open) {
    @model.plots[at].rule(person, index, standing)
    @note_revision(at)
  }
}

fn Season.note_step(edit self, person: Person, at: Int, what: Str) {
  @model.plots[at].log.push("{person.name} {what} on {@model.today}")
  plot = @client(:bea).send(Server.reports.of_plot(@id, @model.plots[at].number))
  @versions[at].push(plot.version)
}

// Returns the version on someone's screen, and whether that's up to date.
fn Season.read(edit self, at: Int) -> (Version, Bool) {
  changes_behind = min(@one_of([0, 0, 0, 0, 0, 1, 2]), @versions[at].size - 1)
  (@versions[at].reversed()[changes_behind], changes_behind == 0)
}

fn Season.flag(edit self, person: Person, at: Int) {
  plot = copy @model.plots[at]
  is_allowed = not (@model.is_closed or plot.is_flagged or plot.is_lost())
  if @attempt(person, Server.losses.flag(@id, plot.number, "Deer"), is_allowed) {
    @model.plots[at].is_flagged = true
    @note_step(person, at, "flagged")
  }
}

fn Season.dismiss(edit self, person: Person, at: Int) {
  (version, is_fresh) = @read(at)
  is_allowed = person.is_breeder() and is_fresh and @model.plots[at].is_flagged
  if @attempt(person, Server.losses.dismiss(@id, Seen.of(version)), is_allowed) {
    @model.plots[at].is_flagged = false
    @note_step(person, at, "dismissed")
  }
}

// Now and then it takes a second plot too, or the same one twice.
fn Season.write_off(edit self, person: Person, first: Int) {
  var places: List<Int> = [first], seen = List<Version>()
  if @chance.below(3) == 0 { places.push(@chance.below(@model.plots.size)) }
  day = @model.today - @one_of([0, 0, 1, 2, 4, 20, -1])
  var is_allowed = person.is_breeder() and @model.takes_loss_on(day) and places.get(1) != first
  for at in places {
    (version, is_fresh) = @read(at)
    seen.push(version)
    is_allowed = is_allowed and is_fresh and @model.plots[at].may_be_written_off()
  }

  call = Server.losses.write_off(@id, Seen.of(seen), date_of(real_day(day)), "Flood")
  if not @attempt(person, call, is_allowed) { return }
  for at in places {
    (@model.plots[at].is_flagged, @model.plots[at].lost_on) = (false, day)
    @note_step(person, at, "wrote off from {day}")
  }
}

fn Season.restore(edit self, person: Person, at: Int) {
  (version, is_fresh) = @read(at)
  is_allowed = person.is_breeder() and is_fresh and @model.plots[at].is_lost()
  if @attempt(person, Server.losses.restore(@id, Seen.of(version)), is_allowed) {
    @model.plots[at].lost_on = none
    @note_step(person, at, "restored")
  }
}

fn Season.details(self, limit: Limit, first_day: Int, zone: PlainZone) -> Details {
  Details { ..peas(), limit, starts_on: date_of(real_day(first_day)), zone: zone.id }
}

fn Season.change_settings(edit self, person: Person) {
  (limit, first_day) = (@chance.below(4) + 1, @one_of([-14, -3, @model.today, @model.today + 1]))
  zone = if @chance.below(2) == 0 { @model.zone } else { @one_of(PlainZone.all) }
  change =
    Edit.of(@details(@model.limit, @model.first_day, @model.zone), @details(limit, first_day, zone))
  is_allowed = person.is_breeder() and @model.may_be_in(zone)
  if @attempt(person, Server.trials.update(@id, change), is_allowed) {
    (@model.limit, @model.first_day) = (limit, first_day)
    @model.change_zone(zone)
  }
}

fn Season.correct_variety(edit self, person: Person, at: Int) {
  names: List<VarietyName> = ["Avola", " BİNGO ", "cosmoʼs−1", "Dido"]
  variety = @one_of(names)
  change = Edit<VarietyName>.of(@model.plots[at].variety, variety)
  call = Server.plots.correct_variety(@id, @model.plots[at].number, change)
  if @attempt(person, call, person.is_breeder()) { @model.plots[at].variety = variety }
}

fn Season.open_or_close(edit self, person: Person) {
  if @attempt(person, Server.trials.set_closed(@id, not @model.is_closed), person.is_breeder()) {
    @model.is_closed = not @model.is_closed
  }
}

// ## What the queries have to say

fn plain_span(span: Span?) -> (Int?, Int?)? {
  known = try span
  (known.last_without.map(day => day - real_day(0)), known.first_with.map(day => day - real_day(0)))
}

fn plain_report(shown: ShownReport) -> PlainReport {
  PlainReport {
    by: Person.from_name(shown.scout) else panic("nobody has that name"),
    day: shown.visit.day - real_day(0),
    stage: shown.visit.stage,
    standing: shown.standing,
    ruled_by: Person.from_name(shown.breeder else ""),
    moved_from: shown.moved_from,
  }
}

fn plain_step(shown: ShownStep) -> Text {
  what: Text = match shown.kind {
    :flagged => "flagged"
    :dismissed => "dismissed"
    :written_off(lost_on) => "wrote off from {lost_on - real_day(0)}"
    :restored => "restored"
  }

  "{shown.by} {what} on {shown.day - real_day(0)}"
}

fn Season.expect_walk(self, days_to_next_walk: Limit) {
  board = @client(:ann).send(Server.walk.board(@id, days_to_next_walk))
  expect board.map(it => it.number) == @model.plots.map(it => it.number)
  for at, plot in @model.plots {
    expect board[at].status == plot.status(@model.limit)
    expect board[at].flag.map(plain_step) == if plot.is_flagged { plot.log.last() } else { none }
    expect board[at].need == @model.need(plot, days_to_next_walk)
    expect board[at].needs_look == @model.needs_look(plot, days_to_next_walk)
    expect board[at].todays_reports.map(plain_report)
      == plot.counted().filter(it => it.day == @model.today)
    earlier = plot.counted().filter(it => it.day < @model.today).sorted_by(it => it.day)
    expect board[at].last_report.map(plain_report) == earlier.last()
  }
}

fn Season.expect_card(self) {
  card = @client(:bo).send(Server.trials.overview(@id))
  expect card.today == real_day(@model.today) and card.zone == @model.zone.id
  expect card.statuses == @model.plots.map(plot => plot.status(@model.limit))
  expect card.plots_to_check == @model.plots.count(plot => @model.needs_look(plot, 1))
  expect card.open_flags == @model.plots.count(plot => plot.is_flagged)
}

fn Season.expect_losses(self) {
  listed = @client(:bea).send(Server.losses.list(@id))
  plain = @model.plots.filter(plot => plot.is_flagged or plot.is_lost())
  expect listed.map(it => (it.plot.number, some(plain_step(it.step))))
    == plain.map(it => (it.number, copy it.log.last()))
}

fn Season.expect_records(self, reader: Person) {
  for plot in @model.plots {
    record = @client(reader).send(Server.reports.of_plot(@id, plot.number))
    expect record.variety == if reader.is_breeder() { some(plot.variety) } else { none }
    expect record.status == plot.status(@model.limit) and plain_span(record.span) == plot.span()
    expect record.reports.map(plain_report) == plot.reports.sorted_by(it => it.day)
    expect record.steps.map(plain_step) == plot.log
    expect record.steps.any(it => it.reason == "Flood")
      == (reader.is_breeder() and plot.log.any(line => line.contains("wrote off")))
    for shown in record.reports {
      expect shown.is_contested == plot.is_contested(shown.index)
      expect shown.may_withdraw == @model.may_withdraw(reader, plot, shown.index)
      expect shown.may_move == @model.may_move(reader, plot, shown.index)
    }
  }
}

// Each choice's preview has to be what making that choice would do.
fn Season.expect_disputes(self) {
  listed = @client(:bea).send(Server.disputes.list(@id))
  disputed = @model.plots.filter(plot => plot.span() is none)
  expect listed.map(it => it.number) == disputed.map(it => it.number)
  for at, plot in disputed {
    contested = List.filled_by(plot.reports.size, i => i).filter(i => plot.is_contested(i))
    expect listed[at].choices.map(it => it.report.index)
      == contested.sorted_by(i => plot.reports[i].day)
    for choice in listed[at].choices {
      var settled = copy plot
      settled.rule(:bea, choice.report.index, :upheld)
      expect plain_report(choice.report) == plot.reports[choice.report.index]
      expect choice.sets_aside == plot.counted().size - settled.counted().size
      expect plain_span(choice.span) == settled.span()
    }
  }
}

fn Season.expect_varieties(self) {
  listed = @client(:cy).send(Server.varieties.list(@id))
  expect listed.map(it => plain_name(it.name)).sorted() == @model.variety_names()
  for place, ours in listed {
    plain = @model.plots_of(ours.name)
    expect ours.plots.map(it => (it.number, plain_span(it.evidence.span())))
      == plain.map(it => (it.number, if it.is_lost() { none } else { it.span() }))
    expect ours.plots.map(it => it.evidence.loss()?.last_alive)
      == plain.map(it => it.last_alive().map(real_day))
    verdicts = listed.map(theirs => @model.verdict(ours.name, theirs.name))
    expect verdicts == listed.map(
      theirs => verdict_on(ours.plots.map(it => it.evidence), theirs.plots.map(it => it.evidence))
    )
    for theirs in listed {
      expect is_held_back(ours.plots.map(it => it.evidence), theirs.plots.map(it => it.evidence))
        == @model.is_held_back(ours.name, theirs.name)
    }

    expect ours.earlier_than == verdicts.count(verdict => verdict == :earlier)
    expect not verdicts[..place].has(:earlier)
  }
}

fn expect_agreement(season: Season, is_evening: Bool) {
  season.expect_walk(1)
  season.expect_disputes()
  season.expect_varieties()
  if is_evening {
    for days_to_next_walk in 2..=5 { season.expect_walk(days_to_next_walk) }
    for reader in Person.all { season.expect_records(reader) }
    season.expect_card()
    season.expect_losses()
  }
}

test "the walk, the disputes and the varieties agree with a plain model all season" (seed: u32) {
  set_time_limit(5m)
  play_season(seed, false, (season, is_evening) => expect_agreement(season, is_evening))
}

test "they agree with it in a season that has flags and write-offs too" (seed: u32) {
  set_time_limit(5m)
  play_season(seed, true, (season, is_evening) => expect_agreement(season, is_evening))
}

// Otherwise the tests above could pass by never getting as far as a verdict or a ruling.
test "a season can meet every need, status, standing and verdict" {
  set_time_limit(5m)
  var needs = Set<Need>(), statuses = Set<Status>()
  var standings = Set<Standing>(), verdicts = Set<Verdict>()
  play_season(2, false, (season, _) => {
    model = season.model
    for plot in model.plots {
      if model.need(plot, 1) is some(need) { needs.add(need) }
      statuses.add(plot.status(model.limit))
      for report in plot.reports { standings.add(report.standing) }
      for other in model.plots { verdicts.add(model.verdict(plot.variety, other.variety)) }
    }
  })

  expect needs.size == Need.all.size and Status.all.all(it => statuses.has(it) == (it != :lost))
  expect [Standing.filed, :withdrawn, :upheld, :set_aside].all(it => standings.has(it))
  expect standings.into_list().any(it => it is :moved(_)) and verdicts.size == Verdict.all.size
}

test "a season with losses can meet every kind of step" {
  set_time_limit(5m)
  var lines = Set<Text>()
  play_season(3, true, (season, _) => {
    for plot in season.model.plots {
      for line in plot.log { lines.add(line) }
    }
  })

  for kind in ["flagged", "dismissed", "wrote off", "restored"] {
    expect lines.into_list().any(line => line.contains(kind))
  }
}
