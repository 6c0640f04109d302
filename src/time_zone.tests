// A trial's time zone is fixed by its first report, flag or write-off.
import calls { Edit, Seen }
import tasks
import test_tabs { BrowserTab, css }
import server/scenarios { becomes_true, move_clock, TestClient, wait }
import ../share/days { date_of }
import ../share/field { PlotNumber }
import ./account { signed_in }
import ./disputes
import ./losses
import ./plots
import ./reports
import ./sample
import ./team { february, peas, tap_call, Team, with_team }
import ./trials { Details }

with scenarios, test_tabs

const too_late = "The time zone can't be changed once a trial has reports."

// It's 06:00 on March 1 in UTC, the trial's zone, and 20:00 on February 28 in Honolulu.
fn at_six(scene: fn(Team)) {
  with_team(plan: "Avola, Bingo", team => {
    move_clock(-3h)
    scene(team)
  })
}

fn settings(team: Team) -> Details { team.bea.send(Server.trials.details(team.trial)) }

fn change_zone(team: Team, breeder: TestClient, zone: Text?) {
  saved = settings(team)
  _ = breeder.send(Server.trials.update(team.trial, Edit.of(saved, Details { ..saved, zone })))
}

fn dates(team: Team, number: PlotNumber) -> Text {
  team.plot(number).reports.map(report => Text("{date_of(report.visit.day)}")).join(" ")
}

test "a change of zone between two taps can't make a variety look earlier" {
  at_six(team => {
    team.tap(team.ann, 102, :not_yet)
    expect change_zone(team, team.bea, "Pacific/Honolulu") fails e and e.message == too_late
    move_clock(30m)
    team.tap(team.ann, 101, :flowering)

    tab = team.bea.open_tab("/trials/{team.trial}/varieties")
    expect tab.texts(css(".verdict")) == ["Can't tell"]
    expect dates(team, 101) == "2027-03-01" and dates(team, 102) == "2027-03-01"
  })
}

test "a trial's zone can be changed until its own first report" {
  at_six(team => {
    other = team.bea.send(Server.trials.add(peas()))
    team.bea.send(Server.plots.lay_out(other, "Avola", 1))
    team.ann.send(tap_call(other, 101, :close))

    change_zone(team, team.bea, "Pacific/Honolulu")
    team.tap(team.ann, 101, :not_yet)
    expect dates(team, 101) == "2027-02-28"
    expect change_zone(team, team.bea, "UTC") fails e and e.message == too_late
  })
}

test "a report that no longer counts fixes the zone, for an admin and in a closed trial too" {
  at_six(team => {
    team.tap(team.ann, 101, :not_yet)
    if each(true, false) {
      team.ann.send(Server.reports.withdraw(team.trial, 101, 0))
    } else {
      team.bea.send(Server.disputes.set_aside(team.trial, 101, 0, Seen.of(1)))
    }

    admin = signed_in("admin")
    expect change_zone(team, admin, "Europe/Berlin") fails e and e.message == too_late
    admin.send(Server.trials.set_closed(team.trial, true))
    expect change_zone(team, admin, "Europe/Berlin") fails e and e.message == too_late
  })
}

test "a flag fixes the zone, and keeps its plot and its trial, even once it's dismissed" {
  at_six(team => {
    team.flag(team.ann, 102)
    team.bea.send(Server.losses.dismiss(team.trial, team.seen(102)))
    expect_kept(team)
  })
}

test "so does a write-off, even once the plot is restored" {
  at_six(team => {
    team.write_off([102], february(20))
    team.restore(102)
    expect_kept(team)
  })
}

// Plot 102 has a history, but no reports.
fn expect_kept(team: Team) {
  expect change_zone(team, team.bea, "Europe/Berlin") fails e
    and e.message == "The time zone can't be changed once a trial has flags or write-offs."
  expect team.bea.send(Server.plots.remove(team.trial, 102, Seen.of("Bingo"))) fails e
    and e.message == "Plot 102 has flags or write-offs, which are always kept."
  expect team.bea.send(Server.trials.delete(team.trial, Seen.of(2))) fails e
    and e.message.starts_with("This trial has flags or write-offs, which are always kept.")

  tab = open_settings(team)
  expect shows_fixed(tab, "UTC") and not tab.is_visible("Delete the trial")
  tab.visit("/trials/{team.trial}/plots/102")
  expect not tab.is_visible("Remove the plot")
  tab.visit("/trials/{team.trial}/plots/101")
  expect tab.is_visible("Remove the plot")
}

test "the sample's zone is fixed from the start" {
  at_six(team => {
    loaded = Team { ..team, trial: team.bea.send(Server.sample.load("Europe/Berlin")) }
    expect change_zone(loaded, team.bea, "UTC") fails e and e.message == too_late
  })
}

test "a save that would change the zone is refused whole" {
  at_six(team => {
    team.tap(team.ann, 101, :not_yet)
    zones: List<Text?> = ["Europe/Berlin", "Etc/UTC", "Mars/Olympus", none]
    wanted = Details { name: "Beans", limit: 5, starts_on: february(10), zone: each(zones) }
    expect team.bea.send(Server.trials.update(team.trial, Edit.of(peas(), wanted))) fails e
      and e.message == too_late
    expect settings(team) == peas()
  })
}

test "a change of zone that races the first report is either refused, or dates that report" {
  at_six(team => {
    west = Edit.of(peas(), Details { ..peas(), zone: "Pacific/Honolulu" })
    simulate(only: [], () => {
      (changing, report) = tasks.all(
        () => team.bea.post_call(Server.trials.update(team.trial, west)),
        () => team.ann.post_call(tap_call(team.trial, 101, :close)),
      )

      expect report.status() == 200 and (changing.status() == 200 or changing.contains(too_late))
      expect "{settings(team).zone else ""} {dates(team, 101)}"
        == if changing.status() == 200 { "Pacific/Honolulu 2027-02-28" } else { "UTC 2027-03-01" }
    })
  })
}

// ## The forms

const warning = "The zone will be fixed at the trial's first report, flag or write-off."

fn open_settings(team: Team) -> BrowserTab { team.bea.open_tab("/trials/{team.trial}/settings") }

fn pick_honolulu(tab: BrowserTab) {
  tab.type("Time zone", "honol")
  tab.click("Pacific/Honolulu")
}

fn shows_fixed(tab: BrowserTab, zone: Str) -> Bool {
  tab.is_visible("Time zone: {zone}")
    and tab.has_text(css("form"), "It's fixed because this trial has reports")
    and not tab.has_text(css("form"), warning)
    and tab.count(css("form [role=combobox]")) == 0
}

test "both forms say that the first report will fix the zone" {
  at_six(team => {
    tab = team.bea.open_tab(each("/new-trial", "/trials/{team.trial}/settings"))
    expect tab.has_text(css("form"), warning) and tab.count(css("form [role=combobox]")) == 1
  })
}

test "Settings shows a fixed zone, and still saves the rest" {
  at_six(team => {
    team.tap(team.ann, 101, :not_yet)
    tab = open_settings(team)
    expect shows_fixed(tab, "UTC")
    tab.type("Name", "Spring peas")
    tab.type("Limit, in days", "5")
    tab.type("Scouting starts", "2027-02-10")
    tab.click("Save")
    expect settings(team)
      == Details { name: "Spring peas", limit: 5, starts_on: february(10), zone: "UTC" }
  })
}

test "a change of zone that the first report overtakes is refused, and the rest can then be saved" {
  at_six(team => {
    tab = open_settings(team)
    pick_honolulu(tab)
    tab.type("Limit, in days", "5")
    team.tap(team.ann, 101, :not_yet)
    has_heard = each(false, true)
    if has_heard { wait(5s) }
    expect shows_fixed(tab, "UTC") == has_heard

    tab.click("Save")
    expect tab.is_visible(too_late) and settings(team) == peas()
    expect becomes_true(5s, () => shows_fixed(tab, "UTC"))
    tab.click("Save")
    expect settings(team) == Details { ..peas(), limit: 5 }
    expect tab.is_visible("The settings are saved.") and not tab.is_visible(too_late)
  })
}

test "a zone that's half typed or cleared when the first report comes doesn't hold up the form" {
  at_six(team => {
    tab = open_settings(team)
    typed = each("honol", "")
    tab.type("Time zone", typed)
    tab.type("Limit, in days", "5")
    team.tap(team.ann, 101, :not_yet)
    expect becomes_true(5s, () => shows_fixed(tab, "UTC"))
    tab.click("Save")
    if typed.is_empty() {
      expect tab.is_visible(too_late)  // Clearing the zone would change it.
      tab.click("Save")
    }

    expect settings(team) == Details { ..peas(), limit: 5 }
  })
}
