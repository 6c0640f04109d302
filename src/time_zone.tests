// A trial's time zone is fixed by its first report.
import calls { Edit, Seen }
import tasks
import test_tabs { css }
import server/scenarios { move_clock, TestClient }
import ../share/days { date_of }
import ../share/field { PlotNumber }
import ../share/flowering { Stage }
import ./account { signed_in }
import ./disputes
import ./plots
import ./reports
import ./sample
import ./team { Team, with_team }
import ./trials { Details, february, peas }

with scenarios, test_tabs

const too_late = "The time zone can't be changed once a trial has reports."

// It's 06:00 on March 1 in UTC, the trial's zone, and 20:00 on February 28 in Honolulu.
fn at_six(scene: fn(Team)) {
  with_team(plan: "Avola, Bingo", team => {
    move_clock(-3h)
    scene(team)
  })
}

fn settings(team: Team) -> Details { team.bea.send(Server.trials.details(team.trial)) }

fn move(team: Team, breeder: TestClient, zone: Text?) {
  saved = settings(team)
  _ = breeder.send(Server.trials.update(team.trial, Edit.of(saved, Details { ..saved, zone })))
}

fn tap(team: Team, number: PlotNumber, stage: Stage) {
  team.ann.send(Server.reports.check_in(team.trial, number, stage, none, ""))
}

fn dates(team: Team, number: PlotNumber) -> Text {
  team.plot(number).reports.map(report => Text("{date_of(report.visit.day)}")).join(" ")
}

test "a move west between two taps can't make a variety look earlier" {
  at_six(team => {
    tap(team, 102, :not_yet)
    expect move(team, team.bea, "Pacific/Honolulu") fails e and e.message == too_late
    move_clock(30m)
    tap(team, 101, :flowering)

    tab = team.bea.open_tab("/trials/{team.trial}/varieties")
    expect tab.texts(css(".verdict")) == ["Can't tell"]
    expect dates(team, 101) == "2027-03-01" and dates(team, 102) == "2027-03-01"
  })
}

test "a trial can be moved until its own first report" {
  at_six(team => {
    other = team.bea.send(Server.trials.add(peas()))
    team.bea.send(Server.plots.lay_out(other, "Avola", 1))
    team.ann.send(Server.reports.check_in(other, 101, :close, none, ""))

    move(team, team.bea, "Pacific/Honolulu")
    tap(team, 101, :not_yet)
    expect dates(team, 101) == "2027-02-28"
    expect move(team, team.bea, "UTC") fails e and e.message == too_late
  })
}

test "a report that no longer counts fixes the zone, for an admin and in a closed trial too" {
  at_six(team => {
    tap(team, 101, :not_yet)
    if each(true, false) {
      team.ann.send(Server.reports.withdraw(team.trial, 101, 0))
    } else {
      team.bea.send(Server.disputes.set_aside(team.trial, 101, 0, Seen.of(1)))
    }

    admin = signed_in("admin")
    expect move(team, admin, "Europe/Berlin") fails e and e.message == too_late
    admin.send(Server.trials.set_closed(team.trial, true))
    expect move(team, admin, "Europe/Berlin") fails e and e.message == too_late
  })
}

test "the sample's zone is fixed from the start" {
  at_six(team => {
    loaded = Team { ..team, trial: team.bea.send(Server.sample.load("Europe/Berlin")) }
    expect move(loaded, team.bea, "UTC") fails e and e.message == too_late
  })
}

test "a save that would change the zone is refused whole" {
  at_six(team => {
    tap(team, 101, :not_yet)
    zones: List<Text?> = ["Europe/Berlin", "Etc/UTC", "Mars/Olympus", none]
    wanted = Details { name: "Beans", limit: 5, starts_on: february(10), zone: each(zones) }
    expect team.bea.send(Server.trials.update(team.trial, Edit.of(peas(), wanted))) fails e
      and e.message == too_late
    expect settings(team) == peas()
  })
}

test "a move that races the first report is either refused, or dates that report" {
  at_six(team => {
    west = Edit.of(peas(), Details { ..peas(), zone: "Pacific/Honolulu" })
    simulate(only: [], () => {
      (moving, report) = tasks.all(
        () => team.bea.post_call(Server.trials.update(team.trial, west)),
        () => team.ann.post_call(Server.reports.check_in(team.trial, 101, :close, none, "")),
      )

      expect report.status() == 200 and (moving.status() == 200 or moving.contains(too_late))
      expect "{settings(team).zone else ""} {dates(team, 101)}"
        == if moving.status() == 200 { "Pacific/Honolulu 2027-02-28" } else { "UTC 2027-03-01" }
    })
  })
}
