// A trial's time zone is fixed by its first report.
import calls { Edit }
import test_tabs { css }
import server/scenarios { move_clock, TestClient }
import ../share/days { date_of }
import ../share/field { PlotNumber }
import ../share/flowering { Stage }
import ./reports
import ./team { Team, with_team }
import ./trials { Details }

with scenarios, test_tabs

const too_late = "The time zone can't be changed once a trial has reports."

// It's 06:00 on March 1 in UTC, the trial's zone, and 20:00 on February 28 in Honolulu.
fn at_six(scene: fn(Team)) {
  with_team(plan: "Avola, Bingo", team => {
    move_clock(-3h)
    scene(team)
  })
}

fn settings(team: Team) -> Details { team.bea.send(Server.trials.details(team.trial)) }

fn move(team: Team, breeder: TestClient, zone: Text?) {
  saved = settings(team)
  _ = breeder.send(Server.trials.update(team.trial, Edit.of(saved, Details { ..saved, zone })))
}

fn tap(team: Team, number: PlotNumber, stage: Stage) {
  team.ann.send(Server.reports.check_in(team.trial, number, stage, none, ""))
}

fn dates(team: Team, number: PlotNumber) -> Text {
  team.plot(number).reports.map(report => Text("{date_of(report.visit.day)}")).join(" ")
}

test "a move west between two taps can't make a variety look earlier" {
  at_six(team => {
    tap(team, 102, :not_yet)
    var refusal: Text? = none
    move(team, team.bea, "Pacific/Honolulu") catch e { refusal = e.message }
    move_clock(30m)
    tap(team, 101, :flowering)

    tab = team.bea.open_tab("/trials/{team.trial}/varieties")
    expect tab.texts(css(".verdict")) == ["Can't tell"]
    expect dates(team, 101) == "2027-03-01" and dates(team, 102) == "2027-03-01"
    expect refusal == too_late
  })
}
