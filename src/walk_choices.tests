// A scout's choices for the walk last until the field's day ends, and are nobody else's.
import test_tabs { BrowserTab, css }
import server/scenarios { move_clock }
import ./plots
import ./team { Team, with_team }
import ./trials { peas }

with scenarios, test_tabs

// 101 is due today, and the others will be overdue in three days.
fn with_row(scene: fn(Team)) {
  with_team(plan: "Avola, Bingo, Cleo", team => {
    for (number, day) in [(101, 26), (102, 28), (103, 28)] {
      team.report(team.ann, number, :not_yet, day)
    }

    scene(team)
  })
}

data Shown { next_walk: Text = "1", with_close: Bool = false, from_far_end: Bool = false }

fn choices(tab: BrowserTab) -> Shown {
  Shown {
    next_walk: tab.value("Next walk"),
    with_close: tab.is_checked("Add close plots (0)"),
    from_far_end: tab.is_checked("From the far end"),
  }
}

fn stops(tab: BrowserTab) -> Text { tab.texts(css(".stake")).join(" ") }

fn go_to_trials(tab: BrowserTab) { tab.click(css("a.brand")) }

test "a scout's break outlasts a plot's page, a reload and the list of trials, but not the day" {
  with_row(team => {
    tab = team.ann.open_tab("/trials/{team.trial}")
    tab.type("Next walk", "in 3 days")
    tab.click("From the far end")
    expect stops(tab) == "103 102 101"

    tab.click(css(".stake", text: "101"))
    tab.click("Not yet")
    tab.type("Note", "Slugs")
    tab.click("Save report")
    tab.click("Walk")
    match each("stay", "reload", "trials") {
      "reload" => tab.reload()
      "trials" => {
        go_to_trials(tab)
        tab.click("Peas")
      }
      else => {}
    }

    expect choices(tab) == Shown { next_walk: "3", from_far_end: true }
    expect stops(tab) == "103 102 101" and tab.is_visible("2 plots to check today")
    expect choices(team.bo.open_tab("/trials/{team.trial}")) == Shown {}

    other = team.bea.send(Server.trials.add(peas()))
    team.bea.send(Server.plots.lay_out(other, "Dido", 1))
    tab.visit("/trials/{other}")
    expect choices(tab) == Shown {}

    move_clock(24h)
    tab.visit("/trials/{team.trial}")
    expect choices(tab) == Shown {}
  })
}
