// A plot that was on the walk when it was checked stays there for the day.
import test_tabs { BrowserTab, css }
import server/scenarios { wait }
import ./reports
import ./screens { stops }
import ./team { Team, with_team }

with scenarios, test_tabs

// 102 and 103 were seen yesterday, and the rest are due. Ann has checked 101 and 203.
fn with_walk_begun(scene: fn(Team, BrowserTab)) {
  with_team(team => {
    for number in [101, 102, 103, 201, 202, 203] {
      team.report(team.bo, number, :not_yet, if number is 102 | 103 { 28 } else { 26 })
    }

    tab = team.ann.open_tab("/trials/{team.trial}")
    tab.click("Not yet in 101")
    tab.click("Not yet in 203")
    expect walk(tab) == "101 203 202 201: 2 of 4 checked"
    scene(team, tab)
  })
}

// Waits for what the others have reported.
fn walk(tab: BrowserTab) -> Text {
  wait(4s)
  "{stops(tab)}: {tab.texts(css("h2 + .muted")).join(" ")}"
}

fn check_in_from_page(tab: BrowserTab, number: Int) {
  tab.click(css(".field a", text: "{number}"))
  tab.click("Not yet")
  tab.click("Save report")
  tab.click("Walk")
}

test "a checked plot stays on the walk, with its Undo, when yesterday's visit is entered" {
  with_walk_begun((team, tab) => {
    team.report(team.bo, 101, each(:not_yet, :close), 28)
    expect walk(tab) == "101 203 202 201: 2 of 4 checked" and tab.is_visible("Undo 101")
    tab.reload()
    expect walk(tab) == "101 203 202 201: 2 of 4 checked" and tab.is_visible("Undo 101")
  })
}

test "a checked plot stays on the walk when yesterday's visit is moved to it" {
  with_walk_begun((team, tab) => {
    team.move(team.bo, 102, 0, 101)
    expect walk(tab) == "101 102 203 202 201: 2 of 5 checked"
  })
}

test "only a check that counts keeps a plot on the walk, and it puts none there" {
  with_walk_begun((team, tab) => {
    team.report(team.bo, 101, :not_yet, 28)
    wait(4s)
    tab.click("Undo 101")
    expect walk(tab) == "201 202 203: 1 of 3 checked"
    team.report(team.bo, 202, :not_yet, 28)
    expect walk(tab) == "201 203: 1 of 2 checked"
    check_in_from_page(tab, each(101, 103))
    expect walk(tab) == "201 203: 1 of 2 checked"
  })
}

test "a second check keeps the plot on the walk when the first is undone" {
  with_walk_begun((team, tab) => {
    team.report(team.bo, 101, :not_yet, 28)
    check_in_from_page(team.bo.open_tab("/trials/{team.trial}"), 101)
    wait(4s)
    tab.click("Undo 101")
    expect walk(tab) == "101 203 202 201: 2 of 4 checked"
    expect tab.is_visible("Not yet today, says bo") and not tab.is_visible("Undo 101")
  })
}

test "withdrawing the earlier report that put a checked plot on the walk takes it off" {
  with_team(plan: "Avola, Bingo", team => {
    team.report(team.ann, 101, :not_yet, 27)
    team.report(team.ann, 101, :close, 28)
    tab = team.ann.open_tab("/trials/{team.trial}")
    tab.click("Add close plots (1)")
    tab.click("Not yet in 101")
    expect walk(tab) == "101 102: 1 of 2 checked"
    team.ann.send(Server.reports.withdraw(team.trial, 101, 1))
    expect walk(tab) == "102: 0 of 1 checked"
  })
}
