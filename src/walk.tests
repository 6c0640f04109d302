import test_tabs { BrowserTab, css }
import server/scenarios { becomes_true, move_clock, wait }
import ./screens { stops }
import ./team { Team, with_team }

with scenarios, test_tabs

// On March 1, with a limit of 3 days, that leaves 101 due, 201 overdue and 203 never visited.
fn leave_three_to_check(team: Team) {
  team.report(team.ann, 101, :not_yet, 26)
  team.report(team.ann, 101, :close, 20)
  team.report(team.ann, 102, :not_yet, 27)
  team.report(team.ann, 103, :close, 28)
  team.report(team.ann, 201, :close, 25)
  team.catch_flowering(202, 18, 20)
}

test "the walk has the plots that can't wait, in walking order, and says why" {
  with_team(team => {
    leave_three_to_check(team)
    tab = team.ann.open_tab("/")
    tab.click("Peas")
    expect tab.is_visible("3 plots to check today") and stops(tab) == "101 203 201"
    expect tab.texts(css(".why .badge")) == ["Due", "First look", "Overdue"]
    expect tab.texts(css(".why small"))
      == ["Not yet 3 days ago", "No earlier visits", "Close 4 days ago"]

    tab.type("Next walk", "in 2 days")
    expect stops(tab) == "101 102 203 201"
    tab.click("Add close plots (1)")
    expect stops(tab) == "101 102 103 203 201"
    tab.click("From the far end")
    expect stops(tab) == "201 203 103 102 101"
  })
}

test "the map and the trial's card show each plot's status, and which need a look" {
  with_team(team => {
    leave_three_to_check(team)
    team.tap(team.ann, 101, :close)
    tab = team.ann.open_tab("/")
    counts: List<Text> = ["Not visited 1", "Not yet 1", "Close 3", "Pinned down 1"]
    expect tab.is_visible("2 plots to check today") and tab.texts(css(".legend li")) == counts
    expect tab.attribute(css(".strip .is-close"), "style") == "flex-grow: 3;"

    tab.click("Peas")
    expect tab.texts(css(".legend li")) == counts
    expect tab.texts(css(".field .ringed")) == ["201", "203"]
    expect tab.texts(css(".field .is-close")) == ["101", "103", "201"]
    expect tab.attribute("Plot 203: Not visited, needs a look", "style") == "grid-area: 2 / 3;"
  })
}

test "two scouts share a walk, and each can undo only their own tap" {
  with_team(team => {
    leave_three_to_check(team)
    (ann, bo) =
      (team.ann.open_tab("/trials/{team.trial}"), team.bo.open_tab("/trials/{team.trial}"))
    ann.click("Flowering in 101")
    expect becomes_true(5s, () => bo.is_visible("Flowering today, says ann"))
    expect bo.is_visible("1 of 3 checked") and not bo.is_visible("Undo 101")

    wait(1s)
    bo.click("Close in 201")
    bo.click("Not yet in 203")
    expect bo.is_visible("Today's walk is done") and stops(bo) == "101 203 201"
    expect team.plot(101).span?.width() == 3 and team.plot(201).status == :close

    wait(3s)
    ann.click("Undo 101")
    expect ann.is_visible("1 plot to check today") and team.plot(101).status == :not_yet
  })
}

test "a tap is saved once, whatever the network does" {
  with_team(team => {
    tab = team.ann.open_tab("/trials/{team.trial}")
    tab.set_network(each(:lost_request(1), :lost_reply(1), :repeat(5s), :late_request(5s)))
    tab.click("Close in 101")
    wait(45s)
    expect tab.is_visible("Close today, says ann") and team.plot(101).reports.size == 1
  })
}

test "a tap that can't be sent isn't shown as done" {
  with_team(team => {
    tab = team.ann.open_tab("/trials/{team.trial}")
    tab.set_network(:offline)
    tab.click("Close in 101")
    expect tab.is_disabled("Flowering in 101")
    wait(1m)
    expect tab.has_text(css("body"), "The server can't be reached")
    expect tab.is_visible("0 of 6 checked") and tab.is_enabled("Close in 101")
  })
}

// Earlier releases let a trial with reports take a zone further west, with the same effect as this
// clock.
test "a plot whose report is dated tomorrow isn't walked again" {
  with_team(plan: "Avola, Bingo", team => {
    team.tap(team.ann, 101, :not_yet)
    move_clock(-10h)
    tab = team.ann.open_tab("/trials/{team.trial}")
    expect tab.is_visible("Sunday, Feb 28 · limit 3 days") and tab.is_visible("1 of 2 checked")
    expect tab.texts(css(".field .ringed")) == ["102"]
  })
}

test "a page that's left open overnight has the next day's walk" {
  with_team(team => {
    leave_three_to_check(team)
    tab = team.ann.open_tab("/trials/{team.trial}")
    tab.click("Not yet in 101")
    tab.hide()
    wait(16h)
    tab.show()
    expect becomes_true(5s, () => stops(tab) == "102 203 201")
    expect tab.is_visible("Tuesday, Mar 2 · limit 3 days")
  })
}
