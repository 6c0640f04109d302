// Moving a report from a plot's own screen.
import test_tabs { BrowserTab, css }
import server/scenarios { TestClient, becomes_true, wait }
import ../share/field { PlotNumber }
import ./screens { findings, stops }
import ./team { february, Team, with_slip }
import ./trials

with scenarios, test_tabs

const flowers = "Flowering on Feb 18"

fn open_plot(team: Team, person: TestClient, number: PlotNumber) -> BrowserTab {
  person.open_tab("/trials/{team.trial}/plots/{number}")
}

fn move_by_dialog(tab: BrowserTab, report: Str, to: Str) {
  wait(1s)
  tab.click("Wrong plot? {report}")
  send(tab, to)
}

fn send(tab: BrowserTab, to: Str) {
  wait(1s)
  tab.type("The right plot's number", to)
  tab.click("Move it")
}

fn latest_report(tab: BrowserTab) -> List<Text> {
  tab.texts(css(".reports li:first-child :is(b, s, small, .badge, button)"))
}

fn sizes(team: Team) -> List<Int> { List.filled_by(3, i => team.plot(101 + i).reports.size) }

test "a scout moves a report and moves it back, and the spans, the walk and the verdicts follow" {
  with_slip(team => {
    walk = team.bo.open_tab("/trials/{team.trial}")
    office = team.bea.open_tab("/trials/{team.trial}/varieties?variety=Avola")
    at_first = "Can't be told apart from Bingo and Cleo"
    expect stops(walk) == "101" and findings(office) == at_first

    tab = open_plot(team, team.ann, 102)
    move_by_dialog(tab, flowers, "101")
    expect tab.is_visible("No flowers as of Feb 16") and tab.count(css("dialog")) == 0
    expect latest_report(tab) == [flowers, "ann: “First blooms”", "Moved to 101"]
    expect tab.texts(css(".reports s")) == [flowers]
    expect becomes_true(5s, () => walk.texts(css(".stake, .why .badge")) == ["102", "Overdue"])
    expect becomes_true(
      5s,
      () => findings(office) == "Definitely earlier than Cleo Can't be told apart from Bingo",
    )

    tab.visit("/trials/{team.trial}/plots/101")
    expect tab.is_visible("Feb 16 to Feb 18 (2 days)") and tab.is_visible("Pinned down")
    expect latest_report(tab)
      == [flowers, "ann: “First blooms”", "Moved from 102", "Wrong plot?", "Withdraw"]

    move_by_dialog(tab, flowers, "102")
    expect latest_report(tab) == [flowers, "ann: “First blooms”", "Moved from 102", "Moved to 102"]
    expect becomes_true(5s, () => stops(walk) == "101")
    expect becomes_true(5s, () => findings(office) == at_first)
    expect sizes(team) == [2, 3, 2]
  })
}

test "moving today's tap puts its plot back on the walk" {
  with_slip(team => {
    tab = team.ann.open_tab("/trials/{team.trial}")
    tab.click("Not yet in 101")
    expect tab.is_visible("Today's walk is done")
    tab.click(css(".stake"))
    move_by_dialog(tab, "Not yet on Mar 1", "103")
    tab.click("Walk")
    expect tab.is_visible("1 plot to check today") and tab.is_enabled("Not yet in 101")
    expect tab.texts(css(".stake, .why .badge")) == ["101", "Overdue"]
    tab.visit("/trials/{team.trial}/plots/103")
    expect tab.is_visible("No flowers as of Mar 1")
  })
}

test "only its scout is offered a move, and only where one could be taken" {
  with_slip(team => {
    offers = css(".reports button", text: "Wrong plot?")
    expect open_plot(team, each(team.bo, team.bea), 102).count(offers) == 0
    tab = open_plot(team, team.ann, 102)
    expect tab.count(offers) == 2
    team.bea.send(Server.trials.set_closed(team.trial, true))
    expect becomes_true(5s, () => tab.count(offers) == 0)
  })
}

test "a refusal is explained, and the number can then be corrected" {
  with_slip(team => {
    team.write_off([103], february(28))
    (typed, message) = each(
      ("102", "That report is already on plot 102."),
      ("201", "This trial has no plot 201."),
      ("11", "This trial has no plot 11."),
      ("103", "Plot 103 has been written off."),
    )

    tab = open_plot(team, team.ann, 102)
    move_by_dialog(tab, flowers, typed)
    expect tab.has_text(css("dialog"), message) and sizes(team) == [1, 2, 2]
    send(tab, "101")
    expect team.plot(101).status == :pinned
  })
}

test "a refusal that comes about while the form is open is explained too" {
  with_slip(team => {
    tab = open_plot(team, team.ann, 102)
    tab.click("Wrong plot? {flowers}")
    message = each("before the first day of scouting", "This trial is closed", "already moved")
    match message {
      "This trial is closed" => team.bea.send(Server.trials.set_closed(team.trial, true))
      "already moved" => team.move(team.ann, 102, 1, 101)
      else => team.start_scouting(february(19))
    }

    send(tab, "101")
    expect tab.has_text(css("dialog"), message)
  })
}

test "a scout is asked before a move contradicts a report" {
  with_slip(team => {
    tab = open_plot(team, team.ann, 102)
    move_by_dialog(tab, flowers, "103")
    expect tab.is_visible("This contradicts “Not yet on Feb 21” by ann")
    tab.click(css("[role=alertdialog] button", text: "Cancel"))
    expect sizes(team) == [1, 2, 2] and team.plot(102).status == :pinned

    send(tab, "103")
    tab.click("Report it anyway")
    expect tab.is_visible("No flowers as of Feb 16") and team.plot(103).status == :disputed

    // Taking the flowers away again would end the dispute.
    tab.visit("/trials/{team.trial}/plots/103")
    expect not tab.is_visible("Wrong plot? {flowers}")
    expect tab.is_visible("Wrong plot? Not yet on Feb 21")
    expect team.bea.open_tab("/trials/{team.trial}/disputes").is_visible("Moved from 102")
  })
}

test "a move works on a phone with a poor signal, and the next one starts with no number" {
  with_slip(team => {
    tab = open_plot(team, team.ann, 102)
    tab.resize(320, 640)
    (wrong, withdraw) =
      (tab.bounding_box("Wrong plot? {flowers}"), tab.bounding_box("Withdraw {flowers}"))
    expect wrong.y == withdraw.y and not tab.overflows_horizontally(css("html"))

    tab.click("Wrong plot? {flowers}")
    expect tab.attribute(css("dialog input"), "inputmode") == "numeric"
    expect not tab.overflows_horizontally(css("dialog"))
    tab.set_network(:lost_reply(2))
    send(tab, "101")
    expect becomes_true(20s, () => tab.is_visible("Moved to 101") and tab.count(css("dialog")) == 0)
    expect sizes(team) == [2, 2, 2]

    wait(1s)
    tab.click("Wrong plot? Not yet on Feb 16")
    expect tab.value("The right plot's number") == ""
  })
}
