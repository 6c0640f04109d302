// A plot's own screen.
import test_tabs { css }
import server/scenarios { becomes_true, wait }
import ./reports
import ./team { february, with_team }

with scenarios, test_tabs

test "a scout enters an earlier visit, and sees the span and its drawing change" {
  with_team(team => {
    team.catch_flowering(203, 18, 26)
    tab = team.bo.open_tab("/trials/{team.trial}/plots")
    tab.click("203")
    expect tab.is_visible("Row 2, position 3")
    expect tab.is_visible("Feb 18 to Feb 26 (8 days)") and tab.is_visible("Too wide")

    tab.click("Not yet")
    tab.type("Day of the visit", "2027-02-23")
    tab.type("Note", "From my notebook")
    tab.click("Save report")
    expect tab.is_visible("Feb 23 to Feb 26 (3 days)") and tab.is_visible("Pinned down")
    expect tab.texts(css(".reports b"))
      == ["Flowering on Feb 26", "Not yet on Feb 23", "Close on Feb 18"]
    expect tab.texts(css(".reports small")) == ["ann", "bo: “From my notebook”", "ann"]

    // The line runs from February 17 to 27, so each day is a tenth of it.
    expect tab.attribute(css(".bar"), "style") == "left: 60%; width: 30%;"
    expect tab.attribute(css(".dot.is-close"), "style") == "left: 10%;"
    expect tab.texts(css(".dates span")) == ["Feb 18", "Feb 20", "Feb 22", "Feb 24", "Feb 26"]

    tab.click("Plots")
    expect tab.texts(css("tbody tr:nth-child(6) td"))
      == ["203", "Pinned down", "Feb 23, 2027", "Feb 26, 2027", "3", ""]
  })
}

test "a scout is asked before contradicting a report, and then both are shown" {
  with_team(team => {
    team.catch_flowering(101, 18, 20)
    tab = team.bo.open_tab("/trials/{team.trial}/plots/101")
    tab.click("Close")
    tab.click("Save report")
    expect tab.is_visible("This contradicts “Flowering on Feb 20” by ann")
    tab.click("Cancel")
    expect team.plot(101).reports.size == 2

    wait(1s)
    tab.click("Save report")
    tab.click("Report it anyway")
    expect tab.is_visible("In dispute") and tab.count(css(".badge", text: "Contradicted")) == 2
    expect tab.count(css(".bar")) == 0 and tab.count(css(".reports button")) == 0
  })
}

test "the timeline's key has each kind of mark that's drawn" {
  with_team(team => {
    team.catch_flowering(101, 18, 20)
    team.disagree_on(102)
    team.report(team.ann, 103, :not_yet, 22)
    team.write_off([103], february(20))
    (number, key) = each(
      (101, "“Close” visit, “Flowering” visit, Span in which it comes into flower"),
      (102, "“Not yet” visit, “Close” visit, “Flowering” visit"),
      (103, "“Not yet” visit, From the day it was lost"),
      (201, ""),
    )

    tab = team.ann.open_tab("/trials/{team.trial}/plots/{number}")
    expect tab.texts(css(".key li")).join(", ") == key

    // The line runs from February 19 to 23.
    if number == 103 {
      expect tab.attribute(css(".after-loss"), "style") == "left: 25%;"
    }
  })
}

test "a date in the future is explained, and a scout's own report can be withdrawn" {
  with_team(team => {
    team.catch_flowering(101, 18, 20)
    tab = team.ann.open_tab("/trials/{team.trial}/plots/101")
    tab.click("Flowering")
    tab.type("Day of the visit", "2027-03-02")
    tab.click("Save report")
    expect tab.is_visible("That day hasn't come yet in the field.")

    tab.click("Withdraw Flowering on Feb 20")
    tab.click("Withdraw it")
    expect tab.is_visible("No flowers as of Feb 18") and tab.is_visible("Withdrawn")
    expect tab.count(css(".dot")) == 1
  })
}

test "a scout reads a breeder's note, even once it's withdrawn, but isn't shown the variety" {
  with_team(plan: "Avola, Bingo", team => {
    team.bea.send(Server.reports.check_in(team.trial, 101, :close, february(28), "Avola has buds"))
    team.bea.send(Server.reports.withdraw(team.trial, 101, 0))
    tab = team.ann.open_tab("/trials/{team.trial}/plots/101")
    expect tab.texts(css("main h2")) == ["Plot 101"]
    expect tab.texts(css(".reports :is(s, small, .badge)"))
      == ["Close on Feb 28", "bea: “Avola has buds”", "Withdrawn"]
  })
}

test "a report that couldn't be sent from the field keeps its day when it's sent next morning" {
  with_team(team => {
    tab = team.ann.open_tab("/trials/{team.trial}/plots/101")
    tab.set_network(:offline)
    tab.click("Not yet")
    tab.click("Save report")
    tab.hide()
    wait(22h)
    tab.set_network(:ok)
    tab.show()
    wait(10s)
    tab.click("Save report")
    expect tab.texts(css(".reports b")) == ["Not yet on Mar 1"]
  })
}

test "a report that's begun on yesterday's screen, with no signal, is from today" {
  with_team(team => {
    tab = team.ann.open_tab("/trials/{team.trial}/plots/101")
    tab.set_network(:offline)
    tab.hide()
    wait(22h)
    tab.show()
    tab.click("Flowering")
    tab.set_network(:ok)
    tab.click("Save report")
    expect tab.texts(css(".reports b")) == ["Flowering on Mar 2"]
  })
}

// What has been entered in the form when midnight comes.
table Entered  | day_meant: Str {
  nothing      | "Mar 2"
  saved_report | "Mar 2"
  same_stage   | "Mar 1"
  other_stage  | "Mar 2"
  note         | "Mar 2"
  date         | "Feb 27"
}

test "a report is from the day when its stage was chosen, unless the scout gives another" {
  set_time_limit(2m)
  with_team(team => {
    entered = each(Entered.all)
    wait(14h + 50m)
    tab = team.ann.open_tab("/trials/{team.trial}/plots/101")
    match entered {
      :nothing => {}
      :saved_report => {
        tab.click("Close")
        tab.click("Save report")
      }
      :same_stage => tab.click("Not yet")
      :other_stage => tab.click("Close")
      :note => tab.type("Note", "No buds")
      :date => tab.type("Day of the visit", "2027-02-27")
    }

    if each(false, true) { tab.hide() }
    wait(15m)
    tab.show()
    expect becomes_true(5s, () => tab.is_visible("Tuesday, Mar 2 · limit 3 days"))
    wait(1s)
    tab.click("Not yet")
    tab.click("Save report")
    expect tab.texts(css(".reports b"))[0] == "Not yet on {entered.day_meant}"
  })
}
