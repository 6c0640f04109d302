// Lost plots, on the walk and on a plot's screen.
import test_tabs { BrowserTab, css }
import server/scenarios { becomes_true, move_clock, wait }
import ./screens { stops }
import ./team { february, march, Team, with_laggards }

with scenarios, test_tabs

test "a lost plot leaves the walk and its counts at once, even if it was checked today" {
  with_laggards(team => {
    tab = team.ann.open_tab("/trials/{team.trial}")
    if each(false, true) { tab.click("Not yet in 103") }
    team.write_off([103], february(20))
    expect becomes_true(5s, () => stops(tab) == "104")
    expect tab.is_visible("1 plot to check today") and tab.is_visible("0 of 1 checked")
    expect tab.texts(css(".field .is-lost")) == ["103"] and tab.texts(css(".ringed")) == ["104"]
    expect tab.is_visible("Plot 103: Lost")

    tab.visit("/")
    expect tab.is_visible("1 plot to check today")
    expect tab.texts(css(".legend li")) == ["Not yet 1", "Pinned down 2", "Lost 1"]
  })
}

test "a tap or an undo from a walk that was opened before the write-off says why it's refused" {
  with_laggards(team => {
    tab = team.ann.open_tab("/trials/{team.trial}")
    is_undo = each(false, true)
    if is_undo { tab.click("Not yet in 103") }
    wait(2s)

    // The stop may leave the screen before the refusal comes.
    tab.set_network(each(:offline, :late_request(5s)))
    tab.click(if is_undo { "Undo 103" } else { "Flowering in 103" })
    team.write_off([103], february(20))
    wait(2s)
    tab.set_network(:ok)
    wait(6s)
    expect tab.is_visible("Plot 103 has been written off.") and stops(tab) == "104"
  })
}

fn open_103(team: Team) -> BrowserTab { team.bea.open_tab("/trials/{team.trial}/plots/103") }

fn write_off_by_form(tab: BrowserTab, day: Str) {
  tab.type("Lost on", day)
  tab.type("Reason", "Avola drowned")
  tab.click("Write off the plot")
}

test "the form suggests the day of the open flag, or else today" {
  with_laggards(team => {
    team.flag(team.ann, 103)
    move_clock(24h)
    tab = open_103(team)
    expect tab.value("Lost on") == "2027-03-01"
    tab.click("Dismiss the flag on 103")
    expect tab.value("Lost on") == "2027-03-02"
  })
}

test "once scouting has started, the form suggests its first day for an earlier flag" {
  with_laggards(team => {
    team.start_scouting(march(3))
    team.flag(team.ann, 103)
    (days_later, suggested) = each((1, "2027-03-01"), (2, "2027-03-03"), (3, "2027-03-03"))
    move_clock(days_later * 24h)
    tab = open_103(team)
    expect tab.value("Lost on") == suggested
    write_off_by_form(tab, suggested)
    expect team.plot(103).status == :lost
  })
}

test "a breeder writes a plot off, and a scout sees that but not why" {
  with_laggards(team => {
    tab = open_103(team)
    write_off_by_form(tab, "2027-03-02")
    expect tab.is_visible("That day hasn't come yet in the field.")
    write_off_by_form(tab, "2027-02-14")
    expect tab.is_visible("That's before the first day of scouting, 2027-02-15.")
    write_off_by_form(tab, "2027-02-20")
    expect tab.is_visible("Lost on Feb 20, last seen alive on Feb 19")
    expect tab.texts(css(".steps :is(b, small)"))
      == ["Written off on Mar 1, as lost on Feb 20", "bea: “Avola drowned”"]
    expect tab.texts(css("main button")) == ["Restore", "Correct the variety"]
    expect not tab.has_text(css("body"), "You had typed")

    scout = team.ann.open_tab("/trials/{team.trial}")
    scout.click("Plots")
    scout.click("103")
    expect scout.is_visible("Lost") and scout.count(css("main button")) == 0
    expect scout.texts(css(".steps :is(b, small)"))
      == ["Written off on Mar 1, as lost on Feb 20", "bea"]
    expect not scout.received_text().contains("drowned")
  })
}

test "a write-off is stopped once by a tap that came after the plot was opened" {
  with_laggards(team => {
    tab = open_103(team)
    is_heard = each(false, true)
    if not is_heard { tab.set_network(:offline) }
    team.tap(team.ann, 103, :not_yet)
    wait(2s)
    expect tab.is_visible("Not yet on Mar 1") == is_heard
    write_off_by_form(tab, "2027-02-20")
    tab.set_network(:ok)
    wait(10s)
    expect tab.has_text(css("main"), "changed since") and team.plot(103).loss is none

    expect tab.is_visible("Not yet on Mar 1")
    tab.click("Write off the plot")
    expect team.plot(103).status == :lost
  })
}

test "a plot in dispute is written off once it's settled, and restored with its whole history" {
  with_laggards(team => {
    team.report(team.bo, 103, :flowering, 24)
    tab = open_103(team)
    expect tab.is_visible("A plot with a “Flowering” report that counts can't be written off.")
    tab.click("Choose Not yet on Feb 25")
    tab.click("Choose it")
    wait(1s)
    write_off_by_form(tab, "2027-02-20")
    expect not tab.is_visible("Choose Flowering on Feb 24")

    wait(1s)
    tab.click("Restore 103")
    expect tab.is_visible("No flowers as of Feb 25") and tab.count(css(".reports li")) == 5
    expect tab.texts(css(".steps b"))
      == ["Restored on Mar 1", "Written off on Mar 1, as lost on Feb 20"]
    expect tab.value("Reason") == ""
  })
}
