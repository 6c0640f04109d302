// Writing off several plots at once, and the breeders' list of flags.
import test_tabs { BrowserTab, css }
import server/scenarios { becomes_true, move_clock, wait }
import ../share/field { PlotNumber }
import ./losses
import ./screens { findings, tick }
import ./team { february, Team, with_laggards, with_team }

with scenarios, test_tabs

fn lost_plots(team: Team) -> List<Int> {
  List.filled_by(4, i => 101 + i).filter(it => team.plot(it).status == :lost)
}

test "ticked plots are written off together, and a refusal names the one that stopped it" {
  with_laggards(team => {
    tab = team.bea.open_tab("/trials/{team.trial}/plots")
    expect tab.is_disabled("Write off ticked plots")
    tick(tab, [102, 103, 104])
    tab.click("Write off ticked plots")
    expect tab.value("Lost on") == "2027-03-01"
    tab.type("Reason", "Flood")
    tab.click(css("dialog .primary"))
    expect tab.has_text(css("dialog"), "Plot 102 has a “Flowering” report")
      and lost_plots(team) == []

    tab.click("Cancel")
    tick(tab, [102])
    tab.click("Write off ticked plots")
    expect tab.texts(css(".picked b")) == ["Plot 103 · Avola", "Plot 104 · Cleo"]
    tab.type("Reason", "Flood")
    tab.click(css("dialog .primary"))
    expect lost_plots(team) == [103, 104] and tab.is_visible("You wrote off 2 plots.")
    expect tab.is_disabled("Write off ticked plots") and tab.count(css("dialog")) == 0
    tab.click("Walk")
    expect tab.is_visible("No plot needs a look today")
  })
}

// It's March 6. 104 was flagged on the 1st, and 102 on the 5th, two days after it was seen alive.
fn with_two_flags(scene: fn(Team)) {
  with_team(plan: "Avola, Avola, Bingo, Cleo", team => {
    team.catch_flowering(101, 16, 18)
    team.flag(team.ann, 104)
    move_clock(48h)
    for number in 102..=103 { team.tap(team.ann, number, :close) }

    move_clock(48h)
    team.flag(team.ann, 102)
    move_clock(24h)
    scene(team)
  })
}

fn open_write_off(team: Team, screen: Str, numbers: [PlotNumber]) -> BrowserTab {
  tab = team.bea.open_tab("/trials/{team.trial}/{screen}")
  tick(tab, numbers)
  tab.click("Write off ticked plots")
  tab
}

fn write_off_and_compare(tab: BrowserTab) -> Text {
  tab.type("Reason", "Deer")
  tab.click(css("dialog .primary"))
  tab.click("Varieties")
  findings(tab)
}

test "the day that's suggested for two plots keeps the later one's visit alive" {
  with_two_flags(team => {
    tab = open_write_off(team, each("plots", "flags"), [102, 104])
    expect tab.value("Lost on") == "2027-03-05"
    expect write_off_and_compare(tab) == "Can't be told apart from Bingo Not compared with Cleo"
    expect tab.has_text(css(".hold"), "Lost plot 102 is all that holds Avola back")
  })
}

test "the breeder can enter an earlier day than the one that's suggested" {
  with_two_flags(team => {
    tab = open_write_off(team, "plots", [102, 104])
    tab.type("Lost on", "2027-03-01")
    expect write_off_and_compare(tab) == "Definitely earlier than Bingo Not compared with Cleo"
  })
}

test "a ticked plot that has no flag makes the form suggest today" {
  with_two_flags(team => {
    expect open_write_off(team, "plots", [104]).value("Lost on") == "2027-03-01"
    expect open_write_off(team, "plots", [103, 104]).value("Lost on") == "2027-03-06"
  })
}

test "the suggested day follows a flag that's dismissed while the form is open" {
  with_two_flags(team => {
    tab = open_write_off(team, "plots", [102, 104])
    tab.type("Reason", "Deer")
    team.bea.send(Server.losses.dismiss(team.trial, team.seen(104)))
    expect becomes_true(5s, () => tab.value("Lost on") == "2027-03-06")
  })
}

test "a plot that changes after it's ticked stops the write-off, until it's read again" {
  with_laggards(team => {
    tab = team.bea.open_tab("/trials/{team.trial}/plots")
    tick(tab, [103, 104])
    is_open = each(false, true)
    if is_open { tab.click("Write off ticked plots") }
    team.report(team.ann, 104, :close, 28)
    wait(3s)
    if not is_open { tab.click("Write off ticked plots") }
    tab.type("Reason", "Flood")
    tab.click(css("dialog .primary"))
    expect tab.has_text(css("dialog"), "Plot 104 has changed since you looked.")
      and lost_plots(team) == []
    expect tab.texts(css(".picked li:has(.badge) small")) == ["No flowers as of Feb 28"]

    tab.click("I've read it")
    wait(1s)
    tab.click(css("dialog .primary"))
    expect lost_plots(team) == [103, 104]
  })
}

test "a new search clears every tick, even on a plot that it still lists" {
  with_team(plan: "Avola, Bingo, Cleo", team => {
    tab = team.bea.open_tab("/trials/{team.trial}/plots")
    tick(tab, [101, 102])
    tab.type(css("input[type=search]"), "Bingo")
    wait(1s)
    expect tab.texts(css("tbody .row-link")) == ["102"] and not tab.is_checked("Select 102")
    expect tab.is_disabled("Write off ticked plots")

    tab.type(css("input[type=search]"), "")
    wait(1s)
    expect not tab.is_checked("Select 101") and not tab.is_checked("Select 102")
  })
}

test "a ticked plot that a report takes out of the filter isn't written off" {
  with_team(plan: "Avola, Bingo, Cleo", team => {
    for number in 101..=102 { team.report(team.ann, number, :not_yet, 26) }
    tab = team.bea.open_tab("/trials/{team.trial}/plots?filter=status:not_yet")
    tick(tab, [101, 102])
    team.tap(team.ann, 101, :close)
    wait(3s)
    tab.click("Write off ticked plots")
    expect tab.texts(css("dialog h2")) == ["Write off 1 plot"]
    expect tab.texts(css(".picked b")) == ["Plot 102 · Bingo"]
  })
}

test "a scout can't tick plots" {
  with_laggards(team => {
    tab = team.ann.open_tab("/trials/{team.trial}/plots")
    expect not tab.is_visible("Select 103") and not tab.is_visible("Write off ticked plots")
  })
}

fn rows(tab: BrowserTab, table: Str) -> Text { tab.texts(css(".{table} tbody td")).join("|") }

test "a breeder's list has the open flags, which the navigation counts, and the lost plots" {
  with_laggards(team => {
    tab = team.bea.open_tab("/trials/{team.trial}")
    tab.click("Flags")
    expect tab.is_visible("No plot is flagged.") and tab.is_visible("No plot has been written off.")

    team.flag(team.ann, 103)
    team.flag(team.bo, 104)
    team.write_off([104], february(20))
    expect becomes_true(
      5s,
      () => rows(tab, "lost-plots") == "104|Cleo|Feb 20, 2027|bea|Avola drowned|Restore",
    )
    expect rows(tab, "open-flags") == "|103|Avola|Mar 1, 2027|ann|Eaten by deer|Dismiss"
    expect tab.texts(css("nav .count")) == ["1"]

    wait(1s)
    tab.click("Dismiss the flag on 103")
    expect tab.is_visible("No plot is flagged.") and tab.count(css("nav .count")) == 0
    wait(1s)
    tab.click("Restore 104")
    expect tab.is_visible("No plot has been written off.") and lost_plots(team) == []

    expect team.ann.open_tab("/trials/{team.trial}/flags").is_visible("That's only for breeders.")
  })
}

test "flagged plots are written off from the list, but not one whose flag was dismissed" {
  with_laggards(team => {
    for number in 103..=104 { team.flag(team.ann, number) }
    tab = team.bea.open_tab("/trials/{team.trial}/flags")
    tick(tab, [103, 104])
    tab.click("Dismiss the flag on 104")
    wait(1s)
    tab.click("Write off ticked plots")
    tab.type("Reason", "Deer")
    tab.click(css("dialog .primary"))
    expect lost_plots(team) == [103] and tab.count(css("nav .count")) == 0
  })
}

test "a dismissal from the list is stopped once by a report that came meanwhile" {
  with_laggards(team => {
    team.flag(team.ann, 103)
    tab = team.bea.open_tab("/trials/{team.trial}/flags")
    team.report(team.bo, 103, :close, 28)
    wait(3s)
    tab.click("Dismiss the flag on 103")
    expect tab.has_text(css("body"), "changed since") and team.plot(103).flag is not none
  })
}
