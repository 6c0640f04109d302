// Flags, on the walk and on a plot's screen.
import test_tabs { css }
import server/scenarios { becomes_true, wait }
import ./team { with_laggards }
import ./trials

with scenarios, test_tabs

test "a scout flags a plot from the walk, where it stays" {
  with_laggards(team => {
    tab = team.ann.open_tab("/trials/{team.trial}")
    tab.click("Flag 103 as lost")
    tab.type("What happened?", " ")
    tab.click("Flag it")
    expect tab.is_visible("Give a reason of up to 300 characters.")
    tab.type("What happened?", "Eaten by deer")
    tab.click("Flag it")
    expect tab.is_visible("2 plots to check today") and tab.count(css("dialog")) == 0
    expect tab.texts(css(".stop .flag")) == ["Flagged as lost by ann: “Eaten by deer”"]
    expect tab.is_enabled("Not yet in 103") and not tab.is_visible("Flag 103 as lost")

    wait(1s)
    tab.click("Flag 104 as lost")
    expect tab.value("What happened?") == ""
    team.flag(team.bo, 104)
    expect becomes_true(5s, () => tab.count(css(".stop .flag")) == 2)
    tab.type("What happened?", "Drowned")
    tab.click("Flag it")
    expect tab.is_visible("Plot 104 has already been flagged.")
  })
}

test "a plot is flagged on its own screen, and a breeder dismisses the flag there" {
  with_laggards(team => {
    tab = team.ann.open_tab("/trials/{team.trial}/plots/103")
    tab.click("Flag as lost")
    tab.type("What happened?", "Eaten by deer")
    tab.click("Flag it")
    expect tab.texts(css(".flag :is(b, small, button)"))
      == ["Flagged as lost on Mar 1", "ann: “Eaten by deer”"]
    expect not tab.is_visible("Flag as lost")

    office = team.bea.open_tab("/trials/{team.trial}/plots/103")
    office.click("Dismiss the flag on 103")
    expect office.texts(css(".steps :is(b, small)"))
      == ["Flag dismissed on Mar 1", "bea", "Flagged as lost on Mar 1", "ann: “Eaten by deer”"]
    expect becomes_true(5s, () => tab.is_visible("Flag as lost") and tab.count(css(".flag")) == 0)

    team.bea.send(Server.trials.set_closed(team.trial, true))
    expect becomes_true(5s, () => not tab.is_visible("Flag as lost"))
  })
}

test "on a phone, the flag button leaves the stage buttons a row of their own" {
  with_laggards(team => {
    tab = team.ann.open_tab("/trials/{team.trial}")
    tab.resize(320, 640)
    (flag, stages) =
      (tab.bounding_box("Flag 103 as lost"), tab.bounding_box(css(".stop:first-child .stages")))
    expect flag.height >= 44.0 and flag.y + flag.height + 8.0 <= stages.y
    expect stages.width >= 260.0 and not tab.overflows_horizontally(css("html"))
  })
}
