import test_tabs { css }
import server/scenarios { anonymous, becomes_true }
import ./account { signed_in }
import ./main { play }
import ./people { invited }
import ./reports
import ./team { february, peas, with_team }

with scenarios

test "a breeder starts a trial, and a scout sees it" with test_tabs {
  play(() => {
    tab = invited("bea", :breeder).0.open_tab("/")
    expect tab.has_text(css("main"), "There are no trials yet.")
    tab.click("New trial")
    tab.type("Name", "Spring peas")
    tab.type("Limit, in days", "0")
    tab.type("Scouting starts", "2027-03-08")
    tab.click("Create trial")
    expect tab.is_visible("Choose a limit from 1 to 30 days.")
    tab.type("Limit, in days", "4")
    tab.click("Create trial")

    scout = invited("ann").0.open_tab("/")
    expect scout.is_visible("Spring peas")
      and scout.is_visible("Scouting from Mar 8, 2027 · limit 4 days")
    expect not scout.is_visible("New trial")
  })
}

test "a scout can't start a trial, and a visitor can't list them" {
  play(() => {
    expect invited("ann").0.send(Server.trials.add(peas())) fails e
      and e.message == "That's only for breeders."
    expect anonymous().send(Server.trials.list()) fails e and e.kind is :signed_out
  })
}

test "today is the day in the field's time zone, which has to be a real one" {
  play(() => {
    admin = signed_in("admin")
    _ = admin.send(Server.trials.add(Details { ..peas(), zone: "Pacific/Honolulu" }))
    expect admin.send(Server.trials.list())[0].today == february(28).day_number()
    expect admin.send(Server.trials.add(Details { ..peas(), zone: "Mars/Olympus" })) fails e
      and e.message == "Choose the field's time zone from the list."
  })
}

test "a new limit changes the walk and which spans are too wide" with test_tabs {
  with_team(plan: "Avola, Bingo", team => {
    team.catch_flowering(101, 18, 21)
    team.report(team.ann, 102, :not_yet, 27)
    walk = team.ann.open_tab("/trials/{team.trial}")
    expect walk.is_visible("No plot needs a look today") and walk.is_visible("Pinned down")

    tab = team.bea.open_tab("/trials/{team.trial}")
    tab.click("Settings")
    tab.type("Limit, in days", "2")
    tab.click("Save")
    expect becomes_true(
      5s,
      () => walk.is_visible("1 plot to check today") and walk.is_visible("Too wide"),
    )
  })
}

test "a breeder gives a trial a time zone where scouting hasn't started" with test_tabs {
  with_team(team => {
    tab = team.bea.open_tab("/trials/{team.trial}/settings")
    tab.type("Scouting starts", "2027-03-01")
    tab.type("Time zone", "pago p")
    tab.click("Pacific/Pago Pago")
    tab.click("Save")
    tab.click("Walk")
    expect tab.is_visible("Sunday, Feb 28 · limit 3 days")
    expect tab.is_visible("Scouting starts on Monday, Mar 1.") and tab.count(css(".ringed")) == 0
    tab.visit("/")
    expect tab.is_visible("Nothing to check today")
  })
}

test "one breeder's settings don't overwrite another's" {
  with_team(team => {
    _ = team.bea.send(Server.trials.update(team.trial, Edit.of(peas(), Details {
      ..peas(),
      limit: 5,
    })))

    late = Server.trials.update(team.trial, Edit.of(peas(), Details { ..peas(), limit: 2 }))
    expect signed_in("admin").send(late) fails e and e.code == "changed_elsewhere"
    expect team.ann.send(late) fails e and e.kind is :forbidden
    expect team.bea.send(Server.trials.details(team.trial)).limit == 5
  })
}

test "a closed trial has no walk and takes no reports, until it's reopened" with test_tabs {
  with_team(team => {
    team.report(team.ann, 101, :close, 20)
    office = team.bea.open_tab("/trials/{team.trial}/settings")
    office.click("Close the trial")
    office.type("Name", "Last year's peas")  // Saving its settings mustn't reopen it.
    office.click("Save")

    tab = team.ann.open_tab("/trials/{team.trial}")
    expect tab.is_visible("This trial is closed, so there's nothing to walk.")
    tab.click("Plot 101: Close")
    expect not tab.is_visible("Save report") and not tab.is_visible("Withdraw")
    expect team.report(team.ann, 101, :close, 21) fails e
      and e.message == "This trial is closed, so it takes no more reports."
    expect team.ann.send(Server.reports.withdraw(team.trial, 101, 0)) fails e
      and e.message == "This trial is closed."
    expect team.ann.send(Server.trials.set_closed(team.trial, false)) fails e
      and e.kind is :forbidden

    office.click("Reopen the trial")
    team.report(team.ann, 101, :close, 21)
  })
}

test "a trial that has no reports can be deleted, if it's as the breeder saw it" with test_tabs {
  with_team(team => {
    expect team.ann.send(Server.trials.delete(team.trial, Seen.of(6))) fails e
      and e.kind is :forbidden
    expect team.bea.send(Server.trials.delete(team.trial, Seen.of(0))) fails e
      and e.code == "changed_elsewhere"
    tab = team.bea.open_tab("/trials/{team.trial}/settings")
    tab.click("Delete the trial")
    tab.click("Delete it")
    expect tab.address() == "/" and team.bea.send(Server.trials.list()).is_empty()
    expect team.report(team.ann, 101, :close, 20) fails e and e.message == "There's no such trial."
  })
}

test "even a withdrawn report keeps a trial from being deleted" with test_tabs {
  with_team(team => {
    team.report(team.ann, 203, :close, 20)
    team.ann.send(Server.reports.withdraw(team.trial, 203, 0))
    expect not team.bea.open_tab("/trials/{team.trial}/settings").is_visible("Delete the trial")
    expect team.bea.send(Server.trials.delete(team.trial, Seen.of(6))) fails e
      and e.message == "This trial has reports, which are always kept. You can close it instead."
  })
}
