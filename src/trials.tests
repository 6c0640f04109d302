import test_tabs { css }
import server/scenarios { anonymous }
import ./account { signed_in }
import ./main { play }
import ./people { invited }

with scenarios

// A scene begins on Monday, March 1, 2027, so scouting has been going on for a while.
pub fn peas() -> Details {
  Details { name: "Peas", limit: 3, starts_on: february(15), zone: "UTC" }
}

pub fn february(day: Int) -> time.Date { time.Date.of(2027, 2, day) else panic("no such day") }

test "a breeder starts a trial, and a scout sees it" with test_tabs {
  play(() => {
    tab = invited("bea", :breeder).0.open_tab("/")
    expect tab.has_text(css("main"), "There are no trials yet.")
    tab.click("New trial")
    tab.type("Name", "Spring peas")
    tab.type("Limit, in days", "0")
    tab.type("Scouting starts", "2027-03-08")
    tab.click("Create trial")
    expect tab.is_visible("Choose a limit from 1 to 30 days.")
    tab.type("Limit, in days", "4")
    tab.click("Create trial")

    scout = invited("ann").0.open_tab("/")
    expect scout.is_visible("Spring peas")
      and scout.is_visible("Scouting from Mar 8 · limit 4 days")
    expect not scout.is_visible("New trial")
  })
}

test "a scout can't start a trial, and a visitor can't list them" {
  play(() => {
    expect invited("ann").0.send(Server.trials.add(peas())) fails e
      and e.message == "That's only for breeders."
    expect anonymous().send(Server.trials.list()) fails e and e.kind is :signed_out
  })
}

test "today is the day in the field's time zone, which has to be a real one" {
  play(() => {
    admin = signed_in("admin")
    _ = admin.send(Server.trials.add(Details { ..peas(), zone: "Pacific/Honolulu" }))
    expect admin.send(Server.trials.list())[0].today == february(28).day_number()
    expect admin.send(Server.trials.add(Details { ..peas(), zone: "Mars/Olympus" })) fails e
      and e.message == "Choose the field's time zone from the list."
  })
}
