// Follows the example in README.md, step by step.
import test_tabs { css, open_tab }
import server/scenarios { wait }
import ./account { sign_in_by_form }
import ./main { play }
import ./screens { findings, stops }

test "a new user gets from signing in to a walk, a check-in and a verdict"
    with scenarios, test_tabs {
  play(() => {
    tab = open_tab("/")
    sign_in_by_form(tab, "admin", "a-password")
    tab.click("New trial")
    tab.type("Name", "Peas")
    expect tab.value("Limit, in days") == "3"
    tab.type("Scouting starts", "2027-02-22")
    tab.click("Create trial")
    tab.type("Field plan", "Avola, Bingo")
    tab.click("Add these plots")

    tab.click("Walk")
    expect tab.is_visible("2 plots to check today") and stops(tab) == "101 102"
    tab.click(css(".stake", text: "101"))
    for (stage, date) in [("Not yet", "2027-02-26"), ("Flowering", "2027-02-28")] {
      wait(1s)
      tab.click(stage)
      tab.type("Day of the visit", date)
      tab.click("Save report")
    }

    expect tab.is_visible("Feb 26 to Feb 28 (2 days)") and tab.is_visible("Pinned down")
    tab.click("Walk")
    expect stops(tab) == "102"
    tab.click("Not yet in 102")
    expect tab.is_visible("Today's walk is done")

    tab.click("Varieties")
    expect tab.texts(css("aside h2")) == ["Avola"]
    expect findings(tab) == "Definitely earlier than Bingo"
  })
}
