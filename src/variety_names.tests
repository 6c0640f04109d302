// Every screen has to agree on which plots have the same variety.
import csv
import test_tabs { BrowserTab, css }
import server/scenarios
import ./team { Team, with_team }
import ./varieties

with scenarios, test_tabs

// A row for each way to put space between the words, with each case and each unseen character.
fn spellings() -> List<List<Text>> {
  gaps: [Str] = [" ", "  ", "\u{a0}", "\u{202f}", "\u{3000}", " \u{200b} "]
  unseen: [Str] = ["", "\u{200b}", "\u{ad}", "\u{200e}", "\u{2060}", "\u{feff}"]
  gaps.map(gap => unseen.flat_map(mark => {
    cases: List<Text> = [
      "Petit{gap}Pro{mark}vençal",
      "{mark} PETIT{gap}PROVENÇAL",
      "petit{gap}provenc\u{327}al\u{a0}{mark}",
    ]
    cases
  }))
}

test "names that read the same are one variety on every screen, and no others are" {
  set_time_limit(2m)
  with_team(plan: "Avola", team => {
    others = "PetitProvençal, Petit Provencal, Petit-Provençal, Petit Provençal 2"
    rows = spellings().map(row => row.join(",")).join("\n")
    tab = team.bea.open_tab("/trials/{team.trial}/lay-out")
    tab.type("Field plan", "{rows}\n{others}")
    expect tab.texts(css("form [role=status]")) == ["112 plots of 5 varieties"]
    tab.click("Add these plots")

    listed = team.bea.send(Server.varieties.list(team.trial))
    expect listed.map(variety => Int(variety.plots.size)).sorted() == [1, 1, 1, 1, 1, 108]

    tab.visit("/trials/{team.trial}/plots?filter=variety:Petit%20Proven%C3%A7al")
    tab.click("Download")
    expect tab.downloads()[0].text().lines()[1..].size == 108
  })
}

// The spans of 101, 102 and 103 follow one another.
fn open_varieties(team: Team) -> BrowserTab {
  team.catch_flowering(101, 16, 18)
  team.catch_flowering(102, 20, 22)
  team.catch_flowering(103, 24, 26)
  team.bea.open_tab("/trials/{team.trial}/varieties?variety=Bingo")
}

test "another i, apostrophe or dash doesn't take a plot out of its variety's verdict" {
  (first, third) = each(
    ("Kızıltan 91", "KIZILTAN 91"),
    ("Selimiye", "SELİMİYE"),
    ("Hunter's Gold", "Hunter’s Gold"),
    ("CF-41", "CF–41"),
  )

  with_team(plan: "{first}, Bingo, {third}", team => {
    tab = open_varieties(team)
    expect tab.texts(css(".line b")) == ["Bingo", first]
    expect tab.texts(css(".verdict")) == ["Can't tell"]

    tab.click("Plots")
    expect tab.texts(css("tbody td:nth-child(3)")) == [first, "Bingo", first]
    tab.click("Download")
    expect csv.rows(tab.downloads()[0].text(), ',')[3][..2] == ["103", first]
  })
}

test "a space in place of a dash, or a missing accent, makes another variety" {
  (first, third) = each(("CF-41", "CF 41"), ("Élan", "Elan"))
  with_team(plan: "{first}, Bingo, {third}", team => {
    tab = open_varieties(team)
    expect tab.texts(css(".line b")) == [first, "Bingo", third]
    expect tab.texts(css(".verdict")) == ["Earlier", "Later"]
  })
}

test "the table spells a variety as its first plot does, and Flags and a plot's page as it was typed" {
  with_team(plan: "Avola, Bingo, AVOLA", team => {
    team.flag(team.ann, 103)
    tab = team.bea.open_tab("/trials/{team.trial}/plots")
    expect tab.texts(css("tbody td:nth-child(3)")) == ["Avola", "Bingo", "Avola"]
    tab.click(css("nav a", showing: "Flags"))
    expect tab.texts(css(".open-flags tbody td:nth-child(3)")) == ["AVOLA"]
    tab.click("103")
    expect tab.texts(css("main h2")) == ["Plot 103 · AVOLA"]
  })
}
