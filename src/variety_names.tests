// Every screen has to agree on which plots have the same variety.
import test_tabs { css }
import server/scenarios
import ./team { with_team }
import ./varieties

with scenarios, test_tabs

// A row for each way to put space between the words, with each case and each unseen character.
fn spellings() -> List<List<Text>> {
  gaps: [Str] = [" ", "  ", "\u{a0}", "\u{202f}", "\u{3000}", " \u{200b} "]
  unseen: [Str] = ["", "\u{200b}", "\u{ad}", "\u{200e}", "\u{2060}", "\u{feff}"]
  gaps.map(gap => unseen.flat_map(mark => {
    cases: List<Text> = [
      "Petit{gap}Pro{mark}vençal",
      "{mark} PETIT{gap}PROVENÇAL",
      "petit{gap}provenc\u{327}al\u{a0}{mark}",
    ]
    cases
  }))
}

test "names that read the same are one variety on every screen, and no others are" {
  set_time_limit(2m)
  with_team(plan: "Avola", team => {
    others = "PetitProvençal, Petit Provencal, Petit-Provençal, Petit Provençal 2"
    rows = spellings().map(row => row.join(",")).join("\n")
    tab = team.bea.open_tab("/trials/{team.trial}/lay-out")
    tab.type("Field plan", "{rows}\n{others}")
    expect tab.texts(css("form [role=status]")) == ["112 plots of 5 varieties"]
    tab.click("Add these plots")

    listed = team.bea.send(Server.varieties.list(team.trial))
    expect listed.map(variety => Int(variety.plots.size)).sorted() == [1, 1, 1, 1, 1, 108]

    tab.visit("/trials/{team.trial}/plots?filter=variety:Petit%20Proven%C3%A7al")
    tab.click("Download")
    expect tab.downloads()[0].text().lines()[1..].size == 108
  })
}
