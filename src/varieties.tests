import calls { Seen }
import test_tabs { BrowserTab, css, role }
import server/scenarios { becomes_true }
import ./disputes
import ./plots
import ./screens { findings }
import ./team { february, Team, with_laggards, with_team }

with scenarios, test_tabs

const plan = "Cosmo, Bingo, Avola\navola, Bingo, Cosmo"

// Avola's spans end on the very day that Bingo's begin, and before Cosmo's do. One plot of Cosmo
// hasn't flowered.
fn stagger_spans(team: Team) {
  team.catch_flowering(103, 17, 19)
  team.catch_flowering(201, 18, 20)
  team.catch_flowering(102, 20, 22)
  team.catch_flowering(202, 21, 25)
  team.catch_flowering(101, 23, 25)
  team.report(team.ann, 203, :close, 24)
}

// These are sorted, since the browser's order depends on which was last changed.
fn styles(tab: BrowserTab, target: Str) -> List<Text> {
  style = tab.attribute(target, "style") else ""
  style.split(';').list().map(part => Text(part.trim())).filter(part => part != "").sorted()
}

test "a breeder sees which varieties are definitely earlier" {
  with_team(plan: plan, team => {
    stagger_spans(team)
    tab = team.bea.open_tab("/trials/{team.trial}")
    tab.click("Varieties")
    expect tab.texts(css(".line b")) == ["Avola", "Bingo", "Cosmo"]
    expect tab.texts(css(".line small"))
      == ["Earlier than 1", "Earlier than none", "Earlier than none"]
    expect findings(tab) == "Definitely earlier than Cosmo Can't be told apart from Bingo"
    expect tab.texts(css(".verdict")) == ["Can't tell", "Later"]

    tab.click("Cosmo")
    expect findings(tab) == "Definitely later than Avola Can't be told apart from Bingo"
    expect tab.texts(css(".verdict")) == ["Earlier", "Can't tell"]

    // The chart runs from February 16 to 26, so each day is a tenth of it.
    expect styles(tab, css(".chosen .band")) == ["left: 70%", "width: 30%"]
    expect styles(tab, role(:img, "Plot 202: Feb 21 to Feb 25 (4 days)"))
      == ["left: 50%", "width: 40%"]
    expect styles(tab, role(:img, "Plot 203: No flowers as of Feb 24"))
      == ["left: 80%", "width: 20%"]
  })
}

test "varieties are listed as they finished flowering, and not by name" {
  with_team(plan: "Avola, Bingo, Cosmo", team => {
    team.report(team.ann, 101, :not_yet, 16)
    team.catch_flowering(102, 20, 22)
    team.catch_flowering(103, 18, 21)
    expect team.bea.send(Server.varieties.list(team.trial)).map(it => it.name)
      == ["Cosmo", "Bingo", "Avola"]
  })
}

test "a variety isn't called earlier without its plot whose name has a second space" {
  with_team(plan: "Early Onward, Bingo, Early  Onward", team => {
    team.catch_flowering(101, 16, 18)
    team.catch_flowering(102, 20, 22)
    team.catch_flowering(103, 24, 26)
    tab = team.bea.open_tab("/trials/{team.trial}/varieties?variety=Early%20Onward")
    expect findings(tab) == "Can't be told apart from Bingo"
  })
}

test "a plot in dispute is left out until the breeder chooses" {
  with_team(plan: plan, team => {
    stagger_spans(team)
    team.report(team.bo, 202, :close, 26)
    tab = team.bea.open_tab("/trials/{team.trial}/varieties?variety=Bingo")
    expect findings(tab) == "Definitely earlier than Cosmo Can't be told apart from Avola"
    expect tab.is_visible("This leaves out plot 202, in dispute. It may change when you choose.")
    expect tab.is_visible("Earlier than 1 · 1 plot left out") and tab.count(css(".bar")) == 5
    tab.click("Cosmo")
    expect tab.has_text(css("aside"), "This leaves out plot 202")
    tab.click("Bingo")

    team.bea.send(Server.disputes.choose(team.trial, 202, 1, Seen.of(3)))
    expect becomes_true(5s, () => findings(tab) == "Can't be told apart from Avola and Cosmo")
  })
}

test "a variety whose plots are all in dispute isn't compared" {
  with_team(plan: plan, team => {
    stagger_spans(team)
    for number in [103, 201] { team.report(team.bo, number, :close, 26) }
    tab = team.bea.open_tab("/trials/{team.trial}/varieties?variety=Avola")
    expect findings(tab) == "Not compared with Bingo and Cosmo"
    expect tab.texts(css(".line b")).last() == "Avola"
  })
}

test "nothing is earlier before the first visits, and a scout isn't shown even that" {
  with_team(team => {
    tab = team.bea.open_tab("/trials/{team.trial}/varieties")
    expect findings(tab) == "Can't be told apart from Bingo and Cosmo"
    expect tab.is_visible("There are no spans to draw yet.")
    expect team.ann.open_tab("/trials/{team.trial}/varieties")
      .is_visible("That's only for breeders.")
  })
}

// ## Lost plots

fn open_on(team: Team, variety: Str) -> BrowserTab {
  team.bea.open_tab("/trials/{team.trial}/varieties?variety={variety}")
}

fn remarks(tab: BrowserTab) -> List<Text> { tab.texts(css("aside .alert")) }

test "the findings name a lost plot apart from one in dispute, and the chart marks it" {
  with_laggards(team => {
    team.write_off([103], february(20))
    team.bea.send(Server.plots.lay_out(team.trial, "Avola", 2))
    team.disagree_on(201)
    tab = open_on(team, "Avola")
    expect findings(tab) == "Definitely earlier than Bingo and Cleo"
    expect remarks(tab) == [
      "This leaves out lost plot 103.",
      "This leaves out plot 201, in dispute. It may change when you choose.",
    ]

    // The chart runs from February 15 to 26.
    expect styles(tab, role(:img, "Plot 103: Lost on Feb 20, last seen alive on Feb 19"))
      == ["left: 36.4%"]
    expect tab.is_visible("Earlier than 2 · 2 plots left out")
    expect tab.texts(css(".legend li")).last() == "Lost 1"
  })
}

test "the findings say when a lost plot is all that holds a verdict back, on either side" {
  with_laggards(team => {
    team.write_off([103], february(23))
    tab = open_on(team, "Avola")
    hold = "Lost plot 103 is all that holds Avola back from being earlier than Bingo. It was seen alive, without flowers, on Feb 22."
    expect findings(tab) == "Definitely earlier than Cleo Can't be told apart from Bingo"
    expect tab.texts(css(".hold")) == [hold]
    expect styles(tab, css(".chosen .band")) == ["left: 9.1%", "width: 54.5%"]
    tab.click("Bingo")
    expect tab.texts(css(".hold")) == [hold]
    tab.click("Cleo")
    expect tab.count(css(".hold")) == 0
  })
}

test "each verdict that's held back names just the lost plots that were alive too late for it" {
  with_laggards(team => {
    team.bea.send(Server.plots.lay_out(team.trial, "Avola, Avola, Avola", 2))
    team.report(team.ann, 201, :close, 21)
    team.write_off([103, 201, 202], february(28))
    tab = open_on(team, "Avola")
    expect tab.count(css(".hold")) == 0  // Nobody has visited 203.

    team.catch_flowering(203, 16, 18)
    tab.reload()
    expect tab.texts(css(".hold")) == [
      "Lost plots 103 and 201 are all that holds Avola back from being earlier than Bingo. One was seen alive, without flowers, on Feb 25.",
      "Lost plot 103 is all that holds Avola back from being earlier than Cleo. It was seen alive, without flowers, on Feb 25.",
    ]
  })
}

test "a variety with only a lost plot isn't compared, and that plot never stops it being later" {
  with_laggards(team => {
    team.write_off([104], february(20))
    tab = open_on(team, "Cleo")
    expect findings(tab) == "Not compared with Bingo and Avola"
    expect tab.is_visible(role(:img, "Plot 104: Lost on Feb 20, with no visit before that"))

    team.bea.send(Server.plots.lay_out(team.trial, "Cleo", 2))
    team.report(team.ann, 201, :not_yet, 24)
    expect becomes_true(5s, () => findings(tab).starts_with("Definitely later than Bingo"))
    expect remarks(tab) == ["This leaves out lost plot 104."]
  })
}
