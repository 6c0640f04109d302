import csv
import random
import test_tabs { css }
import server/scenarios
import ./team { february, peas, with_laggards, with_team }
import ./trials

with scenarios

test "a breeder checks a plan, and adds it after the last row" with test_tabs {
  with_team(team => {
    tab = team.bea.open_tab("/trials/{team.trial}/plots")
    tab.click("Add plots")
    tab.type("Field plan", "Dido, , Elf\ndido")
    expect tab.texts(css(".plan li")) == ["301 Dido", "303 Elf", "401 dido"]
    expect tab.is_visible("3 plots of 2 varieties")
    tab.click("Add these plots")
    expect tab.texts(css("tbody td:nth-child(2)")).join(" ")
      == "101 102 103 201 202 203 301 303 401"
    expect tab.texts(css("tbody td:nth-child(3)")).join(" ")
      == "Avola Bingo Cosmo Cosmo Avola Bingo Dido Elf Dido"
  })
}

test "a plan that overlaps a plot adds nothing" with test_tabs {
  with_team(team => {
    tab = team.bea.open_tab("/trials/{team.trial}/lay-out")
    tab.type("Field plan", ",,,Dido\nElf")
    tab.type("First row", "1")
    tab.click("Add these plots")
    expect tab.is_visible("Plot 201 is already laid out, so nothing was added.")
    expect team.bea.send(Server.plots.list(team.trial)).size == 6
  })
}

test "a scout sees the plots without their varieties, and can't add any" with test_tabs {
  with_team(team => {
    tab = team.ann.open_tab("/trials/{team.trial}/plots")
    expect tab.count(css("tbody tr")) == 6 and not tab.received_text().contains("Avola")
    expect not tab.is_visible("Add plots") and not tab.is_visible("Variety")
    expect team.ann.send(Server.plots.lay_out(team.trial, "Dido", 3)) fails e
      and e.kind is :forbidden
  })
}

test "a breeder corrects a plot's variety, and removes a plot" with test_tabs {
  with_team(plan: "Avola, Bnigo", team => {
    tab = team.bea.open_tab("/trials/{team.trial}/plots/102")
    tab.type("Variety", "Bingo")
    tab.click("Correct the variety")
    expect tab.is_visible("Plot 102 · Bingo")
    expect team.bea.send(Server.plots.remove(team.trial, 102, Seen.of("Bnigo"))) fails e
      and e.code == "changed_elsewhere"

    tab.visit("/trials/{team.trial}/plots/101")
    tab.click("Remove the plot")
    tab.click("Remove it")
    expect tab.texts(css("tbody td:nth-child(3)")) == ["Bingo"]
  })
}

test "a plot that has a report can't be removed" with test_tabs {
  with_team(team => {
    team.report(team.ann, 101, :close, 20)
    expect not team.bea.open_tab("/trials/{team.trial}/plots/101").is_visible("Remove the plot")
    expect team.bea.send(Server.plots.remove(team.trial, 101, Seen.of("Avola"))) fails e
      and e.message == "Plot 101 has reports, which are always kept."
  })
}

test "the table is downloaded as a spreadsheet, with no dates for a dispute" with test_tabs {
  with_team(plan: "Avola, Bingo, Cosmo", team => {
    team.catch_flowering(101, 18, 22)
    team.disagree_on(102)
    team.report(team.ann, 103, :close, 27)
    tab = team.bea.open_tab("/trials/{team.trial}/plots")
    tab.click("Download")
    expect tab.downloads()[0].body.starts_with("\u{feff}")  // Excel needs this to read accents.
    expect tab.downloads()[0].text().lines() == [
      "Plot,Variety,Status,Last without flowers,First with flowers,Span in days,Lost on",
      "101,Avola,Too wide,2027-02-18,2027-02-22,4,",
      "102,Bingo,In dispute,,,,",
      "103,Cosmo,Close,2027-02-27,,,",
    ]
  })
}

test "the table and its download give a lost plot's last visit alive, and its day" with test_tabs {
  with_laggards(team => {
    team.write_off([103, 104], february(20))
    tab = team.ann.open_tab("/trials/{team.trial}/plots?filter=status:lost")
    expect tab.texts(css("tbody td")) == [
      "103", "Lost", "Feb 19, 2027", "", "", "Feb 20, 2027", "104", "Lost", "", "", "",
      "Feb 20, 2027",
    ]
    tab.click("Download")
    expect tab.downloads()[0].text().lines()[1..]
      == ["103,Lost,2027-02-19,,,2027-02-20", "104,Lost,,,,2027-02-20"]
  })
}

test "a line's code is downloaded as text, and not as a date or a number" with test_tabs {
  with_team(plan: "3-4, 007, 21E104", team => {
    tab = team.bea.open_tab("/trials/{team.trial}/plots")
    tab.click("Download")
    expect csv.rows(tab.downloads()[0].text(), ',')[1..].map(row => row[..2].join(" "))
      == ["101 '3-4", "102 '007", "103 '21E104"]
  })
}

test "a code with a month's name is downloaded as text, and shown as it was typed" with test_tabs {
  plan = "MAR-12, 12-Mar, Dec-1, SEPT2, Oct 24, 1 january 2027, 3-4, May, Marathon 2, CF-41"
  with_team(plan: plan, team => {
    tab = team.bea.open_tab("/trials/{team.trial}/plots")
    tab.click("Download")
    expect csv.rows(tab.downloads()[0].text(), ',')[1..].map(row => row[1]) == [
      "'MAR-12", "'12-Mar", "'Dec-1", "'SEPT2", "'Oct 24", "'1 january 2027", "'3-4", "May",
      "Marathon 2", "CF-41",
    ]
    expect tab.texts(css("tbody td:nth-child(3)")).join(", ") == plan
  })
}

test "the download marks a formula and an English month, but no other language's" with test_tabs {
  with_team(plan: "Okt 24, =A1, sep.3", team => {
    tab = team.bea.open_tab("/trials/{team.trial}/plots")
    tab.click("Download")
    expect csv.rows(tab.downloads()[0].text(), ',')[1..].map(row => row[1])
      == ["Okt 24", "'=A1", "'sep.3"]
  })
}

const months =
  "January February March April May June July August September October November December"

// Every way of writing each month, in a shape and a case that are drawn. Each comes with two names
// that only just aren't dates.
test "the download marks just the names that are a month and digits" (seed: u32) with test_tabs {
  set_time_limit(2m)
  var chance = random.new(seed), lines = List<Text>(), expected = List<Text>()
  shapes: [Str] = ["#7", "7#", "12-#", "#/27", "1 # 2027", "#. 3", "#–05", "(#) 4", "0_#"]
  full = months.words().list().map(month => Text(month))
  for month in Set.of(full + full.map(it => Text(it[..3])) + ["Sept"]).into_list() {
    cased = [month, month.lower_ascii(), month.upper_ascii()][chance.below(3)]
    date = shapes[chance.below(shapes.size)].replace("#", cased)
    other =
      ["{date}x", "é{date}", "{date} May", "{cased[..2]} 7", "{cased}\u{301} 7"][chance.below(5)]
    lines.push("{date}, {cased}, {other}")
    expected += ["'{date}", cased, other]
  }

  with_team(plan: lines.join("\n"), team => {
    tab = team.bea.open_tab("/trials/{team.trial}/plots")
    tab.click("Download")

    // A variety is spelled as in its first plot, and two of the others may differ only in case.
    expect csv.rows(tab.downloads()[0].text(), ',')[1..].map(row => row[1].lower_ascii())
      == expected.map(name => name.lower_ascii())
  })
}

test "the table's filter finds all of a variety's plots, however each was typed" with test_tabs {
  with_team(plan: "Avola, Bingo, avola", team => {
    tab = team.bea.open_tab("/trials/{team.trial}/plots?filter=variety:Avola")
    expect tab.texts(css("tbody td:nth-child(2)")) == ["101", "103"]
  })
}

test "one trial's plots are kept apart from another's" {
  with_team(team => {
    other = team.bea.send(Server.trials.add(peas()))
    team.bea.send(Server.plots.lay_out(other, "Dido", 1))
    team.disagree_on(101)
    expect team.bea.send(Server.plots.list(other)).map(plot => plot.status) == [:unvisited]
    team.bea.send(Server.trials.delete(other, Seen.of(1)))
    expect team.bea.send(Server.plots.list(team.trial)).size == 6
  })
}
