import tasks
import test_tabs { css }
import server/scenarios { becomes_true, wait }
import ./account { signed_in }
import ./team { tap_call, with_team }

with scenarios

const reports_changed =
  "This plot's reports have changed since you looked. Read them again before you choose."

test "a breeder sees what each choice would do, chooses, and then thinks again" with test_tabs {
  with_team(team => {
    team.catch_flowering(101, 18, 20)
    team.disagree_on(102)
    team.report(team.bo, 102, :close, 21)
    tab = team.bea.open_tab("/trials/{team.trial}/disputes")
    expect tab.texts(css("main h3")) == ["Plot 102 · Bingo"]
      and tab.texts(css("nav .count")) == ["1"]
    expect tab.texts(css(".outcome")) == [
      "Sets aside 2 reports. Result: Feb 18 to Feb 20 (2 days).",
      "Sets aside 1 report. Result: No flowers as of Feb 22.",
    ]
    expect tab.texts(css(".choices li:last-child b")) == ["Close on Feb 21", "Not yet on Feb 22"]
    tab.click("Choose Flowering on Feb 20 for 102")
    expect tab.is_visible("No reports contradict each other.") and tab.count(css("nav .count")) == 0

    tab.visit("/trials/{team.trial}/plots/102")
    expect tab.is_visible("Feb 18 to Feb 20 (2 days)")
    expect tab.texts(css(".reports .badge"))
      == ["Set aside by bea", "Set aside by bea", "Chosen by bea"]
    tab.click("Choose Close on Feb 21")
    tab.click("Choose it")
    expect tab.is_visible("No flowers as of Feb 21")
    wait(1s)
    tab.click("Set aside Close on Feb 21")
    tab.click("Set it aside")
    expect tab.is_visible("No flowers as of Feb 18") and tab.count(css(".reports li")) == 4
  })
}

test "reports share a card only if choosing them would set aside the same others" with test_tabs {
  with_team(team => {
    for day in [18, 19, 23] { team.report(team.ann, 101, :flowering, day) }
    for day in [20, 21, 24] { team.report(team.bo, 101, :not_yet, day) }
    tab = team.bea.open_tab("/trials/{team.trial}/disputes")
    cards = List.filled_by(4, i => tab.texts(css(".choices li:nth-child({i + 1}) b")).join(", "))
    expect tab.count(css(".choices li")) == 4
      and cards == [
        "Flowering on Feb 18, Flowering on Feb 19",
        "Not yet on Feb 20, Not yet on Feb 21",
        "Flowering on Feb 23",
        "Not yet on Feb 24",
      ]

    tab.click("Choose Not yet on Feb 21 for 101")
    expect team.plot(101).reports.map(it => it.standing)
      == [:set_aside, :set_aside, :filed, :upheld, :filed, :filed]
  })
}

test "a scout can't rule on a report, or withdraw one that was chosen" with test_tabs {
  with_team(team => {
    team.disagree_on(101)
    tab = team.ann.open_tab("/trials/{team.trial}/plots/101")
    expect tab.texts(css(".reports button")) == ["Wrong plot?", "Withdraw"]
      and tab.texts(css("nav a")) == ["Walk", "Plots"]
    tab.visit("/trials/{team.trial}/disputes")
    expect tab.is_visible("That's only for breeders.")

    choosing = Server.disputes.choose(team.trial, 101, 1, Seen.of(3))
    expect team.ann.send(choosing) fails e and e.kind is :forbidden
    expect team.ann.send(Server.disputes.set_aside(team.trial, 101, 2, Seen.of(3))) fails e
      and e.kind is :forbidden
    team.bea.send(choosing)
    expect team.ann.send(Server.reports.withdraw(team.trial, 101, 1)) fails e
      and e.message == "A breeder has ruled on that report, so it stays."
  })
}

test "a choice is stopped if a report has come in since the breeder looked" with test_tabs {
  with_team(team => {
    team.disagree_on(101)
    tab = team.bea.open_tab("/trials/{team.trial}/disputes")
    team.report(team.bo, 101, :close, 25)
    expect team.bea.send(Server.disputes.choose(team.trial, 101, 1, Seen.of(3))) fails e
      and e.message == reports_changed
    expect team.bea.send(Server.disputes.set_aside(team.trial, 101, 1, Seen.of(3))) fails e
      and e.message == reports_changed

    expect becomes_true(5s, () => tab.is_visible("Close on Feb 25"))
    wait(1s)
    tab.click("Choose Flowering on Feb 20 for 101")
    expect tab.has_text(css("body"), "has changed since") and team.plot(101).status == :disputed
  })
}

test "no ruling is taken from a dispute that has had another report since it was read" {
  with_team(plan: "Avola, Bingo", team => {
    team.report(team.ann, 101, :flowering, 20)
    team.report(team.bo, 101, :not_yet, 22)
    seen = Seen.of(team.bea.send(Server.disputes.list(team.trial))[0].revision)
    team.report(team.ann, 101, :flowering, 21)
    for index in 0..3 {
      expect team.bea.send(Server.disputes.choose(team.trial, 101, index, seen)) fails e
        and e.message == reports_changed
      expect team.bea.send(Server.disputes.set_aside(team.trial, 101, index, seen)) fails e
        and e.message == reports_changed
    }

    expect team.plot(101).reports.map(report => report.counts) == [true, true, true]
    expect team.plot(101).status == :disputed
  })
}

test "a ruling is stopped if the reports change while its dialog is open" with test_tabs {
  with_team(team => {
    team.disagree_on(101)
    tab = team.bea.open_tab("/trials/{team.trial}/plots/101")
    (button, accept) = each(
      ("Choose Flowering on Feb 20", "Choose it"),
      ("Set aside Close on Feb 18", "Set it aside"),
    )

    tab.click(button)
    team.report(team.bo, 101, :close, 25)
    wait(5s)
    tab.click(accept)
    expect tab.has_text(css("body"), "changed since")
    expect team.plot(101).reports.all(report => report.standing == :filed)
  })
}

test "of two breeders who choose differently at once, just one succeeds" {
  with_team(team => {
    team.disagree_on(101)
    breeders = [copy team.bea, signed_in("admin")]
    simulate(only: [], () => {
      replies = tasks.map_index(
        2,
        i => breeders[i].post_call(Server.disputes.choose(team.trial, 101, i + 1, Seen.of(3))),
      )
      expect replies.count(reply => reply.status() == 200) == 1
      expect team.plot(101).reports.count(report => report.counts) == 2
    })
  })
}

test "a choice that races a new report never sets that report aside unseen" {
  with_team(team => {
    team.disagree_on(101)
    simulate(only: [], () => {
      (choice, report) = tasks.all(
        () => team.bea.post_call(Server.disputes.choose(team.trial, 101, 1, Seen.of(3))),
        () => team.bo.post_call(tap_call(team.trial, 101, :close)),
      )

      expect report.status() == 200 and (choice.status() == 200 or choice.contains(reports_changed))
      expect team.plot(101).reports.map(it => it.counts)
        == [true, true, choice.status() != 200, true]
      expect team.plot(101).status == :disputed
    })
  })
}

test "a new contradiction puts a settled plot back in dispute" {
  with_team(team => {
    team.disagree_on(101)
    team.bea.send(Server.disputes.choose(team.trial, 101, 1, Seen.of(3)))
    team.report(team.bo, 101, :not_yet, 23)
    expect team.bea.send(Server.disputes.list(team.trial))[0].choices.map(it => it.report.index)
      == [1, 3]
  })
}
