import tasks
import server/scenarios { anonymous, kill, start }
import ./team { march, tap_call, with_team }

with scenarios

test "a report that's entered late narrows the span" {
  with_team(team => {
    team.catch_flowering(101, 18, 24)
    expect team.plot(101).status == :too_wide
    team.report(team.bo, 101, :close, 22)
    plot = team.plot(101)
    expect plot.status == :pinned and plot.span?.width() == 2
    expect plot.reports.map(report => report.scout) == ["ann", "bo", "ann"]
  })
}

test "a report has to be of a real plot, on a day of the trial, by someone who's signed in" {
  with_team(team => {
    tomorrow = Server.reports.check_in(team.trial, 101, :close, march(2), "")
    expect team.ann.send(tomorrow) fails e and e.message == "That day hasn't come yet in the field."
    expect team.report(team.ann, 101, :close, 14) fails e
      and e.message == "That's before the first day of scouting, 2027-02-15."
    expect team.report(team.ann, 104, :close, 20) fails e
      and e.message == "This trial has no plot 104."
    expect team.tap(anonymous(), 101, :close) fails e and e.kind is :signed_out
    expect team.plot(101).reports.is_empty()
  })
}

test "only its scout can withdraw a report, which then stays but doesn't count" {
  with_team(team => {
    team.catch_flowering(101, 18, 20)
    withdrawing = Server.reports.withdraw(team.trial, 101, 1)
    for other in [copy team.bo, copy team.bea] {
      expect other.send(withdrawing) fails e
        and e.message == "You can only withdraw your own reports."
    }

    team.ann.send(withdrawing)
    expect team.ann.send(withdrawing) fails e
      and e.message == "You've already withdrawn that report."
    expect team.plot(101).status == :close and team.plot(101).reports.size == 2
  })
}

test "a scout can't end a dispute by withdrawing their side of it" {
  with_team(team => {
    team.disagree_on(101)
    expect team.bo.send(Server.reports.withdraw(team.trial, 101, 2)) fails e
      and e.message == "That report is in dispute, so it stays until a breeder chooses."
    expect team.plot(101).status == :disputed
  })
}

test "one person can't pile up reports on a plot, or keep others from reporting there" {
  set_time_limit(3m)
  with_team(team => {
    // That's enough for a visit every day for a year, with a third of them corrected.
    for _ in 0..500 { team.report(team.ann, 101, :close, 20) }
    team.ann.send(Server.reports.withdraw(team.trial, 101, 0))
    expect team.report(team.ann, 101, :close, 20) fails e
      and e.message
        == "You've made 500 reports on this plot, which is the most that one person can."

    team.report(team.bo, 101, :flowering, 21)
    team.report(team.ann, 102, :flowering, 21)
    expect team.move(team.ann, 102, 0, 101) fails e and e.message.starts_with("You've made 500")
    expect team.plot(101).status == :pinned
  })
}

test "two scouts who disagree at the same moment both have their reports kept" {
  with_team(team => {
    simulate(only: [], () => {
      scouts = [(copy team.ann, Stage.flowering), (copy team.bo, Stage.close)]
      _ = tasks.map_index(2, i => {
        scouts[i].0.post_call(tap_call(team.trial, 101, scouts[i].1))
      })

      expect team.plot(101).reports.map(report => report.is_contested) == [true, true]
    })
  })
}

test "a withdrawal that races a contradiction either comes first or is refused" {
  with_team(team => {
    team.report(team.ann, 101, :flowering, 20)
    simulate(only: [], () => {
      (withdrawal, report) = tasks.all(
        () => team.ann.post_call(Server.reports.withdraw(team.trial, 101, 0)),
        () => team.bo.post_call(tap_call(team.trial, 101, :close)),
      )

      expect report.status() == 200 and team.plot(101).reports.size == 2
      expect (withdrawal.status(), team.plot(101).status) is (200, :close) | (403, :disputed)
    })
  })
}

test "a report is saved once, even if the server crashes or its disk fails" {
  set_time_limit(2m)
  with_team(team => {
    same_call = team.ann.with_header("idempotency-key", "first-report")
    checking_in = tap_call(team.trial, 101, :close)
    _ = simulate(() => same_call.post_call(checking_in))
    same_call.send(checking_in)
    kill()
    start([])
    expect team.plot(101).reports.size == 1
  })
}
