import tasks
import server/scenarios { move_clock }
import ../share/days { date_of }
import ./disputes
import ./reports
import ./team { february, march, tap_call, Team, with_laggards, with_team }
import ./trials
import ./walk

with scenarios

const plot_changed = "Plot 103 has changed since you looked. Read it again before you decide."

fn count_on_card(team: Team) -> Int {
  team.ann.send(Server.trials.overview(team.trial)).plots_to_check
}

fn steps(team: Team, number: PlotNumber) -> List<Text> {
  team.plot(number).steps.map(it => "{kind_text(it.kind)} by {it.by} on {date_of(it.day)}")
}

fn kind_text(kind: StepKind) -> Text {
  match kind {
    :flagged => "flagged"
    :dismissed => "dismissed"
    :written_off(lost_on) => "lost on {date_of(lost_on)}"
    :restored => "restored"
  }
}

test "a flag changes no walk or verdict, and stays open until a breeder dismisses it" {
  with_laggards(team => {
    team.flag(team.ann, 103)
    expect count_on_card(team) == 2 and team.leads() == "Avola 0, Bingo 1, Cleo 0"
    expect team.plot(103).flag?.reason == "Eaten by deer"
    expect team.flag(team.bo, 103) fails e and e.message == "Plot 103 has already been flagged."
    expect team.ann.send(Server.losses.dismiss(team.trial, team.seen(103))) fails e
      and e.kind is :forbidden

    move_clock(24h)
    team.bea.send(Server.losses.dismiss(team.trial, team.seen(103)))
    expect team.bea.send(Server.losses.dismiss(team.trial, team.seen(103))) fails e
      and e.message == "Plot 103 has no open flag."
    team.flag(team.bo, 103)
    expect steps(team, 103) == [
      "flagged by ann on 2027-03-01",
      "dismissed by bea on 2027-03-02",
      "flagged by bo on 2027-03-02",
    ]
  })
}

test "a reason is 1 to 300 characters, and not blank" {
  expect Reason.of(each("", " \t", "\u{a0}", "é".repeat(301))) is none
  expect Reason.of(each("x", "é".repeat(300))) is not none
}

test "a closed trial takes no flag, but one can be dismissed there" {
  with_laggards(team => {
    team.flag(team.ann, 104)
    team.bea.send(Server.trials.set_closed(team.trial, true))
    expect team.flag(team.ann, 103) fails e
      and e.message == "This trial is closed, so it takes no more flags."
    team.bea.send(Server.losses.dismiss(team.trial, team.seen(104)))
  })
}

test "a dismissal is stopped by a report or a flag that the breeder hasn't seen" {
  with_laggards(team => {
    team.flag(team.ann, 103)
    seen = team.seen(103)
    if each(true, false) {
      team.report(team.bo, 103, :close, 27)
    } else {
      team.bea.send(Server.losses.dismiss(team.trial, seen))
      team.flag(team.bo, 103)
    }

    expect team.bea.send(Server.losses.dismiss(team.trial, seen)) fails e
      and e.message == plot_changed
  })
}

test "a flag doesn't hold up a choice between reports" {
  with_team(team => {
    team.disagree_on(101)
    team.flag(team.ann, 101)
    team.bea.send(Server.disputes.choose(team.trial, 101, 1, Seen.of(3)))
    expect team.plot(101).flag is not none
  })
}

test "of two scouts who flag a plot at once, just one succeeds" {
  with_team(team => {
    scouts = [copy team.ann, copy team.bo]
    simulate(only: [], () => {
      replies =
        tasks.map_index(2, i => scouts[i].post_call(Server.losses.flag(team.trial, 101, "Deer")))
      expect replies.map(reply => reply.status()).sorted() == [200, 400]
      expect team.plot(101).steps.size == 1
    })
  })
}

// ## Writing off

const lost_refusal = "Plot 103 has been written off."

test "only a breeder writes a plot off, which closes its flag, or restores it" {
  with_laggards(team => {
    team.flag(team.ann, 103)
    writing =
      Server.losses.write_off(team.trial, team.all_seen([103]), february(20), "Avola drowned")
    expect team.ann.send(writing) fails e and e.kind is :forbidden
    team.bea.send(writing)
    expect team.plot(103).flag is none and team.plot(103).steps[1].reason == "Avola drowned"
    expect team.ann.send(Server.reports.of_plot(team.trial, 103)).steps.map(it => it.reason)
      == ["Eaten by deer", none]

    expect team.ann.send(Server.losses.restore(team.trial, team.seen(103))) fails e
      and e.kind is :forbidden
    team.restore(103)
    expect team.restore(103) fails e and e.message == "Plot 103 isn't written off."
    expect team.plot(103).flag is none
  })
}

test "a write-off needs a plot, and a day that has come" {
  with_laggards(team => {
    expect team.write_off([], march(1)) fails e and e.message == "Choose at least one plot."
    expect team.write_off([103], march(2)) fails e
      and e.message == "That day hasn't come yet in the field."
    team.write_off([103], march(1))
  })
}

test "once scouting has started, a day of loss can't be before its first, even in a closed trial" {
  with_laggards(team => {
    if each(false, true) { team.bea.send(Server.trials.set_closed(team.trial, true)) }
    expect team.write_off([103], february(14)) fails e
      and e.message == "That's before the first day of scouting, 2027-02-15."
    expect steps(team, 103).is_empty()
    team.write_off([103], february(15))
  })
}

test "until scouting starts, any day up to today will do, and the write-off then stays" {
  with_team(team => {
    team.start_scouting(march(8))
    expect team.write_off([101], march(2)) fails e
      and e.message == "That day hasn't come yet in the field."
    team.write_off([101], february(14))
    move_clock(6 * 24h)
    team.write_off([102], march(7))

    move_clock(24h)
    expect team.write_off([103], march(7)) fails e
      and e.message == "That's before the first day of scouting, 2027-03-08."
    team.write_off([103], march(8))
    expect steps(team, 101) == ["lost on 2027-02-14 by bea on 2027-03-01"]
    team.restore(101)
  })
}

test "several plots are written off together, or none is" {
  with_laggards(team => {
    batches: List<List<PlotNumber>> = [[102, 103, 104], [103, 104, 102]]
    expect team.write_off(each(batches), february(20)) fails e
      and e.message == "Plot 102 has a “Flowering” report that counts, so it can't be written off."
    expect team.write_off([104, 103, 103], february(20)) fails e and e.message == lost_refusal
    for number in 102..=104 { expect steps(team, number).is_empty() }

    team.write_off([103, 104], february(20))
    for number in 103..=104 {
      expect steps(team, number) == ["lost on 2027-02-20 by bea on 2027-03-01"]
    }
  })
}

test "a write-off is stopped by an unseen tap, and then stops everything but restoring" {
  with_laggards(team => {
    late = Server.losses.write_off(team.trial, team.all_seen([103]), february(20), "Drowned")
    team.tap(team.ann, 103, :not_yet)
    expect team.bea.send(late) fails e and e.message == plot_changed
    team.write_off([103], february(20))

    if each(false, true) { team.bea.send(Server.trials.set_closed(team.trial, true)) }
    expect team.tap(team.bo, 103, :flowering) fails e and e.message == lost_refusal
    expect team.ann.send(Server.reports.withdraw(team.trial, 103, 4)) fails e
      and e.message == lost_refusal
    expect team.bea.send(Server.disputes.set_aside(team.trial, 103, 4, Seen.of(5))) fails e
      and e.message == lost_refusal
    expect team.flag(team.ann, 103) fails e and e.message == lost_refusal
    expect team.bea.send(late) fails e and e.message == lost_refusal
    expect not team.ann.send(Server.reports.of_plot(team.trial, 103)).reports[4].may_withdraw
  })
}

test "a plot in dispute is only written off once its flowers are set aside" {
  with_laggards(team => {
    team.report(team.bo, 103, :flowering, 24)
    expect team.write_off([103], february(20)) fails e and e.message.contains("“Flowering”")
    team.bea.send(Server.disputes.choose(team.trial, 103, 3, Seen.of(5)))
    before = team.plot(103).reports
    team.write_off([103], february(20))
    expect team.bea.send(Server.disputes.choose(team.trial, 103, 4, Seen.of(6))) fails e
      and e.message == lost_refusal

    team.restore(103)
    expect team.plot(103).reports == before and before.size == 5
    expect team.ann.send(Server.walk.board(team.trial, 1))[2].need == :overdue
    expect team.leads() == "Avola 0, Bingo 1, Cleo 0"
    expect steps(team, 103)
      == ["lost on 2027-02-20 by bea on 2027-03-01", "restored by bea on 2027-03-01"]
  })
}

test "in a closed trial, a plot is written off and restored, but not from an old screen" {
  with_laggards(team => {
    team.bea.send(Server.trials.set_closed(team.trial, true))
    team.write_off([103], february(20))
    late = Server.losses.restore(team.trial, team.seen(103))
    team.restore(103)
    team.write_off([103], february(23))
    expect team.bea.send(late) fails e and e.message == plot_changed
  })
}

test "of a write-off and a report of flowers that race, just one is taken" {
  with_laggards(team => {
    seen = team.all_seen([104, 103])
    simulate(only: [], () => {
      (writing, report) = tasks.all(
        () => team.bea.post_call(Server.losses.write_off(team.trial, seen, february(20), "Flood")),
        () => team.bo.post_call(tap_call(team.trial, 103, :flowering)),
      )

      is_lost = writing.status() == 200
      expect if is_lost { report.contains(lost_refusal) } else { writing.contains(plot_changed) }
      expect team.plot(103).reports.size == if is_lost { 4 } else { 5 }
      for number in 103..=104 { expect steps(team, number).is_empty() != is_lost }
    })
  })
}

// ## Comparing

test "a write-off frees a verdict, unless the plot was seen alive too late" {
  (lost_on, expected) = each(
    (february(20), "Avola 2, Bingo 1, Cleo 0"),
    (february(22), "Avola 2, Bingo 1, Cleo 0"),
    (february(23), "Avola 1, Bingo 1, Cleo 0"),
    (march(1), "Avola 0, Bingo 1, Cleo 0"),
  )

  with_laggards(team => {
    team.write_off([103], lost_on)
    expect team.leads() == expected and count_on_card(team) == 1
  })
}

test "a visit that no longer counts doesn't show that a lost plot was alive" {
  with_laggards(team => {
    team.ann.send(Server.reports.withdraw(team.trial, 103, 2))
    team.write_off([103], february(23))
    expect team.leads() == "Avola 2, Bingo 1, Cleo 0"
  })
}
