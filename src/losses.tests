import tasks
import server/scenarios { move_clock }
import ../share/days { date_of }
import ./disputes
import ./team { Team, with_laggards, with_team }
import ./trials
import ./varieties

with scenarios

const changed = "Plot 103 has changed since you looked. Read it again before you decide."

fn to_check(team: Team) -> Int {
  team.ann.send(Server.trials.overview(team.trial)).plots_to_check
}

fn leads(team: Team) -> Text {
  listed = team.bea.send(Server.varieties.list(team.trial))
  listed.map(it => Text("{it.name} {it.earlier_than}")).sorted().join(", ")
}

fn steps(team: Team, number: PlotNumber) -> List<Text> {
  team.plot(number).steps.map(it => "{it.kind.name} by {it.by} on {date_of(it.day)}")
}

test "a flag changes no walk or verdict, and stays open until a breeder dismisses it" {
  with_laggards(team => {
    team.flag(team.ann, 103)
    expect to_check(team) == 2 and leads(team) == "Avola 0, Bingo 1, Cleo 0"
    expect team.plot(103).flag?.reason == "Eaten by deer"
    expect team.flag(team.bo, 103) fails e and e.message == "Plot 103 has already been flagged."
    expect team.ann.send(Server.losses.dismiss(team.trial, team.seen(103))) fails e
      and e.kind is :forbidden

    move_clock(24h)
    team.bea.send(Server.losses.dismiss(team.trial, team.seen(103)))
    expect team.bea.send(Server.losses.dismiss(team.trial, team.seen(103))) fails e
      and e.message == "Plot 103 has no open flag."
    team.flag(team.bo, 103)
    expect steps(team, 103) == [
      "flagged by ann on 2027-03-01",
      "dismissed by bea on 2027-03-02",
      "flagged by bo on 2027-03-02",
    ]
  })
}

test "a reason is 1 to 300 characters, and not blank" {
  expect Reason.of(each("", " \t", "\u{a0}", "é".repeat(301))) is none
  expect Reason.of(each("x", "é".repeat(300))) is not none
}

test "a closed trial takes no flag, but one can be dismissed there" {
  with_laggards(team => {
    team.flag(team.ann, 104)
    team.bea.send(Server.trials.set_closed(team.trial, true))
    expect team.flag(team.ann, 103) fails e
      and e.message == "This trial is closed, so it takes no more flags."
    team.bea.send(Server.losses.dismiss(team.trial, team.seen(104)))
  })
}

test "a dismissal is stopped by a report or a flag that the breeder hasn't seen" {
  with_laggards(team => {
    team.flag(team.ann, 103)
    seen = team.seen(103)
    if each(true, false) {
      team.report(team.bo, 103, :close, 27)
    } else {
      team.bea.send(Server.losses.dismiss(team.trial, seen))
      team.flag(team.bo, 103)
    }

    expect team.bea.send(Server.losses.dismiss(team.trial, seen)) fails e and e.message == changed
  })
}

test "a flag doesn't hold up a choice between reports" {
  with_team(team => {
    team.disagree_on(101)
    team.flag(team.ann, 101)
    team.bea.send(Server.disputes.choose(team.trial, 101, 1, Seen.of(3)))
    expect team.plot(101).flag is not none
  })
}

test "of two scouts who flag a plot at once, just one succeeds" {
  with_team(team => {
    scouts = [copy team.ann, copy team.bo]
    simulate(only: [], () => {
      replies =
        tasks.map_index(2, i => scouts[i].post_call(Server.losses.flag(team.trial, 101, "Deer")))
      expect replies.map(reply => reply.status()).sorted() == [200, 400]
      expect team.plot(101).steps.size == 1
    })
  })
}
