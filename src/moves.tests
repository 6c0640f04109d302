// Moving a report to the right plot.
import calls { Seen }
import tasks
import server/scenarios { TestClient, kill, start }
import ../share/field { PlotNumber }
import ../share/flowering { Span }
import ./disputes
import ./reports { PlotRecord }
import ./team { february, Team, with_slip }
import ./trials
import ./walk
import ./losses

with scenarios

fn records(team: Team) -> List<PlotRecord> { List.filled_by(3, i => team.plot(101 + i)) }

fn span(last_without: Int, first_with: Int?) -> Span {
  Span {
    last_without: february(last_without).day_number(),
    first_with: first_with.map(day => february(day).day_number()),
  }
}

fn looks_needed(team: Team) -> List<Text> {
  board = team.ann.send(Server.walk.board(team.trial, 1))
  board.filter(it => it.needs_look).map(it => "{it.number} {it.need?.name else ""}")
}

// Makes a move that has to be refused and to change no plot, and returns the refusal.
fn refusal(team: Team, sender: TestClient, number: PlotNumber, index: Int, to: PlotNumber) -> Text {
  before = records(team)
  team.move(sender, number, index, to) catch e {
    expect records(team) == before
    return e.message
  }

  "It was moved."
}

test "a moved report counts on the right plot alone, and can be moved back" {
  with_slip(team => {
    team.move(team.ann, 102, 1, 101)
    (arrived, left) = (team.plot(101).reports[1], team.plot(102).reports[1])
    expect (arrived.scout, arrived.note, arrived.moved_from) == ("ann", "First blooms", 102)
    expect arrived.visit == left.visit and left.standing == :moved(101) and not left.counts
    expect records(team).map(it => it.span) == [span(16, 18), span(16, none), span(27, none)]
    expect looks_needed(team) == ["102 overdue"] and team.leads() == "Avola 1, Bingo 0, Cleo 0"

    moved = "You've already moved that report to plot 101."
    expect refusal(team, team.ann, 102, 1, each(101, 103)) == moved
    expect team.ann.send(Server.reports.withdraw(team.trial, 102, 1)) fails e and e.message == moved

    team.move(team.ann, 101, 1, 102)
    expect records(team).map(it => it.span) == [span(16, none), span(16, 18), span(27, none)]
    expect looks_needed(team) == ["101 overdue"] and team.leads() == "Avola 0, Bingo 1, Cleo 0"
    expect records(team).map(it => it.reports.size) == [2, 3, 2]
  })
}

test "a move has to be of the sender's own report, to another plot of the trial" {
  with_slip(team => {
    expect refusal(team, team.ann, 102, 1, 102) == "That report is already on plot 102."
    expect refusal(team, team.ann, 102, 1, 201) == "This trial has no plot 201."
    expect refusal(team, team.ann, 102, each(-1, 2), 101) == "There's no such report."
    for other in [copy team.bo, copy team.bea] {
      expect refusal(team, other, 102, 1, 101) == "You can only move your own reports."
    }
  })
}

table Obstacle | message: Str {
  lost         | "Plot 101 has been written off."
  closed       | "This trial is closed, so it takes no more reports."
  later_start  | "That's before the first day of scouting, 2027-02-19."
  withdrawn    | "You've already withdrawn that report."
  chosen       | "A breeder has ruled on that report, so it stays."
  set_aside    | "A breeder has ruled on that report, so it stays."
}

test "a move is refused where a check-in would be, or once the report's standing has changed" {
  with_slip(team => {
    obstacle = each(Obstacle.all)
    match obstacle {
      :lost => team.write_off([101], february(20))
      :closed => team.bea.send(Server.trials.set_closed(team.trial, true))
      :later_start => team.start_scouting(february(19))
      :withdrawn => team.ann.send(Server.reports.withdraw(team.trial, 102, 1))
      :chosen => team.bea.send(Server.disputes.choose(team.trial, 102, 1, Seen.of(2)))
      :set_aside => team.bea.send(Server.disputes.set_aside(team.trial, 102, 1, Seen.of(2)))
    }

    expect refusal(team, team.ann, 102, 1, 101) == obstacle.message
  })
}

test "a lost plot keeps its visits alive until it's restored" {
  with_slip(team => {
    team.write_off([103], february(28))
    expect refusal(team, team.ann, 103, 1, 101) == "Plot 103 has been written off."
    team.restore(103)
    team.move(team.ann, 103, 1, 101)
  })
}

test "a move can start a dispute or take a report out of one, but never ends one" {
  with_slip(team => {
    team.move(team.ann, 102, 1, 103)
    expect team.plot(103).status == :disputed and team.plot(102).span == span(16, none)

    stays = "Moving that report would end a dispute, so it stays until a breeder chooses."
    expect refusal(team, team.ann, 103, 2, 102) == stays
    team.move(team.ann, 103, 0, 101)
    expect team.plot(103).status == :disputed
    expect refusal(team, team.ann, 103, 1, 101) == stays
  })
}

test "a breeder can't bring a moved report back, or rule from a screen that missed the move" {
  with_slip(team => {
    team.move(team.ann, 102, 1, 101)
    expect team.bea.send(Server.disputes.choose(team.trial, 102, 1, Seen.of(3))) fails e
      and e.message == "Its scout has moved that report to plot 101."
    expect team.bea.send(Server.disputes.set_aside(team.trial, 102, 1, Seen.of(3))) fails e
      and e.message == "Its scout has moved that report to plot 101."
    (number, revision) = each((101, 1), (102, 2))
    expect team.bea.send(Server.disputes.choose(team.trial, number, 0, Seen.of(revision))) fails e
      and e.message.contains("changed since you looked")
  })
}

test "of a move and a call that would stop it, just one is taken when they race" {
  with_slip(team => {
    (sender, rival) = each(
      (team.ann, Server.reports.move(team.trial, 102, 1, 103)),
      (team.ann, Server.reports.withdraw(team.trial, 102, 1)),
      (team.bea, Server.disputes.choose(team.trial, 102, 1, Seen.of(2))),
      (team.bea, Server.losses.write_off(team.trial, team.all_seen([101]), february(20), "Flood")),
    )

    simulate(only: [], () => {
      (moving, other) = tasks.all(
        () => team.ann.post_call(Server.reports.move(team.trial, 102, 1, 101)),
        () => sender.post_call(rival),
      )

      is_moved = moving.status() == 200
      expect if is_moved { 400 <= other.status() < 500 } else { other.status() == 200 }
      expect (team.plot(102).reports[1].standing == :moved(101)) == is_moved
      expect team.plot(101).reports.size == if is_moved { 2 } else { 1 }
    })
  })
}

test "a move is saved once and whole, even if the server crashes or its disk fails" {
  set_time_limit(2m)
  with_slip(team => {
    same_call = team.ann.with_header("idempotency-key", "first-move")
    moving = Server.reports.move(team.trial, 102, 1, 101)
    _ = simulate(() => same_call.post_call(moving))
    same_call.send(moving)
    kill()
    start([])
    expect records(team).map(plot => plot.reports.count(it => it.counts)) == [2, 1, 2]
  })
}
