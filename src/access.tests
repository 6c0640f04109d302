import calls { Edit, Seen }
import server/access_test { Customer }
import server/scenarios { TestClient, anonymous }
import server/two_worlds
import ./account { signed_in }
import ./disputes
import ./history { Version }
import ./losses
import ./main { play }
import ./people { invited }
import ./plots
import ./reports
import ./team { february, peas, tap_call }
import ./trials
import ./walk

// Everyone works on the same trials, so this is about roles. It finds each export by itself, and
// fails if someone can use one that isn't listed for them below.
test "each route refuses those whom it isn't for" with scenarios {
  set_time_limit(5m)
  access_test.run(play, set_up_users, [:shared("/*")])
}

// This plays a scene twice, changing only a secret, and fails if any route then sends an outsider
// something different.
test "only breeders can tell what a member's email address is" with scenarios {
  set_time_limit(5m)
  two_worlds.run(play, worlds => {
    (admin, (bo, _)) = (signed_in("admin"), invited("bo"))
    _ = worlds.secretly_either(
      owner: admin,
      outsiders: [copy bo, anonymous()],
      () => admin.post_call(Server.people.invite("Ann", "ann@example.com", :scout)),
      () => admin.post_call(Server.people.invite("Ann", "amy@example.com", :scout)),
    )

    trial = admin.send(Server.trials.add(peas()))
    admin.send(Server.plots.lay_out(trial, "Avola", 1))
    try_calls_on_a_plot(bo, trial)
  })
}

test "nothing that a scout reads or tries tells them what grows in a plot" with scenarios {
  set_time_limit(5m)
  two_worlds.run(play, worlds => {
    (admin, (ann, _)) = (signed_in("admin"), invited("ann"))
    trial = admin.send(Server.trials.add(peas()))
    _ = worlds.secretly_either(
      owner: admin,
      outsiders: [copy ann, anonymous()],
      () => admin.post_call(Server.plots.lay_out(trial, "Avola, Bingo", 1)),
      () => admin.post_call(Server.plots.lay_out(trial, "Cosmo, Cosmo", 1)),
    )
    try_calls_on_a_plot(ann, trial)
  })
}

test "nothing that a scout reads or tries tells them why a plot was written off" with scenarios {
  set_time_limit(5m)
  two_worlds.run(play, worlds => {
    (admin, (ann, _)) = (signed_in("admin"), invited("ann"))
    trial = admin.send(Server.trials.add(peas()))
    admin.send(Server.plots.lay_out(trial, "Avola, Bingo", 1))
    seen = Seen<List<Version>>.of([admin.send(Server.reports.of_plot(trial, 102)).version])
    _ = worlds.secretly_either(
      owner: admin,
      outsiders: [copy ann, anonymous()],
      () => admin.post_call(Server.losses.write_off(trial, seen, february(20), "Bingo drowned")),
      () => admin.post_call(Server.losses.write_off(trial, seen, february(20), "Hail")),
    )

    _ = ann.send(Server.reports.of_plot(trial, 102))
    try_calls_on_a_plot(ann, trial)
  })
}

// two_worlds can't make up the arguments for these. Some guess that plot 101 has Avola.
fn try_calls_on_a_plot(scout: TestClient, trial: Str) {
  scout.send(tap_call(trial, 101, :close))
  _ = scout.send(Server.reports.of_plot(trial, 101))
  _ = scout.send(Server.walk.board(trial, 1))
  _ = scout.post_call(Server.disputes.choose(trial, 101, 0, Seen.of(1)))
  _ = scout.post_call(Server.disputes.set_aside(trial, 101, 0, Seen.of(1)))
  scout.send(Server.reports.withdraw(trial, 101, 0))
  scout.send(Server.losses.flag(trial, 101, "Deer"))
  seen = Seen.of(Version { number: 101, revision: 2, step_count: 1 })
  _ = scout.post_call(Server.losses.dismiss(trial, seen))
  _ = scout.post_call(
    Server.losses.write_off(trial, Seen<List<Version>>.of([seen.value]), february(20), "Deer")
  )
  _ = scout.post_call(Server.losses.restore(trial, seen))
  scout.send(tap_call(trial, 101, :close))
  _ = scout.post_call(Server.reports.move(trial, 101, 1, 102))
  _ = scout.post_call(Server.plots.correct_variety(trial, 101, Edit.of("Avola", "Dido")))
  _ = scout.post_call(Server.plots.remove(trial, 101, Seen.of("Avola")))
  _ = scout.post_call(Server.trials.update(trial, Edit.of(peas(), peas())))
  _ = scout.post_call(Server.trials.add(peas()))
}

// List what a lower role may use after `except`, so that a route that's added later is refused too.
const only_for_admins = """
  /_calls/people/* except /_calls/people/list /_calls/people/invite /_calls/people/withdraw
  /_calls/people/set_disabled
  """

const not_for_scouts = """
  /_calls/* except /_calls/account/* /_calls/reset/* /_calls/session /_calls/sign_out
  /_calls/trials/list /_calls/trials/overview /_calls/trials/zones /_calls/plots/list
  /_calls/reports/* /_calls/walk/board /_calls/losses/flag
  """

// This is called for each of two users, on one server. If the test can't make an export work, it
// prints a line to add here, and a release waits for that.
fn set_up_users(name: Str) -> Customer {
  (user, signed_out, admin) = (invited(name).0, invited("old-{name}").0, signed_in("admin"))
  expect signed_out.post("/_calls/sign_out", "").status() == 204
  ((breeder, _), (leaver, leaver_id)) =
    (invited("breeder-{name}", :breeder), invited("left-{name}", :breeder))
  trial = admin.send(Server.trials.add(peas()))
  admin.send(Server.plots.lay_out(trial, "Avola, Bingo, Cosmo", 1))
  Customer {
    people: [copy user],
    staff: [copy admin, copy breeder],  // They may see every user's data.
    staff_only: ["/_calls/people/*"],
    refused: [
      (signed_out, "/_calls/account/my_name"),
      (user, not_for_scouts),
      (breeder, only_for_admins),
    ],
    leavers: [(leaver, admin.new_call(Server.people.set_disabled(leaver_id, true)))],
  }
}
