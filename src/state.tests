// These tests break each rule on purpose. The mutations never do, so nothing else would notice if
// one were weakened.

// It's day 10, in a trial that started on day 2.
const now = Moment.epoch() + 250h

fn peas() -> Trial { Trial { name: "Peas", limit: 3, first_day: 2, zone: "UTC" } }

fn sample_state() -> State {
  var sample = State {}
  sample.trials.insert("peas", peas())
  sample
}

// Bea is a breeder, and everyone else is a scout.
fn is_allowed(user_id: Str, make_edit: fn(edit State)) -> Bool {
  before = sample_state()
  role: Role = if user_id == "bea" { :breeder } else { :scout }
  var after = copy before, tx = saved_state.fake_tx(user_id, now, role.rank())
  make_edit(edit after)
  saved_state.run_rules(before, after, edit tx)
  tx.broken_rule is none
}

test "only a breeder can set someone else's name" {
  expect is_allowed(each("ann", "bea"), db => db.names.put("ann", "Ann"))
  expect not is_allowed("bo", db => db.names.put("ann", "Ann"))
}

test "only a breeder sets up a trial" {
  user = each("ann", "bea")
  expect is_allowed(user, db => db.trials.put("beans", peas())) == (user == "bea")
  expect is_allowed(user, db => db.trials.put("peas", Trial { ..peas(), limit: 9 }))
    == (user == "bea")
}
