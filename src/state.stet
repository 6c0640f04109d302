// What the server saves, and the rules that every change has to follow. access.stet says who may
// see and do what.
import tzdata
import server/members
import server/saved_state
import server/store
import ../share/days { Day }
import ../share/trial_settings { Limit, TrialName }
import ./roles { Role }

pub type UserName = Text
  where not it.is_blank() and it.char_count() <= 100, "Enter a name of up to 100 characters."

pub data Trial {
  name: TrialName,
  limit: Limit,
  first_day: Day,  // when scouting starts
  zone: Text,      // the field's time zone, such as "Europe/Berlin"
}

// The day that it is in the field, wherever the server or the reader may be.
pub fn Trial.today(self, now: Moment) -> Day {
  zone = tzdata.load(@zone) else panic("a trial is only saved with a known time zone")
  zone.to_local(now).date.day_number()
}

pub type State {
  pub names: store.Table<Text, UserName> = store.Table(),  // by user id
  pub trials: store.Table<Text, Trial> = store.Table(),
}

pub State is store.Tables

pub const database = saved_state.Database<State>.new()

// Users sign in with an email address that they've shown is theirs. Their session is in a cookie.
pub const store_options: saved_state.Options = saved_state.Options {
  members: members.Options {
    token_transport: :cookie,
    names: :confirmed_emails,
    top_role: Role.admin.rank(),  // so that an admin who leaves can be removed by another
  },
}

pub State is saved_state.Stored {
  keeps_members = true
  keeps_jobs = true
  staff_role = Role.breeder.rank()

  // These are checked after every change, and proved for every mutation.
  fn rules(before: State, after: State, edit tx: saved_state.Tx) {
    State { names, trials } = after
    is_breeder = roles.is_breeder(tx.role)

    only_own_name = names.all_changes(before.names, (member_id, _, _) => member_id == tx.user_id)
    tx.guard_rule("only a breeder can set someone else's name", only_own_name or is_breeder)

    is_same_setup = trials.all_changes(before.trials, (_, _, _) => false)
    kept_setup = tx.keeps_rule("only a breeder sets up a trial", is_breeder or is_same_setup)
    proved require kept_setup
  }
}
