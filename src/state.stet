// What the server saves, and the rules that it follows. Rows are held in memory, and each change is
// synced to a log on disk before the reply is sent.
import server/members
import server/saved_state
import server/store
import ../share/variety { Variety }
import ../share/weeks { Week }
import ./roles { Role }

// A form shows the message that follows each `where`.
pub type UserName = Text
  where not it.is_blank() and it.char_count() <= 100, "Enter a name of up to 100 characters."

// In crates a week.
pub type Capacity = Int where 0 <= it <= 10_000_000, "Enter a whole number from 0 to 10,000,000."

pub type State {
  // By user id. Show these to others, and not email addresses.
  pub names: store.Table<Text, UserName> = store.Table(),
  pub varieties: store.Table<Text, Variety> = store.Table(),  // by id
  pub capacity: store.Table<Week, Capacity> = store.Table(),
}

pub State is store.Tables

pub const database = saved_state.Database<State>.new()

// Users sign in with an email address that they've shown is theirs. Their session is in a cookie.
pub const store_options: saved_state.Options = saved_state.Options {
  members: members.Options {
    token_transport: :cookie,
    names: :confirmed_emails,
    // So that an admin who leaves can be removed by another.
    top_role: Role.admin.rank(),
  },
}

pub State is saved_state.Stored {
  keeps_members = true
  keeps_jobs = true
  staff_role = Role.planner.rank()  // The lowest rank for an export that takes `Staff`.

  // This runs after every change, whichever mutation, job or sign-up made it. If a rule is broken,
  // nothing is saved. `stet prove` shows that no mutation breaks one that has a `proved require`.
  fn rules(before: State, after: State, edit tx: saved_state.Tx) {
    State { names, varieties, capacity } = after
    is_planner = tx.role >= Role.planner.rank()

    only_own_name = names.all_changes(before.names, (member_id, _, _) => member_id == tx.user_id)
    tx.guard_rule("only a planner can set someone else's name", only_own_name or is_planner)

    same_varieties = varieties.all_changes(before.varieties, (_, _, _) => false)
    kept_varieties = tx.keeps_rule("only a planner changes a variety", is_planner or same_varieties)
    proved require kept_varieties

    same_capacity = capacity.all_changes(before.capacity, (_, _, _) => false)
    kept_capacity =
      tx.keeps_rule("only a planner changes the capacity", is_planner or same_capacity)
    proved require kept_capacity
  }
}
