// Signing in, and a user's own account. People get one by an invitation, from people.stet.
import calls { Edit }
import unicode
import server/backend { Password, Session, User }
import ./access
import ./state { database, State }

pub type UserName = state.UserName

pub fn name_of(db: State, user_id: Str) -> Text { db.names.get(user_id) else "" }

fn own_name(db: State, user: User) -> UserName {
  db.names.get(user.id) else panic("every account has a name")
}

// Saves a name that nobody could take for someone else's. An account may always keep the one that
// it has, since older data and the server's settings can give two accounts the same.
pub fn set_name(edit db: State, id: Text, name: UserName) {
  claim succeeds
    == (has_name(old db, id, name)
      or not (unicode.name_key(name).ends_with("(you)")
        or any other: Text { has_name(old db, other, name) }))
  claim if fails {
    identical(db, old db)
  } else {
    db.names.row(id) == name
      and db.names.differs_only_at((old db).names, id)
      and identical(db, State { ..old db, names: db.names })
  }

  name_key = unicode.name_key(name)
  is_kept = db.names.get(id) is some(own) and unicode.name_key(own) == name_key

  // The chart puts that after the reader's own name.
  if not is_kept and name_key.ends_with("(you)") {
    fail calls.invalid("A name can't end in “(you)”.", field: "name")
  }

  if not is_kept and db.names.all().values().any(it => unicode.name_key(it) == name_key) {
    fail calls.invalid("Another account already has that name.", field: "name")
  }

  db.names.put(id, name)
}

spec fn has_name(db: State, id: Text, name: Str) -> Bool {
  db.names.row(id) is some(saved) and unicode.name_key(saved) == unicode.name_key(name)
}

export query my_name(user: User, db: State) -> UserName { own_name(db, user) }

// A grower's name stands for their farm on everyone's chart.
export mutation rename(user: User, edit db: State, change: Edit<UserName>) -> UserName {
  name = change.over(own_name(db, user))
  set_name(edit db, user.id, name)
  name
}

export query is_planner(user: User) -> Bool { access.is_planner(user) }
export query is_admin(user: User) -> Bool { access.is_admin(user) }

export mutation sign_in(edit session: Session, email: Text, password: Password) by anyone {
  safe to repeat

  backend.sign_in(edit session, email, password, database)
}

export mutation change_password(
  edit session: Session,
  user: User,
  old_password: Password,
  new_password: Password,
) {
  backend.change_password(edit session, user, old_password, new_password, database, (_, _) => {})
}
