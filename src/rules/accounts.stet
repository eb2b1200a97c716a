// The rules about names, invitations and farms that have left.
part of state

fn keep_account_rules(before: State, after: State, edit tx: saved_state.Tx) {
  kept_own_name = tx.keeps_rule(
    "only a planner can set someone else's name",
    is_by_planner(tx) or changes_only_own_name(before, after, tx.user_id),
  )
  proved require kept_own_name

  kept_names_apart = tx.keeps_rule(
    "no account is given a name that another has",
    new_names_are_free(before, after, tx.user_id),
  )
  proved require kept_names_apart

  tx.guard_rule(
    "an invitation is disabled unless its sender or restorer could send it",
    invitations_are_backed(after, tx.members),
  )

  kept_farms = tx.keeps_rule(
    "only a planner takes a farm out of the plan",
    is_by_planner(tx) or after.departed.all_changes(before.departed, (_, _, _) => false),
  )
  proved require kept_farms

  tx.guard_rule(
    "a farm is only out of the plan while its account is disabled",
    departed_are_disabled(after, tx.members),
  )
}

fn changes_only_own_name(before: State, after: State, user_id: Str) -> Bool {
  after.names.all_changes(before.names, (id, _, _) => id == user_id)
}

// An account may keep the name that it has. An admin who comes from the server's settings is added
// in a change of their own, and may share theirs.
fn new_names_are_free(before: State, after: State, user_id: Str) -> Bool {
  after.names.all_changes(before.names, (id, old_name, new_name) => {
    name_key = unicode.name_key(new_name else return true)
    is_excused = match old_name {
      some(was) => unicode.name_key(was) == name_key
      none => id == user_id and new_name == first_admin_name
    }

    is_excused or after.names.all()
      .to_list()
      .all(((other_id, other)) => { other_id == id or unicode.name_key(other) != name_key })
  })
}

// This reads every row, since a change to an account could break it without changing one.
fn invitations_are_backed(db: State, accounts: members.Members) -> Bool {
  db.invitations.all().to_list().all(((id, backers)) => {
    invited = accounts.get(id) else return false
    invited.disabled
      or roles.could_invite(accounts.get(backers.sender_id), invited.role)
      or roles.could_invite(accounts.get(backers.restorer_id else return false), invited.role)
  })
}

// This reads every row, since enabling an account could break it without changing one.
fn departed_are_disabled(db: State, accounts: members.Members) -> Bool {
  db.departed.all().keys().all(id => accounts.get(id)?.disabled == true)
}
