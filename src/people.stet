// What planners and admins do to other people's accounts. Each can change those of a lower rank,
// and admins can also demote or disable each other. Nobody can change their own, so an admin is
// always left.
//
// Nothing here sets a password or an address, since whoever can do that can sign in as anyone, and
// read what's private to them. People choose their own passwords, by a link that's mailed to them.
import calls { Seen }
import server/backend { After, Now, Staff, Tx, User }
import server/members { Member, Members }
import server/password_reset
import ../share/harvest { Harvest }
import ../share/weeks { Week }
import ./access
import ./account
import ./account { UserName }
import ./account_mail
import ./calendar
import ./forecast
import ./invitations
import ./roles
import ./roles { Role }
import ./state { database, first_admin_name, State }

// If the role went to whoever joined first, a stranger could take over a new server. If no admin
// can sign in, a new ADMIN_EMAIL adds another, who can then disable the old ones.
pub fn add_first_admin() {
  members.add_admin_from_env_with(
    "ADMIN_EMAIL",
    "ADMIN_PASSWORD",
    database,
    Role.admin.rank(),
    (draft, admin) => { draft.state.names.insert(admin.id, first_admin_name) },
  )
}

pub data Person {
  key id: Text,
  name: Text,
  email: Text,
  role: Role,
  is_invited: Bool,
  is_disabled: Bool,
  is_out_of_plan: Bool,
  may_change: Bool,
}

export query list(staff: Staff) -> List<Person> {
  database.members().list().items.map(member => Person {
    id: member.id,
    name: account.name_of(database.state(), member.id),
    email: member.name,
    role: roles.with_rank(member.role),
    is_invited: member.invited,
    is_disabled: member.disabled,
    is_out_of_plan: database.state().departed.has(member.id),
    may_change: access.may_change_account(staff, member),
  })
}

// Adds a member, and mails them a link. Until they've used it, inviting them again sends a new one.
// Checking the mail settings needs a port, which a transaction can't use. So this returns `After`,
// and Invitation's `save` is the transaction.
export mutation invite(_: Staff, name: UserName, email: Text, role: Role) -> After<Invitation, ()> {
  account_mail.check_can_send()
  After(Invitation { name, email, role })
}

data Invitation { name: UserName, email: Text, role: Role }

Invitation is backend.Change {
  fn save(self, staff: Staff, edit db: State, edit tx: Tx) {
    access.check_may_invite(staff, @role)
    member = password_reset.invite(edit tx, @email, members.as_staff(staff), database)
    members.set_role(edit tx, member.id, @role.rank(), members.as_staff(staff), database)
    account.set_name(edit db, member.id, @name)
    invitations.record_sending(edit db, staff, member.id)
  }
}

// Removes someone who hasn't accepted, which ends their link and frees their address and name.
export mutation withdraw(staff: Staff, edit db: State, edit tx: Tx, id: Text) {
  if db.count_blocks_of_grower(id) > 0 {
    fail calls.invalid("They've already joined, and have blocks. Disable them instead.")
  }

  members.withdraw_invitation(edit tx, id, members.as_staff(staff), database)
  db.names.remove(id)
  db.invitations.remove(id)
  db.departed.remove(id)
}

export mutation set_role(staff: Staff, edit db: State, edit tx: Tx, id: Text, role: Role) {
  access.check_may_give_roles(staff)
  old_rank = account_with(tx.members, id).role
  members.set_role(edit tx, id, role.rank(), members.as_staff(staff), database)
  if role.rank() < old_rank { invitations.stop_those_of(db, edit tx, staff, id) }
  if role.rank() > old_rank { invitations.record_restoring(edit db, tx.members, staff, id) }
}

fn account_with(accounts: Members, id: Str) -> Member {
  accounts.get(id) else fail calls.not_found("That account no longer exists.")
}

// The names on the invitations that disabling this account would stop.
export query invitations_at_stake(staff: Staff, id: Text) -> List<Text> {
  (db, accounts) = (database.state(), database.members())
  disabled = Member { ..account_with(accounts, id), disabled: true }
  invitations.stopped_by(db, accounts, staff, disabled).map(it => account.name_of(db, it))
}

// Someone who is disabled is signed out and can't sign in, but their crop still needs picking.
// Enabling them also puts their farm back, if it was taken out of the plan.
export mutation set_disabled(
  staff: Staff,
  edit db: State,
  edit tx: Tx,
  id: Text,
  is_disabled: Bool,
) {
  // The plan and the suggestions are made from `db`, so disabling changes none of them.
  claim if is_disabled { identical(db, old db) }
  claim if succeeds and not is_disabled {
    db.departed.row(id) is none
      and forecast.only_departure_differs(State { ..old db, invitations: db.invitations }, db, id)
  }

  if is_disabled {
    members.disable(edit tx, id, members.as_staff(staff), database)
    invitations.stop_those_of(db, edit tx, staff, id)
  } else {
    was_disabled = account_with(tx.members, id).disabled
    members.enable(edit tx, id, members.as_staff(staff), database)
    if was_disabled { invitations.record_restoring(edit db, tx.members, staff, id) }
    db.departed.remove(id)
  }
}

// What the plan loses if a farm is taken out: its crates from this week on, and how many of those
// are in planted blocks.
pub data Departure { key farm_id: Text, crates: Int, planted: Int }

export query departure(staff: Staff, db: State, now: Now, id: Text) -> Departure {
  departure_of(db, User.of_staff(staff), id, calendar.week_at(now))
}

// For a farm that has left. Its blocks stay saved.
// allow(mass-assignment): what was seen is only compared.
export mutation take_out(staff: Staff, edit db: State, edit tx: Tx, seen: Seen<Departure>) {
  claim if succeeds {
    db.departed.row(seen.value.farm_id) is not none
      and forecast.only_departure_differs(old db, db, seen.value.farm_id)
  }

  // The plan loses just as many crates as the planner was told.
  claim if succeeds {
    forecast.plan_weeks(calendar.week_at(tx.now))
        .sum(week => forecast.crop(old db, week) - forecast.crop(db, week))
      == seen.value.crates
  }

  id = seen.value.farm_id
  if not account_with(tx.members, id).disabled {
    fail calls.invalid("A farm can only be taken out of the plan while its account is disabled.")
  }

  // They're disabled already, but this refuses anyone who may not disable them.
  members.disable(edit tx, id, members.as_staff(staff), database)
  seen.check_unchanged(
    departure_of(db, User.of_staff(staff), id, calendar.week_at(tx.now)),
    message: "That farm's crates have changed since you were asked. Try again.",
  )

  db.departed.put(id, tx.now)
}

fn departure_of(db: State, planner: User, id: Str, this_week: Week) -> Departure {
  claim if succeeds {
    db.departed.row(id) is none
      and result.crates
        == forecast.plan_weeks(this_week).sum(week => forecast.farm_crates(db, id, week))
  }

  if db.departed.has(id) { fail calls.invalid("That farm is already out of the plan.") }
  planted = access.visible_blocks_of(db, planner, id)
    .filter(it => it.block.is_planted)
    .sum(it => Harvest.of(it.block, it.variety).crates_from(this_week))
  Departure { farm_id: id, crates: access.weekly_crates(db, id, this_week).sum(), planted }
}
