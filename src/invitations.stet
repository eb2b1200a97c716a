// An invitation lets someone in on its sender's word, so it stops once they couldn't send it.
import server/backend { Staff, Tx }
import server/members { Member, Members }
import ./access
import ./roles
import ./state { database, Backers, State }

pub fn record_sending(edit db: State, staff: Staff, id: Text) {
  db.invitations.put(id, Backers { sender_id: staff.id, restorer_id: none })
}

// Call this after enabling an account or raising its role. If it's an invitation that its
// sender couldn't send, it's now on this person's word too.
pub fn record_restoring(edit db: State, accounts: Members, staff: Staff, id: Text) {
  backers = db.invitations.get(id) else return
  invited = accounts.get(id) else return
  if not roles.could_invite(accounts.get(backers.sender_id), invited.role) {
    db.invitations.put(id, Backers { ..backers, restorer_id: staff.id })
  }
}

// The invitations that stop if `staff` disables or demotes an account, which is then `lowered`.
// One that's above their own rank was restored by an admin, so it stays.
pub fn stopped_by(db: State, accounts: Members, staff: Staff, lowered: Member) -> List<Text> {
  db.invitations.all().to_list().filter_map(((id, backers)) => {
    invited = try accounts.get(id)
    is_theirs = backers.sender_id == lowered.id
      or (backers.restorer_id == lowered.id
        and not roles.could_invite(accounts.get(backers.sender_id), invited.role))
    stops = is_theirs
      and not invited.disabled
      and not roles.could_invite(lowered, invited.role)
      and access.may_manage(staff, invited.role)
    if stops { copy id } else { none }
  })
}

// Call this after disabling or demoting an account.
pub fn stop_those_of(db: State, edit tx: Tx, staff: Staff, id: Str) {
  lowered = tx.members.get(id) else panic("it has just been changed")
  for stopped_id in stopped_by(db, tx.members, staff, lowered) {
    members.disable(edit tx, stopped_id, members.as_staff(staff), database)
  }
}
