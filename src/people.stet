// What a scientist does to other people's accounts, including another scientist's. Nobody can
// change their own, so a scientist is always left.
//
// Nothing here sets a password or an address, since whoever can do that can sign in as anyone, and
// read what's private to them. People choose their own passwords, by a link that's mailed to them.
import calls { Edit, Seen }
import server/backend { After, Staff, Tx }
import server/members
import server/password_reset
import ./account
import ./account { UserName }
import ./account_mail
import ./roles
import ./roles { Role }
import ./state { database, State }

// If the role went to whoever joined first, a stranger could take over a new server. If no
// scientist can sign in, a new ADMIN_EMAIL adds another, who can then disable the old ones.
pub fn add_first_scientist() {
  members.add_admin_from_env_with(
    "ADMIN_EMAIL",
    "ADMIN_PASSWORD",
    database,
    Role.scientist.rank(),
    (draft, admin) => { draft.state.names.insert(admin.id, "Park scientist") },
  )
}

// All that a decision about someone's account depends on.
pub data Status { role: Role, is_invited: Bool, is_disabled: Bool, revision: Int }

pub data Person { key id: Text, name: UserName, email: Text, status: Status, may_change: Bool }

fn status_of(db: State, member: members.Member) -> Status {
  Status {
    role: roles.with_rank(member.role),
    is_invited: member.invited,
    is_disabled: member.disabled,
    revision: db.revisions.get(member.id) else 0,
  }
}

fn check_as_shown(db: State, tx: Tx, id: Str, seen: Seen<Status>) {
  member = tx.members.get(id) else fail calls.not_found("That person has been removed.")
  seen.check_unchanged(status_of(db, member))
}

fn count_change(edit db: State, id: Str) { db.revisions.put(id, (db.revisions.get(id) else 0) + 1) }

export query list(staff: Staff) -> List<Person> {
  database.members().list().items.map(member => Person {
    id: member.id,
    name: account.name_of(database.state(), member.id),
    email: member.name,
    status: status_of(database.state(), member),
    may_change: member.id != staff.id,
  })
}

// Adds a member, and mails them a link. Until they've used it, inviting them again sends a new one.
// Checking the mail settings needs a port, which a transaction can't use. So this returns `After`,
// and Invitation's `save` is the transaction.
export mutation invite(_: Staff, name: UserName, email: Text, role: Role) -> After<Invitation, ()> {
  account_mail.check_can_send()
  After(Invitation { name, email, role })
}

data Invitation { name: UserName, email: Text, role: Role }

Invitation is backend.Change {
  fn save(self, staff: Staff, edit db: State, edit tx: Tx) {
    member = password_reset.invite(edit tx, @email, members.as_staff(staff), database)
    members.set_role(edit tx, member.id, @role.rank(), members.as_staff(staff), database)
    if member.role != @role.rank() { count_change(edit db, member.id) }
    db.names.put(member.id, @name)
    db.senders.put(member.id, tx.user_id)
  }
}

export mutation withdraw(staff: Staff, edit db: State, edit tx: Tx, id: Text, seen: Seen<Status>) {
  check_as_shown(db, tx, id, seen)
  remove_invited(staff, edit db, edit tx, id)
}

// Removes someone who hasn't accepted, which ends their link and frees their address.
fn remove_invited(staff: Staff, edit db: State, edit tx: Tx, id: Str) {
  members.withdraw_invitation(edit tx, id, members.as_staff(staff), database)
  db.names.remove(id)
  db.senders.remove(id)
  db.revisions.remove(id)
}

// Returns how many there were.
fn withdraw_all_from(staff: Staff, edit db: State, edit tx: Tx, sender_id: Str) -> Int {
  sent = db.senders.all().to_list().filter(((_, sender)) => sender == sender_id)
  for (id, _) in sent { remove_invited(staff, edit db, edit tx, id) }
  sent.size
}

// A name is what people see on a report, so a ranger can't choose their own.
export mutation rename(_: Staff, edit db: State, id: Text, change: Edit<UserName>) -> UserName {
  name = change.over(db.names.get(id) else fail calls.not_found("That person has been removed."))
  db.names.put(id, name)
  name
}

// Returns how many of their invitations were withdrawn.
export mutation set_role(
  staff: Staff,
  edit db: State,
  edit tx: Tx,
  id: Text,
  seen: Seen<Status>,
  role: Role,
) -> Int {
  check_as_shown(db, tx, id, seen)
  if role != seen.value.role { count_change(edit db, id) }
  members.set_role(edit tx, id, role.rank(), members.as_staff(staff), database)
  if role is :scientist { 0 } else { withdraw_all_from(staff, edit db, edit tx, id) }
}

// For someone who has left. They're signed out and can't sign in, and their rows stay. Returns
// how many of their invitations were withdrawn.
export mutation set_disabled(
  staff: Staff,
  edit db: State,
  edit tx: Tx,
  id: Text,
  seen: Seen<Status>,
  is_disabled: Bool,
) -> Int {
  check_as_shown(db, tx, id, seen)
  if is_disabled != seen.value.is_disabled { count_change(edit db, id) }
  if is_disabled {
    members.disable(edit tx, id, members.as_staff(staff), database)
    withdraw_all_from(staff, edit db, edit tx, id)
  } else {
    members.enable(edit tx, id, members.as_staff(staff), database)
    0
  }
}
