// What organizers do to other people's accounts. They can demote, disable or remove each other, but
// nobody can change their own account, so an organizer is always left.
//
// Nothing here sets a password or an address, since whoever can do that can sign in as anyone, and
// read what's private to them. People choose their own passwords, by a link that's mailed to them.
import calls
import fields
import server/backend { After, Staff, Tx }
import server/email_codes
import server/members
import server/password_reset
import ./account
import ./account { UserName }
import ./account_mail
import ./notices
import ./roles
import ./roles { Role }
import ./state { database, State, Year }

// If the role went to whoever joined first, a stranger could take over a new server. If no
// organizer can sign in, a new ADMIN_EMAIL adds another, who can then disable the old ones.
pub fn add_first_organizer() {
  members.add_admin_from_env_with(
    "ADMIN_EMAIL",
    "ADMIN_PASSWORD",
    database,
    Role.organizer.rank(),
    (draft, organizer) => { draft.state.names.insert(organizer.id, "Organizer") },
  )
}

pub data Person {
  key id: Text,
  name: Text,
  email: Text,
  role: Role,
  is_invited: Bool,
  is_disabled: Bool,
  may_change: Bool,
}

pub Person is fields.Fields

export query list(staff: Staff) -> List<Person> {
  database.members().list().items.map(member => Person {
    id: member.id,
    name: account.name_of(database.state(), member.id),
    email: member.name,
    role: roles.with_rank(member.role),
    is_invited: member.invited,
    is_disabled: member.disabled,
    may_change: member.id != staff.id,
  })
}

export query count_newcomers(_: Staff) -> Int { database.members().list().items.count(is_newcomer) }

export mutation let_in(staff: Staff, edit _db: State, edit tx: Tx, id: Text) {
  check_is_newcomer(tx, id)
  decide(staff, edit tx, id, :give(:member))
}

export mutation turn_away(staff: Staff, edit _db: State, edit tx: Tx, id: Text) {
  check_is_newcomer(tx, id)
  decide(staff, edit tx, id, :disable)
}

// Keeps a decision on a newcomer from undoing what another organizer has decided meanwhile.
fn check_is_newcomer(tx: Tx, id: Str) {
  if tx.members.get(id).map(is_newcomer) != true {
    fail calls.invalid("They're no longer waiting to be let in.")
  }
}

fn is_newcomer(member: members.Member) -> Bool {
  member.role == Role.waiting.rank() and not member.disabled
}

// Adds a member, and mails them a link. Until they've used it, inviting them again sends a new one.
// Checking the mail settings needs a port, which a transaction can't use. So this returns `After`,
// and Invitation's `save` is the transaction.
export mutation invite(_: Staff, name: UserName, email: Text, role: Role) -> After<Invitation, ()> {
  account_mail.check_can_send()
  After(Invitation { name, email, role })
}

data Invitation { name: UserName, email: Text, role: Role }

Invitation is backend.Change {
  fn save(self, staff: Staff, edit db: State, edit tx: Tx) {
    member = password_reset.invite(edit tx, @email, members.as_staff(staff), database)
    members.set_role(edit tx, member.id, @role.rank(), members.as_staff(staff), database)
    db.names.put(member.id, @name)
  }
}

// Removes someone who hasn't accepted, which ends their link and frees their address.
export mutation withdraw(staff: Staff, edit db: State, edit tx: Tx, id: Text) {
  members.withdraw_invitation(edit tx, id, members.as_staff(staff), database)
  db.names.remove(id)
}

export mutation set_role(staff: Staff, edit _db: State, edit tx: Tx, id: Text, role: Role) {
  decide(staff, edit tx, id, :give(role))
}

// For someone who has left. They're signed out and can't sign in, and their entries stay.
export mutation set_disabled(
  staff: Staff,
  edit _db: State,
  edit tx: Tx,
  id: Text,
  is_disabled: Bool,
) {
  decide(staff, edit tx, id, if is_disabled { :disable } else { :enable })
}

// Forgets someone for good, and frees their address. A later account there has another id, so a
// request that comes late can't reach it. Their entries stay, since nobody else may remove those.
export mutation remove(staff: Staff, edit db: State, edit tx: Tx, id: Text) {
  claim if succeeds { (old tx).members.get(id)?.disabled == true }
  claim before members.remove_account(_, removed, _, _) { removed == id }
  claim if succeeds {
    members.remove_account returned _ and db.names.row(id) is none
  }

  // Each account that could have entered a round is still there when that's published, so its
  // address can't have entered twice.
  claim every year: Year {
    if succeeds and old db.rounds.row(year) is some(round) { round.results is not none }
  }

  // Nobody else's name is touched, and nor is any entry or result.
  claim every other: Text {
    other == id or db.names.row(other) == old db.names.row(other)
  }

  claim identical(db, State { ..old db, names: db.names })

  member = tx.members.get(id) else fail calls.invalid("They've already been removed.")
  if not member.disabled {
    fail calls.invalid("They aren't disabled, so they weren't removed.")
  }

  if db.is_during_round() {
    fail calls.invalid("Nobody can be removed until this round is published or called off.")
  }

  // A code to join belongs to the address, so it would outlive the account.
  email_codes.end_all(edit tx, member.name, database)
  members.remove_account(edit tx, id, members.as_staff(staff), database)
  db.names.remove(id)
}

type Decision = give(Role) | disable | enable

// More than one decision can let someone in, so they all come through here.
fn decide(staff: Staff, edit tx: Tx, id: Str, decision: Decision) {
  was_in = is_in(tx, id)
  match decision {
    :give(role) => members.set_role(edit tx, id, role.rank(), members.as_staff(staff), database)
    :disable => members.disable(edit tx, id, members.as_staff(staff), database)
    :enable => members.enable(edit tx, id, members.as_staff(staff), database)
  }

  if is_in(tx, id) and not was_in { notices.tell_let_in(edit tx, id) }
}

fn is_in(tx: Tx, id: Str) -> Bool {
  tx.members.get(id) is some(member) and notices.is_active(member)
}
