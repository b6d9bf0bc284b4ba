// What coordinators do to other people's accounts. They can demote or disable each other, but
// nobody can change their own account, so a coordinator is always left.
//
// Nothing here sets a password or an address, since whoever can do that can sign in as anyone, and
// read what's private to them. People choose their own passwords, by a link that's mailed to them.
import server/backend { After, Staff, Tx }
import server/members
import server/password_reset
import ./account { UserName }
import ./account_mail
import ./households { Home }
import ./roles { Role }
import ./state { database, State }

// If the role went to whoever joined first, a stranger could take over a new server. If no
// coordinator can sign in, a new ADMIN_EMAIL adds another, who can then disable the old ones.
pub fn add_first_coordinator() {
  members.add_admin_from_env_with(
    "ADMIN_EMAIL",
    "ADMIN_PASSWORD",
    database,
    Role.coordinator.rank(),
    (draft, member) => { draft.state.names.insert(member.id, "Coordinator") },
  )
}

pub data Person {
  key id: Text,
  name: Text,
  email: Text,
  role: Role,
  home: Home?,
  is_waiting: Bool,
  is_invited: Bool,
  is_disabled: Bool,
  may_change: Bool,
}

export query list(staff: Staff) -> List<Person> {
  database.members().list().items.map(member => {
    home = households.home_of(database.state(), member.id)
    role: Role = if roles.is_coordinator(member.role) { :coordinator } else { :neighbor }
    Person {
      id: member.id,
      name: account.name_of(database.state(), member.id),
      email: member.name,
      role,
      is_waiting: home is none and role is :neighbor and not member.disabled,
      home,
      is_invited: member.invited,
      is_disabled: member.disabled,
      may_change: member.id != staff.id,
    }
  })
}

// Adds a member, and mails them a link. Until they've used it, inviting them again sends a new one.
// Checking the mail settings needs a port, which a transaction can't use. So this returns `After`,
// and Invitation's `save` is the transaction. The reply is the member's id.
export mutation invite(_: Staff, name: UserName, email: Text) -> After<Invitation, Text> {
  account_mail.check_can_send()
  After(Invitation { name, email })
}

data Invitation { name: UserName, email: Text }

Invitation is backend.Change {
  fn save(self, staff: Staff, edit db: State, edit tx: Tx) -> Text {
    member = password_reset.invite(edit tx, @email, members.as_staff(staff), database)
    db.names.put(member.id, @name)
    member.id
  }
}

// Removes someone who hasn't accepted, which ends their link and frees their address.
export mutation withdraw(staff: Staff, edit db: State, edit tx: Tx, id: Text) {
  members.withdraw_invitation(edit tx, id, members.as_staff(staff), database)
  db.names.remove(id)
  db.homes.remove(id)
  db.moved_out.remove(id)
}

export mutation set_role(staff: Staff, edit _db: State, edit tx: Tx, id: Text, role: Role) {
  members.set_role(edit tx, id, role.rank(), members.as_staff(staff), database)
}

// For someone who has left. They're signed out and can't sign in, and their rows stay.
export mutation set_disabled(
  staff: Staff,
  edit _db: State,
  edit tx: Tx,
  id: Text,
  is_disabled: Bool,
) {
  if is_disabled {
    members.disable(edit tx, id, members.as_staff(staff), database)
  } else {
    members.enable(edit tx, id, members.as_staff(staff), database)
  }
}
