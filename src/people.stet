// What the office and admins do to other people's accounts. Each can change those of a lower rank,
// and admins can also demote or disable each other. Nobody can change their own, so an admin is
// always left.
//
// Nothing here sets a password or an address, since whoever can do that can sign in as anyone, and
// read what's private to them. People choose their own passwords, by a link that's mailed to them.
import calls { Edit }
import unicode
import server/backend { After, Staff, Tx }
import server/members
import server/password_reset
import ./account { UserName }
import ./account_mail
import ./roles
import ./roles { Role }
import ./state { database, Person, State }

// If the role went to whoever joined first, a stranger could take over a new server. If no admin
// can sign in, a new ADMIN_EMAIL adds another, who can then disable the old ones.
pub fn add_first_admin() {
  members.add_admin_from_env_with(
    "ADMIN_EMAIL",
    "ADMIN_PASSWORD",
    database,
    Role.admin.rank,
    (draft, _) => {
      draft.state.people.put(draft.tx.user_id, Person { name: "Admin", has_joined: true })
    },
  )
}

pub data Account {
  key id: Text,
  name: UserName,
  email: Text,
  role: Role,
  is_invited: Bool,
  is_disabled: Bool,
  may_change: Bool,
}

export query list(staff: Staff) -> List<Account> {
  database.members().list().items.map(member => Account {
    id: member.id,
    name: database.state().people.get(member.id)?.name else "No name",
    email: member.name,
    role: roles.with_rank(member.role),
    is_invited: member.invited,
    is_disabled: member.disabled,
    may_change: member.role < staff.role
      or (member.role == staff.role and roles.is_admin(staff.role) and member.id != staff.id),
  })
}

// Adds an account, mails its owner a link, and returns its id. Until they've used it, inviting them
// again by the same name sends a new one. Checking the mail settings needs a port, which a
// transaction can't use. So this returns `After`, and Invitation's `save` is the transaction.
export mutation invite(
  _: Staff,
  name: UserName,
  email: Text,
  role: Role,
) -> After<Invitation, Text> {
  account_mail.check_can_send()
  After(Invitation { name, email, role })
}

pub data Invitation { name: UserName, email: Text, role: Role }

pub Invitation is backend.Change {
  fn save(self, staff: Staff, edit db: State, edit tx: Tx) -> Text {
    claim renames_nobody(old db, db)

    if @role is not :guardian { roles.check_admin(staff.role) }
    if tx.members.by_name(@email) is some(holder) and holder.invited {
      invited_as = db.name_of(holder.id)
      if unicode.name_key(invited_as) != unicode.name_key(@name) {
        fail calls.invalid("That address is already invited as {unicode.trim(invited_as)}.")
      }
    }

    member = password_reset.invite(edit tx, @email, members.as_staff(staff), database)

    // A teacher who hasn't accepted yet may be invited again, as a child's guardian.
    rank = if @role is :guardian { member.role } else { @role.rank }
    members.set_role(edit tx, member.id, rank, members.as_staff(staff), database)
    if not db.people.has(member.id) { db.people.put(member.id, Person { name: @name }) }
    member.id
  }
}

pub spec fn renames_nobody(before: State, after: State) -> Bool {
  every id: Text {
    if before.people.row(id) is some(was) { after.people.row(id)?.name == was.name }
  }
}

// Removes someone who hasn't accepted, which ends their link and frees their address. Their name
// stays, since a child or a note may refer to them.
export mutation withdraw(staff: Staff, edit db: State, edit tx: Tx, id: Text) {
  members.withdraw_invitation(edit tx, id, members.as_staff(staff), database)
  _ = db.people.update(id, person => { person.is_disabled = true })
}

export mutation rename(_: Staff, edit db: State, id: Text, change: Edit<UserName>) -> UserName {
  person = db.people.get(id) else fail calls.not_found("There's no such person.")
  name = change.over(person.name)
  db.people.put(id, Person { ..person, name })
  name
}

export mutation set_role(staff: Staff, edit _db: State, edit tx: Tx, id: Text, role: Role) {
  roles.check_admin(staff.role)
  members.set_role(edit tx, id, role.rank, members.as_staff(staff), database)
}

// For someone who has left. They're signed out and can't sign in, and their rows stay.
export mutation set_disabled(
  staff: Staff,
  edit db: State,
  edit tx: Tx,
  id: Text,
  is_disabled: Bool,
) {
  _ = db.people.update(id, person => { person.is_disabled = is_disabled })
  if is_disabled {
    members.disable(edit tx, id, members.as_staff(staff), database)
  } else {
    members.enable(edit tx, id, members.as_staff(staff), database)
  }
}
