// The adults who look after each child, as the office records them.
import calls { Edit }
import server/backend { After, Staff, Tx, User }
import ./access
import ./account { UserName }
import ./account_mail
import ./child { Child, Guardian, Label }
import ./people { Invitation }
import ./routing
import ./state { State }

pub data Contact { relation: Label = "", phone: Label = "" }

fn Contact.new(saved: Guardian) -> Contact {
  Contact { relation: saved.relation, phone: saved.phone }
}

// `position` counts former guardians too, so nobody's color changes when another is removed.
pub data ListedGuardian {
  key id: Text,
  name: Text,
  contact: Contact,
  can_sign_in: Bool,
  position: Int,
}

export query list(user: User, db: State, child_id: Text) -> List<ListedGuardian> {
  saved = access.child_for_office(db, user, child_id)
  var listed = List<ListedGuardian>(), position = 0
  for id, guardian in saved.guardians {
    if guardian.is_current {
      (name, can_sign_in) = (db.name_of(id), db.can_sign_in(id))
      listed.push(ListedGuardian { id, name, contact: Contact(guardian), can_sign_in, position })
    }

    position += 1
  }

  listed
}

export mutation add(
  user: User,
  edit db: State,
  edit tx: Tx,
  child_id: Text,
  person_id: Text,
  contact: Contact,
) {
  var saved = access.child_for_office(db, user, child_id)
  person = db.people.get(person_id) else fail calls.invalid("That person has no account.")
  if saved.has_guardian(person_id) {
    fail calls.invalid("{person.name} is already one of {saved.name}'s guardians.")
  }

  saved.guardians[person_id] = Guardian { relation: contact.relation, phone: contact.phone }
  routing.save_child(edit db, child_id, saved, tx.now)
}

// Invites someone and adds them in one change, so that if either is refused, neither happens.
export mutation invite(
  _: Staff,
  child_id: Text,
  name: UserName,
  email: Text,
  contact: Contact,
) -> After<InvitedGuardian, ()> {
  account_mail.check_can_send()
  After(InvitedGuardian {
    child_id,
    invitation: Invitation { name, email, role: :guardian },
    contact,
  })
}

data InvitedGuardian { child_id: Text, invitation: Invitation, contact: Contact }

InvitedGuardian is backend.Change {
  fn save(self, staff: Staff, edit db: State, edit tx: Tx) {
    claim people.renames_nobody(old db, db)

    person_id = @invitation.save(staff, edit db, edit tx)
    add(User.of_staff(staff), edit db, edit tx, @child_id, person_id, @contact)
  }
}

export mutation update(
  user: User,
  edit db: State,
  edit tx: Tx,
  child_id: Text,
  person_id: Text,
  change: Edit<Contact>,
) -> Contact {
  var saved = access.child_for_office(db, user, child_id)
  contact = change.over(Contact(current(saved, person_id)))
  saved.guardians[person_id] = Guardian { relation: contact.relation, phone: contact.phone }
  routing.save_child(edit db, child_id, saved, tx.now)
  contact
}

export mutation remove(user: User, edit db: State, edit tx: Tx, child_id: Text, person_id: Text) {
  var saved = access.child_for_office(db, user, child_id)
  saved.remove_guardian(person_id)
  routing.save_child(edit db, child_id, saved, tx.now)
}

// Refuses an adult who isn't the child's guardian, as when someone has just removed them.
pub fn current(saved: Child, person_id: Str) -> Guardian {
  if saved.guardians.get(person_id) is some(guardian) and guardian.is_current { return guardian }
  fail calls.invalid("That adult isn't one of {saved.name}'s guardians.")
}
