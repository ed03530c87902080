// What the server saves, and the rules that it follows. Rows are held in memory, and each change is
// synced to a log on disk before the reply is sent.
import time { Date }
import tzdata
import server/members
import server/saved_state
import server/store
import ./child { Child }
import ./roles { Role }

// A form shows the message that follows each `where`.
pub type UserName = Text
  where not it.is_blank() and it.char_count() <= 100, "Enter a name of up to 100 characters."

// The accounts themselves are the library's. This has what the app needs to know about each, and
// is saved in the same change as the account.
pub data Person { name: UserName, has_joined: Bool = false, is_disabled: Bool = false }

// Until the office has chosen a `zone`, days go by UTC.
pub data School { name: UserName = "Today's Grown-Up", zone: Text? = none }

pub fn School.date_at(self, now: Moment) -> Date {
  tzdata.load(@zone else "UTC")?.to_local(now).date else time.date(now)
}

pub type State {
  pub school: School = School {},
  pub people: store.Table<Text, Person> = store.Table(),   // by account id
  pub children: store.Table<Text, Child> = store.Table(),  // by id
}

pub State is store.Tables

pub fn State.today(self, now: Moment) -> Date { @school.date_at(now) }

pub fn State.name_of(self, person_id: Str) -> Text { @people.get(person_id)?.name else "" }

pub fn State.can_sign_in(self, person_id: Str) -> Bool {
  @people.get(person_id) is some(person) and person.has_joined and not person.is_disabled
}

pub fn State.save_child(edit self, id: Str, changed: Child) {
  @children.put(id, Child { ..changed, revision: changed.revision + 1 })
}

pub const database = saved_state.Database<State>.new()

// Users sign in with an email address that they've shown is theirs. Their session is in a cookie.
pub const store_options: saved_state.Options = saved_state.Options {
  members: members.Options {
    token_transport: :cookie,
    names: :confirmed_emails,
    // This lets an admin who leaves be removed by another.
    top_role: Role.admin.rank,
  },
}

pub State is saved_state.Stored {
  keeps_members = true
  keeps_jobs = true
  staff_role = Role.office.rank  // The lowest rank for an export that takes `Staff`.

  // This runs after every change, whichever mutation or job made it. If a rule is broken, nothing
  // is saved. Each `proved require` has the prover show that no change can break it.
  fn rules(before: State, after: State, edit tx: saved_state.Tx) {
    State { school, people, children } = after
    is_office = roles.is_office(tx.role)

    own_account = people.all_changes(before.people, (id, _, _) => is_office or id == tx.user_id)
    kept_own_account = tx.keeps_rule("only the office changes another's account", own_account)
    proved require kept_own_account

    office_only = children.all_changes(before.children, (_, _, _) => is_office)
      and (is_office or school == before.school)
    kept_office_only = tx.keeps_rule("only the office changes the records", office_only)
    proved require kept_office_only
  }
}
