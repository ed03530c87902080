// What the server saves, and the rules that it follows. Rows are held in memory, and each change is
// synced to a log on disk before the reply is sent.
import time { Date }
import tzdata
import server/members
import server/private_rows { Private }
import server/saved_state
import server/store
import ../share/day_part { DayPart }
import ./child { Child }
import ./note { Note, Words }
import ./notices
import ./roles { Role }
import ./rules

// A form shows the message that follows each `where`.
pub type UserName = Text
  where not it.is_blank() and it.char_count() <= 100, "Enter a name of up to 100 characters."

// The accounts themselves are the library's. This has what the app needs to know about each, and
// is saved in the same change as the account.
pub data Person { name: UserName, has_joined: Bool = false, is_disabled: Bool = false }

// Until the office has chosen a `zone`, days go by UTC.
pub data School { name: UserName = "Today's Grown-Up", zone: Text? = none }

pub fn School.date_at(self, now: Moment) -> Date {
  tzdata.load(@zone else "UTC")?.to_local(now).date else time.date(now)
}

pub data ChildIndexes { guardian: store.Index<Text> }  // by each guardian, past or present

pub ChildIndexes is store.Indexes<Text, Child> {
  fn add_keys(edit self, _id: Text, saved: Child) {
    claim every id: Text {
      @guardian.has(id) == (old @guardian.has(id) or saved.guardians.has(id))
    }

    for id, _ in saved.guardians { @guardian.add(id) }
  }
}

// The dates that are numbers here are so that the prover can follow a range of them. It can't if
// `add_keys` has a loop, so a note has one key for all its departures, and one for all its calls.
pub data NoteIndexes {
  day: store.Index<Int>,
  recipient: store.Index<Text>,
  open: store.Index<Date>,
  last_departure: store.Index<Int>,
  last_told: store.Index<Int>,
}

pub NoteIndexes is store.Indexes<Text, Note> {
  fn add_keys(edit self, _id: Text, saved: Note) {
    @day.add(saved.date.day_number())
    if saved.recipient_id is some(id) { @recipient.add(id) }
    if saved.is_open() { @open.add(saved.date) }
    if saved.last_departure_date() is some(date) { @last_departure.add(date.day_number()) }
    if saved.last_told_date() is some(date) { @last_told.add(date.day_number()) }
  }
}

// A message from a guardian about a note, or the school's answer to them.
pub data Reply { author_id: Text, at: Moment, text: Words }

// Replies stay in memory for good, so a guardian can't add to a thread that has this many messages.
pub const max_thread_size = 50

pub data ReplyIndexes { thread: store.Index<(Text, Text)> }  // by note and guardian

pub ReplyIndexes is store.Indexes<(Text, Text), Private<Reply>> {
  fn add_keys(edit self, key: (Text, Text), stored: Private<Reply>) {
    @thread.add((key.0, stored.owner))
  }
}

pub type State {
  pub school: School = School {},
  pub people: store.Table<Text, Person> = store.Table(),  // by account id
  pub children: store.Table<Text, Child, store.InMemory, ChildIndexes> = store.Table(),  // by id
  pub notes: store.Table<Text, Note, store.InMemory, NoteIndexes> = store.Table(),  // by id

  // By note and reply id. A row's owner is the guardian whose thread it's in, whoever wrote it.
  pub replies: store.Table<(Text, Text), Private<Reply>, store.InMemory, ReplyIndexes> =
    store.Table(),

  // By note and guardian. This has the time of their latest reply, until the school has read it.
  pub unread: store.Table<(Text, Text), Moment> = store.Table(),
}

pub State is store.Tables

pub fn State.today(self, now: Moment) -> Date { @school.date_at(now) }

pub fn State.name_of(self, person_id: Str) -> Text { @people.get(person_id)?.name else "" }

pub fn State.child_name(self, child_id: Str) -> Text { @children.get(child_id)?.name else "" }

pub fn State.thread_size(self, note_id: Str, guardian_id: Str) -> Int {
  @replies.count_by(it => it.thread, (note_id, guardian_id))
}

// These are every family's notes, so no export may send them as they are.
pub fn State.notes_with_departures_from(self, from: Date) -> List<(Text, Note)> {
  claim every (id, saved) in result { identical(@notes.row(id), some(saved)) }
  claim every id: Text {
    if @notes.row(id) is some(saved)
        and saved.last_departure_date() is some(last)
        and last >= from {
      result.any(row => row.0 == id)
    }
  }

  @notes.all_by(it => it.last_departure).from(from.day_number()).to_list()
}

pub fn State.can_sign_in(self, person_id: Str) -> Bool {
  @people.get(person_id) is some(person) and person.has_joined and not person.is_disabled
}

pub fn State.guardian_for(self, child_id: Str, when: DayPart) -> Text? {
  // The rules and the routing both call this, so only this claim would notice a mistake in it.
  claim if @children.row(child_id) is some(about) { result == about.guardian_for(when) }

  // A change of schedule asks this about every coming note, so it doesn't copy the child.
  try @children.read(child_id, saved => saved.guardian_for(when))
}

// A withdrawn note asks nothing of anyone, so it stays where it was.
pub fn State.is_with_right_adult(self, saved: Note) -> Bool {
  // The rules and the routing share this one too.
  claim if not saved.is_withdrawn and @children.row(saved.child_id) is some(about) {
    result == (saved.recipient_id == about.guardian_for(saved.when()))
  }

  saved.is_withdrawn or saved.recipient_id == @guardian_for(saved.child_id, saved.when())
}

// Both are on some child's record, as past or present guardians. A guardian shares with themselves.
pub spec fn State.share_a_child(self, one_id: Str, other_id: Str) -> Bool {
  any id: Text {
    @children.row(id) is some(about)
      and about.guardians.has(one_id)
      and about.guardians.has(other_id)
  }
}

// The person shares no child with anyone who is or was this child's guardian.
pub spec fn State.is_unrelated(self, person_id: Str, child_id: Str) -> Bool {
  @children.row(child_id) is some(about) and every id: Text {
    if about.guardians.has(id) { not @share_a_child(person_id, id) }
  }
}

// A row that pointed at nothing would have the whole follow-up list refused. Threads are hidden by
// who is on a child's record, so a thread's guardian has to be.
pub spec fn State.is_valid(self) -> Bool {
  every id: Text {
    if @notes.row(id) is some(saved) { @children.row(saved.child_id) is not none }
  }
    and every key: (Text, Text) {
      if @unread.row(key) is not none { @notes.row(key.0) is not none }
    }
    and every key: (Text, Text) {
      if @replies.row(key) is some(reply) {
        @notes.row(key.0) is some(saved)
          and @children.row(saved.child_id) is some(about)
          and about.guardians.has(reply.owner)
      }
    }
}

pub proof fn new_state_is_valid() { claim State {}.is_valid() }

pub const database = saved_state.Database<State>.new()

// Users sign in with an email address that they've shown is theirs. Their session is in a cookie.
pub const store_options: saved_state.Options = saved_state.Options {
  members: members.Options {
    token_transport: :cookie,
    names: :confirmed_emails,
    // This lets an admin who leaves be removed by another.
    top_role: Role.admin.rank,
  },
}

pub State is saved_state.Stored {
  keeps_members = true
  keeps_jobs = true
  staff_role = Role.office.rank  // The lowest rank for an export that takes `Staff`.

  fn add_to_change(before: State, edit after: State, edit tx: saved_state.Tx) {
    notices.queue_for_change(before, after, edit tx)
  }

  // At a start, these test `is_valid` on the rows that another release saved.
  fn invariants(before: State, after: State, edit checks: saved_state.Checks) {
    State { children, notes, replies, unread, .. } = after

    has_child = notes.all_new_values(before.notes, saved => saved.child_id, id => children.has(id))
    checks.guard_rule("a note's child exists", has_child)

    has_note = unread.all_changes(before.unread, (key, _, _) => notes.has(key.0))
    checks.guard_rule("a new reply's note exists", has_note)

    on_record = replies.all_changes(before.replies, (key, _, new_reply) => {
      reply = new_reply else return true
      saved = notes.get(key.0) else return false
      children.get(saved.child_id) is some(about) and about.has_ever_had_guardian(reply.owner)
    })

    checks.guard_rule("a thread's guardian is on the child's record", on_record)
  }

  // This runs after every change, whichever mutation or job made it. If a rule is broken, nothing
  // is saved. Each `proved require` has the prover show that no change can break it.
  fn rules(before: State, after: State, edit tx: saved_state.Tx) {
    State { school, people, children, notes: _, replies, unread: _ } = after
    today = after.today(tx.now)
    is_office = roles.is_office(tx.role)

    own_account = people.all_changes(before.people, (id, _, _) => is_office or id == tx.user_id)
    kept_own_account = tx.keeps_rule("only the office changes another's account", own_account)
    proved require kept_own_account

    office_only = children.all_changes(before.children, (_, _, _) => is_office)
      and (is_office or school == before.school)
    kept_office_only = tx.keeps_rule("only the office changes the records", office_only)
    proved require kept_office_only

    on_record = rules.guardians_stay_on_record(before, after)
    kept_on_record =
      tx.keeps_rule("a child is kept, with everyone who was their guardian", on_record)
    proved require kept_on_record

    night_fixed = rules.last_night_stays_put(before, after, today)
    kept_night_fixed = tx.keeps_rule("last night stays with whoever had it", night_fixed)
    proved require kept_night_fixed

    routed = rules.notes_go_to_the_right_adult(before, after)
    kept_routed = tx.keeps_rule("a note goes to the adult who has the child then", routed)
    proved require kept_routed

    moved = rules.notes_follow_the_schedule(before, after, today)
    kept_moved = tx.keeps_rule("notes move when the schedule changes", moved)
    proved require kept_moved

    past_fixed = rules.past_notes_stay_put(before, after, today)
    kept_past_fixed = tx.keeps_rule("a past day's notes stay as they were", past_fixed)
    proved require kept_past_fixed

    afresh = rules.changed_notes_start_afresh(before, after)
    kept_afresh = tx.keeps_rule("a note that moves or changes needs a fresh acknowledgment", afresh)
    proved require kept_afresh

    needed = rules.only_changed_notes_start_afresh(before, after)
    kept_needed = tx.keeps_rule("a note is only sent again if it moves or changes", needed)
    proved require kept_needed

    standing = rules.acknowledgments_last(before, after)
    kept_standing = tx.keeps_rule("an acknowledgment stands until the note is sent again", standing)
    proved require kept_standing

    recorded = rules.departures_are_recorded(before, after)
    kept_recorded = tx.keeps_rule("a departure is recorded, with its adult and its day", recorded)
    proved require kept_recorded

    lasting = rules.departures_last(before, after)
    kept_lasting = tx.keeps_rule("a departure lasts until the note comes back", lasting)
    proved require kept_lasting

    real = rules.departures_are_real(before, after)
    kept_real = tx.keeps_rule("only an adult whom a note has left has a departure", real)
    proved require kept_real

    by_recipient = rules.only_the_recipient_acknowledges(before, after, tx.user_id)
    kept_by_recipient = tx.keeps_rule("only the adult who has a note acknowledges it", by_recipient)
    proved require kept_by_recipient

    by_staff = rules.only_staff_post(before, after, tx.user_id, roles.is_staff(tx.role))
    kept_by_staff = tx.keeps_rule("only staff post notes, in their own name", by_staff)
    proved require kept_by_staff

    by_author = rules.only_its_author_or_the_office_edits(before, after, tx.user_id, tx.role)
    kept_by_author = tx.keeps_rule("only its author or the office changes a note", by_author)
    proved require kept_by_author

    by_office = is_office or rules.nothing_is_passed_on(before, after)
    kept_by_office = tx.keeps_rule("only the office marks a note as passed on", by_office)
    proved require kept_by_office

    remembered = rules.calls_are_remembered(before, after, tx.user_id, is_office)
    kept_remembered =
      tx.keeps_rule("a call is remembered until the office has called back", remembered)
    proved require kept_remembered

    undeleted = rules.notes_are_kept(before, after)
    kept_undeleted = tx.keeps_rule("a note is kept, with its child and its author", undeleted)
    proved require kept_undeleted

    withdrawn_fixed = rules.withdrawn_notes_stay_put(before, after)
    kept_withdrawn_fixed = tx.keeps_rule("a withdrawn note stays as it was", withdrawn_fixed)
    proved require kept_withdrawn_fixed

    own_thread = rules.replies_go_in_the_recipients_thread(before, after, tx.user_id, tx.role)
    kept_own_thread =
      tx.keeps_rule("a reply is between the school and the note's guardian", own_thread)
    proved require kept_own_thread

    replies_fixed = replies.all_old_rows(before.replies, _ => false)
    kept_replies_fixed = tx.keeps_rule("no reply is changed, moved or deleted", replies_fixed)
    proved require kept_replies_fixed

    bounded = rules.guardians_never_overfill_a_thread(before, after, tx.user_id)
    kept_bounded = tx.keeps_rule("a guardian never takes a thread past its limit", bounded)
    proved require kept_bounded

    marked = rules.replies_are_new_until_read(before, after, tx.user_id, tx.role)
    kept_marked = tx.keeps_rule("a reply is new until staff who may read it have done so", marked)
    proved require kept_marked

    if not tx.skips_proof {
      proved require if before.is_valid() { after.is_valid() }
    }
  }
}
