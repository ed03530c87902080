// The emails that tell a guardian to look at their list. They never quote a note or a reply, since
// a swap can't take an email back.
import error
import smtp
import server/jobs
import server/mail
import server/saved_state { Tx }
import ../share/day_part { DayPart }
import ./access
import ./day_words { long_date, long_date_and_part }
import ./mail_settings { Mailer }
import ./note { Note }
import ./rules
import ./saved_notice { SavedNotice }
import ./state { database, State }

pub type Occasion =
  | note_sent(round: Int)
  | answered
  | withdrawn
  | day_changed(from: DayPart, round: Int)
  | day_returned(from: DayPart, round: Int)

pub data Notice { note_id: Text, guardian_id: Text, occasion: Occasion }

data Notices {}

Notices is jobs.Queue {
  name = "notices"
  Value = SavedNotice
}

pub fn queue(edit tx: Tx, notice: Notice) {
  Notices {}.add(edit tx, notice.guardian_id, SavedNotice(notice))
}

// This runs after every change, so no way of sending or moving a note can forget its email.
pub fn queue_for_change(before: State, after: State, edit tx: Tx) {
  for notice in new_rounds(before, after) + returned_days(before, after, tx.now) {
    queue(edit tx, notice)
  }
}

fn new_rounds(before: State, after: State) -> List<Notice> {
  var found = List<Notice>()
  _ = after.notes.all_changes(before.notes, (note_id, was, now) => {
    sent = now else return true
    if was?.round == sent.round { return true }
    if sent.recipient_id is some(guardian_id) {
      found.push(Notice { note_id, guardian_id, occasion: :note_sent(sent.round) })
    }

    for (guardian_id, when), left in sent.departures {
      if left.round == sent.round and left.cause is :day_changed {
        found.push(Notice { note_id, guardian_id, occasion: :day_changed(when, left.round) })
      }
    }

    true
  })

  found
}

// A coming part of a day may be a guardian's again, without a note that left them with it.
fn returned_days(before: State, after: State, now: Moment) -> List<Notice> {
  if rules.has_same_schedules(before, after) { return [] }

  (today_before, today) = (before.today(now), after.today(now))
  var found = List<Notice>()
  for (note_id, saved) in after.notes_with_departures_from(today) {
    for (guardian_id, when), left in saved.departures {
      if left.cause is :day_changed or when.date < today { continue }
      was_theirs =
        when.date >= today_before and before.guardian_for(saved.child_id, when) == guardian_id
      if not was_theirs and after.guardian_for(saved.child_id, when) == guardian_id {
        found.push(Notice { note_id, guardian_id, occasion: :day_returned(when, left.round) })
      }
    }
  }

  found
}

// Returns none if the notice has been overtaken while it waited, as by a swap.
fn subject_of(db: State, notice: Notice) -> Text? {
  saved = try db.notes.get(notice.note_id)
  if not db.can_sign_in(notice.guardian_id) { return none }
  if not access.is_guardian_of(db, notice.guardian_id, saved.child_id) { return none }

  child = db.child_name(saved.child_id)
  match notice.occasion {
    :day_changed(from, round) | :day_returned(from, round) => {
      if is_old_news(saved, notice.guardian_id, from, round) { return none }
      "A change of plan for {child} on {name_in_subject(from)}"
    }
    _ if not access.has_note(db, notice.guardian_id, saved) => none
    :withdrawn => "A change of plan for {child} on {name_in_subject(saved.when())}"
    :answered => "An answer to your reply about {child}"
    :note_sent(round) if round == saved.round and saved.needs_acknowledging() => {
      "A note about {child} for {name_in_subject(saved.when())}"
    }
    :note_sent(_) => none
  }
}

fn name_in_subject(when: DayPart) -> Text {
  match when.part {
    :before_school => long_date_and_part(when)
    :after_school => long_date(when.date)
  }
}

// Whether a note that left a guardian's part of a day in `round` is back with them for that part,
// or has since left it again.
fn is_old_news(saved: Note, guardian_id: Str, from: DayPart, round: Int) -> Bool {
  match saved.departures.get((guardian_id, from)) {
    some(latest) => latest.round != round
    none => saved.is_addressed_to(guardian_id, from)
  }
}

// Sends the notices until the server stops. account_mail logs what's wrong with the settings.
pub fn send_queued() {
  (mailer, site_url) = (mail_settings.mailer(), mail_settings.site_url()) catch _ { return }
  Notices {}.run_calls(database, :one_peer, job => send(mailer, site_url, job.value.opened()))
}

fn send(mailer: Mailer, site_url: Href, notice: Notice) {
  subject = subject_of(database.state(), notice) else return
  member = database.members().get(notice.guardian_id) else return
  address = smtp.Address.parse_international(member.name)
    else fail jobs.give_up(error.other("a guardian's address isn't valid"))

  // An answer may be about a note that has dropped off the usual list.
  link: Href = if notice.occasion is :answered {
    "{site_url}/today?older=true"
  } else {
    "{site_url}/today"
  }

  email = smtp.Mail {
    sender: smtp.Mailbox { name: database.state().school.name, address: mailer.sender },
    to: [smtp.Mailbox { name: "", address }],
    subject,
    text: "{subject} is waiting for you:\n\n{link}\n",
  }

  jobs.require_sent(mail.try_send_smtp(mailer.relay, "", email))
}
