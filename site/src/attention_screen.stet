// The staff's first screen, with the notes that haven't got through yet.
import calls
import icons { Icon }
import ../../src/account { Me }
import ../../src/attention
import ../../src/board { Summary }
import ../../src/call_backs { CallBack }
import ./layout { Shell }
import ./new_note_screen { NewNoteLink }
import ./note_parts {
  KindMark, ReplyLine, StatusBadge, relative_day_and_part, weekday_and_date, when_of,
}
import ./parts { Field, FormButtons, Modal }

const call_backs_title = "Tell them it's off"

view AttentionScreen() at "/follow-up" in Shell {
  live me = await Server.account.me()
  live open = await Server.attention.list()
  live groups = [
    ("Flagged to the office", @open.flagged),
    ("Unacknowledged and due", @open.due),
    ("With new replies", @open.replied),
    ("Unacknowledged, for later", @open.coming),
  ]

  <title>"Follow up"</title>
  <header>
    <hgroup>
      <h1>
        if @me.is_office { "Notes to follow up" } else { "Your notes to follow up" }
      </h1>
      <p>{weekday_and_date(@me.today)}</p>
    </hgroup>
    <NewNoteLink/>
  </header>
  <dl class="stats">
    <div><dt>{call_backs_title}</dt><dd>"{@open.call_backs.size}"</dd></div>
    for (title, notes) in @groups key title { <div><dt>{title}</dt><dd>"{notes.size}"</dd></div> }
  </dl>
  if @open.call_backs.is_empty() and @groups.all(((_, notes)) => notes.is_empty()) {
    <div class="empty"><Icon name={icons.circle_check}/><p>"There's nothing to follow up."</p></div>
  }
  if not @open.call_backs.is_empty() {
    <section aria-label={call_backs_title}>
      <h2>{call_backs_title}</h2>
      <ul class="list">
        for call in @open.call_backs key (call.note_id, call.when.order()) {
          <CallBackRow call={call} me={@me}/>
        }
      </ul>
    </section>
  }
  for (title, notes) in @groups key title {
    if notes.is_empty() { continue }
    <section aria-label={title}>
      <h2>{title}</h2>
      <ul class="list">
        for note in notes { <NoteRow note={note} me={@me}/> }
      </ul>
    </section>
  }
}

view CallBackRow(call: CallBack, me: Me) {
  live decision = calls.deciding_on(call.round)
  live day = relative_day_and_part(call.when, me.today)

  <li tabindex="-1">
    <KindMark kind={call.kind}/>
    <div class="what">
      <a href="/notes/{call.note_id}">"{call.child} · {@day}"</a>
      <div class="words muted">{call.text}</div>
    </div>
    <div class="who">
      <strong>
        if call.now_for is some(when) {
          "Now for: {relative_day_and_part(when, me.today)}"
        } else {
          "Withdrawn"
        }
      </strong>
      for i, how in call.told key i { <small class="words">{how}</small> }
    </div>
    if me.is_office {
      <div class="row actions">
        <button
          class="small"
          aria-label="Mark as told: {call.child}, {@day}"
          on.click={await Server.attention.mark_told(call.note_id, @decision.seen, call.when)}
        >
          <Icon name={icons.check}/>
          "Mark as told"
        </button>
      </div>
    }
  </li>
}

view NoteRow(note: Summary, me: Me) {
  when = when_of(note)

  <li tabindex="-1">
    <KindMark kind={note.kind}/>
    <div class="what">
      <a href="/notes/{note.id}">"{note.child} · {relative_day_and_part(when, me.today)}"</a>
      if note.status is :withdrawn { " "<StatusBadge status={note.status}/> }
      <p>{note.text}</p>
      if note.reply is some(reply) { <ReplyLine reply={reply}/> }
    </div>
    <div class="who">
      match note.status {
        :nobody if when.part is :before_school => <strong class="danger">
          "Nobody has them that morning"
        </strong>
        :nobody => <strong class="danger">"Nobody has them that day"</strong>
        :unreachable => <strong class="danger">"{note.recipient} can't open it"</strong>
        _ if note.recipient.is_empty() => <strong>"With the office"</strong>
        else => <strong>"To {note.recipient}"</strong>
      }
      <small>{note.contact}</small>
    </div>
    if me.is_office {
      <div class="row actions">
        if note.status is :nobody | :unreachable and when.date >= me.today {
          <a class="button small" href="/children/{note.child_id}?from={when.date}">"Schedule"</a>
        }
        if note.status is :nobody | :unreachable | :waiting { <PassOn note={note}/> }
      </div>
    }
  </li>
}

view PassOn(note: Summary) {
  live decision = calls.deciding_on(note.round)
  var is_open = false

  <button class="small" on.click={@is_open = true}><Icon name={icons.phone}/>"Passed on…"</button>
  if @is_open {
    <Modal title="Did you pass this on yourself?" on.close={@is_open = false}>
      <p class="muted">
        "The note about {note.child} will leave this list. It comes back if it moves or is edited."
      </p>
      <form
        on.submit={
          await Server.attention.pass_on(note.id, @decision.seen, form)
          @is_open = false
        }
      >
        <Field label="Whom you told, and how" name="how" required placeholder="Phoned Grandpa"/>
        <FormButtons submit="Mark as passed on" on.cancel={@is_open = false}/>
      </form>
    </Modal>
  }
}
