// One note as staff see it, with all that has happened to it.
import calls
import editing { Draft }
import icons { Icon }
import locale
import widgets/dialog
import /share/day_part { Part }
import ../../src/board { Details, HistoryLine, Summary }
import ../../src/note { Kind }
import ../../src/notes { Content }
import ../../src/replies
import ./layout { Shell }
import ./note_parts { KindMark, StatusBadge, date_and_part, kind_label, when_of }
import ./parts { Field, FormButtons, Modal }
import ./thread { StaffThread }

view NoteScreen(id: Text) at "/notes/{id}" in Shell {
  live details = await Server.board.details(id)
  live threads = await Server.replies.threads(id)
  live summary = @details.summary

  <title>"A note about {@summary.child}"</title>
  <header>
    <hgroup>
      <h1>{@summary.child}</h1>
      <p>"For {date_and_part(when_of(@summary))}"</p>
    </hgroup>
    <NoteButtons id={id} details={@details}/>
  </header>
  <div class="columns">
    <div class="wide stack">
      <NoteBody summary={@summary}/>
      if @threads is some(threads) {
        if threads.is_empty() { <p class="empty">"There are no replies."</p> }
        for thread in threads { <StaffThread note_id={id} thread={thread}/> }
      } else {
        <p class="empty">
          "Only a note's author and the office see its replies, and not for their own child or a co-parent's."
        </p>
      }
    </div>
    <History lines={@details.history}/>
  </div>
}

view NoteBody(summary: Summary) {
  <article class="card stack">
    <div class="row">
      <KindMark kind={summary.kind}/>
      <div>
        <h2>
          if summary.recipient.is_empty() { "With the office" } else { "To {summary.recipient}" }
        </h2>
        <small class="muted">"{kind_label(summary.kind)} · from {summary.author}"</small>
      </div>
      <span class="end"><StatusBadge status={summary.status}/></span>
    </div>
    <p class="words note-text">{summary.text}</p>
  </article>
}

view History(lines: List<HistoryLine>) {
  <aside class="stack">
    <h2>"What has happened"</h2>
    <ol class="list history">
      for i, line in lines key i {
        <li>
          <div>
            <span class="words">{line.text}</span><small>{locale.date_time(line.at)}</small>
          </div>
        </li>
      }
    </ol>
  </aside>
}

view NoteButtons(id: Text, details: Details) {
  live decision = calls.deciding_on(details.content)
  var is_editing = false

  action withdraw() {
    skip if running

    detail = "Its guardian will see that it was withdrawn, and no longer what it said."
    if await dialog.confirm(
      "Withdraw this note?",
      detail: detail,
      accept: "Withdraw it",
      is_destructive: true,
    ) {
      await Server.notes.withdraw(id, @decision.seen)
    }
  }

  <div class="row">
    if details.may_edit {
      <button class="ghost" on.click={@is_editing = true}><Icon name={icons.pencil}/>"Edit"</button>
    }
    if details.may_withdraw {
      <button class="ghost" on.click={withdraw()}><Icon name={icons.undo_2}/>"Withdraw"</button>
    }
    if @is_editing {
      <NoteEditor id={id} content={details.content} on.close={@is_editing = false}/>
    }
  </div>
}

view NoteEditor(id: Text, content: Content, on.close) {
  var draft = Draft.of(content)

  <Modal title="Edit this note" on.close={on.close()}>
    <form
      edits={edit @draft}
      key={id}
      on.submit={
        await Server.notes.update(id, form)
        on.close()
      }
    >
      <Field label="The day that it matters" type="date" value={edit @draft.date} required/>
      <label>
        "Part of the day"
        <select value={edit @draft.part}>
          for part in Part.all { <option value={part.name}>{part.title}</option> }
        </select>
      </label>
      <label>
        "What it's about"
        <select value={edit @draft.kind}>
          for kind in Kind.all { <option value={kind.name}>{kind_label(kind)}</option> }
        </select>
      </label>
      <label>"Note" <textarea value={edit @draft.text} required></textarea></label>
      <small class="muted">"After any change, the note has to be acknowledged again."</small>
      <FormButtons submit="Save" on.cancel={on.close()}/>
    </form>
  </Modal>
}
