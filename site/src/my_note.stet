// One note on a guardian's list.
import calls
import icons { Icon }
import ../../src/daily { MyNote }
import ../../src/replies
import ./note_parts { KindMark, kind_label }
import ./thread { MessageForm, Messages }

pub fn needs_acknowledging(note: MyNote) -> Bool { not (note.is_acknowledged or note.is_withdrawn) }

pub view NoteCard(note: MyNote) {
  live decision = calls.deciding_on(note.delivery)
  var is_replying = false

  <article class="card stack" class.waiting={needs_acknowledging(note)} tabindex="-1">
    <div class="heading">
      <KindMark kind={note.kind}/>
      <div>
        <h4>{note.child}</h4>
        <small class="muted">"{kind_label(note.kind)} · from {note.author}"</small>
      </div>
      if needs_acknowledging(note) and note.arrival is not :posted {
        <span class="badge warning">
          if note.arrival is :moved { "Moved to you" } else { "Updated" }
        </span>
      }
    </div>
    if note.is_withdrawn {
      <p class="muted">"The school has withdrawn this note, so there's nothing to do."</p>
    } else {
      <p class="words note-text">{note.text}</p>
    }
    if not note.messages.is_empty() {
      <Messages messages={note.messages} is_for_guardian={true}/>
    }
    <div class="row">
      if note.is_acknowledged {
        <span class="done success">
          <Icon name={icons.circle_check}/>"You've acknowledged this"
        </span>
      } else if not note.is_withdrawn {
        <button
          class="primary"
          aria-label="Got it: {note.text}"
          on.click={await Server.daily.acknowledge(@decision.seen)}
        >
          <Icon name={icons.check}/>
          "Got it"
        </button>
      }
      // This goes once the box is open, where it could be taken for Send.
      if not (note.is_withdrawn or @is_replying) {
        <button class="ghost end" aria-label="Reply to: {note.text}" on.click={@is_replying = true}>
          <Icon name={icons.reply}/>
          "Reply"
        </button>
      }
    </div>
    if @is_replying {
      <MessageForm
        label="Write a reply"
        hint="This goes to the school. No other guardian will see it."
        autofocus={true}
        on.send={await Server.replies.send(note.delivery.note_id, value)}
      />
    }
  </article>
}
