// A thread's messages and the form that adds one, for guardians and staff alike.
import widgets/relative_time { RelativeTime }
import ../../src/note { Words }
import ../../src/replies { Message, SeenThread, Thread }

pub view Messages(messages: List<Message>, is_for_guardian: Bool) {
  <ol class="messages">
    for i, message in messages key i {
      <li class.ours={message.is_from_guardian == is_for_guardian}>
        <small class="muted">
          "{message.author} · "<RelativeTime at={message.at} is_past={true}/>
        </small>
        <p class="words">{message.text}</p>
      </li>
    }
  </ol>
}

pub view MessageForm(label: Str, hint: Str, autofocus: Bool = false, on.send: Words) {
  fn send(text: Words) { await on.send(text) }

  <form
    on.submit={
      await send(form)
      form.reset()
    }
  >
    <div>
      <textarea
        name="text"
        aria-label={label}
        placeholder="{label}…"
        required
        autofocus={autofocus}
      ></textarea>
    </div>
    <div class="send">
      <small class="muted">{hint}</small>
      <button>"Send"</button>
    </div>
  </form>
}

pub view StaffThread(note_id: Text, thread: Thread) {
  live seen = SeenThread {
    note_id,
    guardian_id: thread.guardian_id,
    message_count: thread.messages.size,
  }

  <article class="card stack" tabindex="-1">
    <div class="row">
      <h2>"Replies from {thread.guardian}"</h2>
      if thread.is_unread {
        <span class="badge primary">"New"</span>
        <button class="small end" on.click={await Server.replies.mark_read(@seen)}>
          "Mark as read"
        </button>
      }
    </div>
    <Messages messages={thread.messages} is_for_guardian={false}/>
    if thread.may_answer {
      if not thread.can_sign_in {
        <p class="alert warning">"{thread.guardian} can't sign in, so won't see this yet."</p>
      }
      <MessageForm
        label="Answer {thread.guardian}"
        hint="No other guardian will see this."
        on.send={await Server.replies.answer(@seen, value)}
      />
    } else {
      <small class="muted">"This note is no longer theirs, so they can't be answered here."</small>
    }
  </article>
}
