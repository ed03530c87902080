// The form for a new note, which shows whom it will go to before it's posted.
import icons { Icon }
import router
import time { Date }
import widgets/toasts
import /share/day_part { DayPart, Part }
import ../../src/account
import ../../src/children
import ../../src/note { Kind, Words }
import ../../src/notes { Content }
import ./child_picker { ChildPicker, child_choice }
import ./layout { Shell }
import ./note_parts { KindMark, date_and_part, kind_label }
import ./parts { Field }

pub view NewNoteLink() {
  <a class="button primary" href="/new-note"><Icon name={icons.pen_line}/>"Write a note"</a>
}

// Whoever has the child in the morning packs their bag.
fn usual_part(kind: Kind) -> Part {
  if kind is :bring { :before_school } else { :after_school }
}

view NewNoteScreen() at "/new-note" in Shell {
  live me = await Server.account.me()
  live everyone = await Server.children.list(none)
  live whom = child_choice(@everyone.filter(it => not it.has_left))
  var date: Date = @me.today.plus_days(1) else @me.today
  var kind = Kind.bring
  var chosen_part: Part? = none
  live part = @chosen_part else usual_part(@kind)

  action post(text: Words) {
    skip if running

    content = Content { date: @date, part: @part, kind: @kind, text }
    ids = await Server.notes.post(@whom.ids, content)
    toasts.show("Posted {ids.size.with_noun("note", "notes")}.", kind: :success)
    router.push("/notes")
  }

  <title>"Write a note"</title>
  <h1>"Write a note"</h1>
  <div class="columns">
    <form class="card wide" on.submit={if @whom.check() { post(form) }}>
      <ChildPicker choice={@whom}/>
      <Field label="The day that it matters" type="date" value={edit @date} required/>
      <fieldset>
        <legend>"What it's about"</legend>
        <div class="kinds">
          for choice in Kind.all {
            <label>
              <input
                class="sr-only"
                type="radio"
                name="kind"
                value={choice.name}
                checked={choice == @kind}
                on.change={@kind = choice}
              />
              <KindMark kind={choice}/>
              {kind_label(choice)}
            </label>
          }
        </div>
      </fieldset>
      <fieldset>
        <legend>"Part of the day"</legend>
        <div class="row parts">
          for choice in Part.all {
            <label>
              // Clicking the one that's already on is a choice too, though it's no change.
              <input
                type="radio"
                name="part"
                value={choice.name}
                checked={choice == @part}
                on.change={@chosen_part = choice}
                on.click={if choice == @part { @chosen_part = choice }}
              />
              {choice.title}
            </label>
          }
        </div>
      </fieldset>
      <label>
        "Note" <textarea name="text" required placeholder="Please pack rain boots."></textarea>
      </label>
      // The submit's check is what stops the note. But there's no submit while a required field is
      // empty, so the click checks too, and a typed name is pointed out with any other mistakes.
      // Enter in another field clicks this button.
      <footer><button class="primary" on.click={_ = @whom.check()}>"Post"</button></footer>
    </form>
    <Recipients child_ids={@whom.ids} when={DayPart { date: @date, part: @part }}/>
  </div>
}

view Recipients(child_ids: List<Text>, when: DayPart) {
  live listed = Server.children.list(when)

  <aside class="stack">
    <hgroup>
      <h2>"Who will get it"</h2>
      <p>{date_and_part(when)}</p>
    </hgroup>
    if child_ids.is_empty() {
      <p class="empty">"Choose a child to see who has them then."</p>
    }
    <ul class="list">
      for child in (@listed else []).filter(it => child_ids.has(it.id)) {
        <li>
          <div>{child.name}<small>"with {child.adult else "nobody"}"</small></div>
          if not child.is_reachable { <span class="badge danger">"Flagged to the office"</span> }
        </li>
      }
    </ul>
    <small class="muted">"If a swap changes who has them then, the note moves too."</small>
  </aside>
}
