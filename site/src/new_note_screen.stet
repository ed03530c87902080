// The form for a new note, which shows whom it will go to before it's posted.
import icons { Icon }
import page { Window }
import router
import text_search
import time { Date }
import widgets/combobox { Option }
import widgets/toasts
import /share/day_part { DayPart, Part }
import ../../src/account
import ../../src/children { ListedChild }
import ../../src/note { Kind, Words }
import ../../src/notes { Content }
import ./layout { Shell }
import ./note_parts { KindMark, date_and_part, kind_label }
import ./parts { Field }

pub view NewNoteLink() {
  <a class="button primary" href="/new-note"><Icon name={icons.pen_line}/>"Write a note"</a>
}

// Whoever has the child in the morning packs their bag.
fn usual_part(kind: Kind) -> Part {
  if kind is :bring { :before_school } else { :after_school }
}

view NewNoteScreen() at "/new-note" in Shell {
  live me = await Server.account.me()
  live everyone = await Server.children.list(none)
  var chosen: List<Option> = []
  var typed_name = ""
  var is_name_refused = false
  var date: Date = @me.today.plus_days(1) else @me.today
  var kind = Kind.bring
  var chosen_part: Part? = none
  live part = @chosen_part else usual_part(@kind)

  action post(text: Words) {
    skip if running

    content = Content { date: @date, part: @part, kind: @kind, text }
    ids = await Server.notes.post(@chosen.map(it => it.value), content)
    toasts.show("Posted {ids.size.with_noun("note", "notes")}.", kind: :success)
    router.push("/notes")
  }

  // A name that's typed but not picked stops the form, since the note would go without that child.
  fn point_out_typed_name() {
    if @typed_name.is_blank() { return }
    @is_name_refused = true
    Window.focus("children")
  }

  <title>"Write a note"</title>
  <h1>"Write a note"</h1>
  <div class="columns">
    <form class="card wide" on.submit={if @typed_name.is_blank() { post(form) }}>
      <ChildPicker
        enrolled={@everyone.filter(it => not it.has_left)}
        chosen={edit @chosen}
        typed={edit @typed_name}
        is_refused={edit @is_name_refused}
      />
      <Field label="The day that it matters" type="date" value={edit @date} required/>
      <fieldset>
        <legend>"What it's about"</legend>
        <div class="kinds">
          for choice in Kind.all {
            <label>
              <input
                class="sr-only"
                type="radio"
                name="kind"
                value={choice.name}
                checked={choice == @kind}
                on.change={@kind = choice}
              />
              <KindMark kind={choice}/>
              {kind_label(choice)}
            </label>
          }
        </div>
      </fieldset>
      <fieldset>
        <legend>"Part of the day"</legend>
        <div class="row parts">
          for choice in Part.all {
            <label>
              // Clicking the one that's already on is a choice too, though it's no change.
              <input
                type="radio"
                name="part"
                value={choice.name}
                checked={choice == @part}
                on.change={@chosen_part = choice}
                on.click={if choice == @part { @chosen_part = choice }}
              />
              {choice.title}
            </label>
          }
        </div>
      </fieldset>
      <label>
        "Note" <textarea name="text" required placeholder="Please pack rain boots."></textarea>
      </label>
      <footer><button class="primary" on.click={point_out_typed_name()}>"Post"</button></footer>
    </form>
    <Recipients
      child_ids={@chosen.map(it => it.value)}
      when={DayPart { date: @date, part: @part }}
    />
  </div>
}

fn as_option(child: ListedChild) -> Option {
  label = if child.group.is_blank() { child.name } else { "{child.name} ({child.group})" }
  Option { value: child.id, label }
}

view ChildPicker(
  enrolled: List<ListedChild>,
  edit chosen: List<Option>,
  edit typed: Text,
  edit is_refused: Bool,
) {
  var resets = 0  // The field keeps its own text, so a new key is what clears it.
  live matches = enrolled.map(as_option).filter(it => text_search.contains(it.label, @typed))
  live groups = Set.of(enrolled.map(it => it.group).filter(it => not it.is_blank()).sorted())

  fn add_group(group: Str) {
    for option in enrolled.filter(it => it.group == group).map(as_option) {
      if not @chosen.has(option) { @chosen.push(option) }
    }
  }

  fn search(text: Str) {
    @typed = text
    @is_refused = false
  }

  // The field leaves Enter to the form when its list is closed or empty, and that would post.
  fn press_enter(key: KeyEvent) {
    key.prevent_default()
    if @typed.is_blank() { return }
    @chosen.push(@matches.first_where(it => not @chosen.has(it)) else return)
    search("")
    @resets += 1
    Window.focus("children")
  }

  <div
    class="picker"
    on.keydown={if event.key == "Enter" and event.in_text_field { press_enter(event) }}
  >
    <label for="children">"Who it's about"</label>
    <combobox.MultiSelect
      id="children"
      chosen={@chosen}
      options={@matches}
      key={@resets}
      aria-invalid={@is_refused}
      aria-describedby={if @is_refused { "children-error" }}
      on.search={search(value)}
      on.change={@chosen = value}
    />
    if @is_refused {
      <small id="children-error" class="field-error" role="alert">
        "Choose a child from the list, or clear this name."
      </small>
    }
    <div class="row">
      for group in @groups {
        <button type="button" class="small" on.click={add_group(group)}>"All of {group}"</button>
      }
    </div>
  </div>
}

view Recipients(child_ids: List<Text>, when: DayPart) {
  live listed = Server.children.list(when)

  <aside class="stack">
    <hgroup>
      <h2>"Who will get it"</h2>
      <p>{date_and_part(when)}</p>
    </hgroup>
    if child_ids.is_empty() {
      <p class="empty">"Choose a child to see who has them then."</p>
    }
    <ul class="list">
      for child in (@listed else []).filter(it => child_ids.has(it.id)) {
        <li>
          <div>{child.name}<small>"with {child.adult else "nobody"}"</small></div>
          if not child.is_reachable { <span class="badge danger">"Flagged to the office"</span> }
        </li>
      }
    </ul>
    <small class="muted">"If a swap changes who has them then, the note moves too."</small>
  </aside>
}
