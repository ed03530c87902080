// The form for a new note, which shows whom it will go to before it's posted.
import icons { Icon }
import router
import text_search
import time { Date }
import widgets/combobox { Option }
import widgets/toasts
import ../../src/account
import ../../src/children { ListedChild }
import ../../src/note { Kind, Words }
import ../../src/notes { Content }
import ./layout { Shell }
import ./note_parts { KindMark, kind_label, weekday_and_date }
import ./parts { Field }

pub view NewNoteLink() {
  <a class="button primary" href="/new-note"><Icon name={icons.pen_line}/>"Write a note"</a>
}

view NewNoteScreen() at "/new-note" in Shell {
  live me = await Server.account.me()
  live everyone = await Server.children.list(none)
  var chosen: List<Option> = []
  var date: Date = @me.today.plus_days(1) else @me.today

  action post(kind: Kind, text: Words) {
    skip if running

    ids = await Server.notes.post(@chosen.map(it => it.value), Content {
      date: @date,
      part: :after_school,
      kind,
      text,
    })

    toasts.show("Posted {ids.size.with_noun("note", "notes")}.", kind: :success)
    router.push("/notes")
  }

  <title>"Write a note"</title>
  <h1>"Write a note"</h1>
  <div class="columns">
    <form class="card wide" on.submit={post(form)}>
      <ChildPicker enrolled={@everyone.filter(it => not it.has_left)} chosen={edit @chosen}/>
      <Field label="The day that it matters" type="date" value={edit @date} required/>
      <fieldset>
        <legend>"What it's about"</legend>
        <div class="kinds">
          for kind in Kind.all {
            <label>
              <input
                class="sr-only"
                type="radio"
                name="kind"
                value={kind.name}
                checked={kind is :bring}
              />
              <KindMark kind={kind}/>
              {kind_label(kind)}
            </label>
          }
        </div>
      </fieldset>
      <label>
        "Note" <textarea name="text" required placeholder="Please pack rain boots."></textarea>
      </label>
      <footer><button class="primary">"Post"</button></footer>
    </form>
    <Recipients child_ids={@chosen.map(it => it.value)} date={@date}/>
  </div>
}

fn as_option(child: ListedChild) -> Option {
  label = if child.group.is_blank() { child.name } else { "{child.name} ({child.group})" }
  Option { value: child.id, label }
}

view ChildPicker(enrolled: List<ListedChild>, edit chosen: List<Option>) {
  var typed = ""
  live matches = enrolled.map(as_option).filter(it => text_search.contains(it.label, @typed))
  live groups = Set.of(enrolled.map(it => it.group).filter(it => not it.is_blank()).sorted())

  fn add_group(group: Str) {
    for option in enrolled.filter(it => it.group == group).map(as_option) {
      if not @chosen.has(option) { @chosen.push(option) }
    }
  }

  <div class="picker">
    <label for="children">"Who it's about"</label>
    <combobox.MultiSelect
      id="children"
      chosen={@chosen}
      options={@matches}
      on.search={@typed = value}
      on.change={@chosen = value}
    />
    <div class="row">
      for group in @groups {
        <button type="button" class="small" on.click={add_group(group)}>"All of {group}"</button>
      }
    </div>
  </div>
}

view Recipients(child_ids: List<Text>, date: Date) {
  live that_day = Server.children.list(date)

  <aside class="stack">
    <hgroup>
      <h2>"Who will get it"</h2>
      <p>{weekday_and_date(date)}</p>
    </hgroup>
    if child_ids.is_empty() {
      <p class="empty">"Choose a child to see who has them that day."</p>
    }
    <ul class="list">
      for child in (@that_day else []).filter(it => child_ids.has(it.id)) {
        <li>
          <div>{child.name}<small>"with {child.adult else "nobody"}"</small></div>
          if not child.is_reachable { <span class="badge danger">"Flagged to the office"</span> }
        </li>
      }
    </ul>
    <small class="muted">"If the day is swapped later, the note moves with it."</small>
  </aside>
}
