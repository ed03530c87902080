// The field for choosing whom a note is about, by name or by group.
import page { Window }
import text_search
import widgets/combobox { Option }
import ../../src/children { ListedChild }

fn as_option(child: ListedChild) -> Option {
  label = if child.group.is_blank() { child.name } else { "{child.name} ({child.group})" }
  Option { value: child.id, label }
}

// Who has been chosen, and any name that's typed but not yet picked. The form keeps one of these,
// and `ChildPicker` draws it.
pub helper child_choice(enrolled: List<ListedChild>) {
  var typed = ""
  pub var chosen: List<Option> = []
  pub var is_refused = false
  pub var resets = 0  // The field keeps its own text, so a new key is what clears it.
  pub live ids = @chosen.map(it => it.value)
  pub live matches = enrolled.map(as_option).filter(it => text_search.contains(it.label, @typed))
  pub live groups = Set.of(enrolled.map(it => it.group).filter(it => not it.is_blank()).sorted())

  pub fn choose(options: List<Option>) { @chosen = options }

  pub fn add_group(group: Str) {
    for option in enrolled.filter(it => it.group == group).map(as_option) {
      if not @chosen.has(option) { @chosen.push(option) }
    }
  }

  pub fn search(text: Str) {
    @typed = text
    @is_refused = false
  }

  pub fn add_first_match() {
    if @typed.is_blank() { return }
    @chosen.push(@matches.first_where(it => not @chosen.has(it)) else return)
    search("")
    @resets += 1
    Window.focus("children")
  }

  // Returns whether the form may be sent. If a name is typed but not picked, the note would go
  // without that child, so this points the name out and returns false.
  pub fn check() -> Bool {
    if @typed.is_blank() { return true }
    @is_refused = true
    Window.focus("children")
    false
  }
}

pub view ChildPicker(choice: child_choice) {
  // The field leaves Enter to the form when its list is closed or empty, and that would post.
  fn press_enter(key: KeyEvent) {
    key.prevent_default()
    choice.add_first_match()
  }

  <div
    class="picker"
    on.keydown={if event.key == "Enter" and event.in_text_field { press_enter(event) }}
  >
    <label for="children">"Who it's about"</label>
    <combobox.MultiSelect
      id="children"
      chosen={choice.chosen}
      options={choice.matches}
      key={choice.resets}
      aria-invalid={choice.is_refused}
      aria-describedby={if choice.is_refused { "children-error" }}
      on.search={choice.search(value)}
      on.change={choice.choose(value)}
    />
    if choice.is_refused {
      <small id="children-error" class="field-error" role="alert">
        "Choose a child from the list, or clear this name."
      </small>
    }
    <div class="row">
      for group in choice.groups {
        <button type="button" class="small" on.click={choice.add_group(group)}>
          "All of {group}"
        </button>
      }
    </div>
  </div>
}
