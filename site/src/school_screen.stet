// The school's settings, for the office.
import editing { Draft }
import locale
import widgets/combobox { Option }
import widgets/toasts
import ../../src/account
import ../../src/school
import ./layout { Shell }
import ./parts { Field }

view SchoolScreen() at "/school" in Shell {
  live me = await Server.account.me()
  live saved = await Server.school.get()
  var draft = Draft.of(@saved)
  var typed = ""
  live zones = Server.school.find_zones(@typed)

  <title>"School settings"</title>
  <h1>"School settings"</h1>
  <form
    class="card short"
    edits={edit @draft}
    key={1}
    on.submit={
      await Server.school.update(form)
      toasts.show("The settings are saved.", kind: :success)
    }
  >
    <Field label="School's name" value={edit @draft.name} required/>
    <label>
      "Time zone"
      <combobox.SelectField
        value={edit @draft.zone}
        options={@zones.map(names => names.map(zone_option))}
        saved={@saved.zone.map(zone_option)}
        placeholder="Type a large city near you"
        on.search={@typed = value}
      />
    </label>
    <small class="muted">"At school, today is {locale.date(@me.today, :full)}."</small>
    <footer><button class="primary">"Save"</button></footer>
  </form>
}

fn zone_option(name: Text) -> Option { Option { value: name, label: name.replace("_", " ") } }
