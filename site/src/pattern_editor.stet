// The form for a child's repeating two weeks.
import editing { Draft }
import locale
import time { Date }
import widgets/toasts
import /share/fortnight
import ../../src/child { Pattern }
import ../../src/guardians { ListedGuardian }
import ../../src/schedule
import ./arrangements { Arrangement }
import ./guardian_list { color_of }

pub view PatternEditor(
  child_id: Text,
  pattern: Pattern,
  adults: List<ListedGuardian>,
  today: Date,
) {
  var draft = Draft.of(pattern)
  live dates = fortnight.dates_from(today.monday(), fortnight.days)

  <section>
    <hgroup>
      <h2>"Two-week pattern"</h2>
      <p>
        "This week and next, repeating from today on. Swapped days and mornings stay as they are."
      </p>
    </hgroup>
    <QuickFill adults={adults} today={today} on.fill={@draft.set(value)} key={adults.size}/>
    <form
      edits={edit @draft}
      key={child_id}
      on.submit={
        await Server.schedule.set_pattern(child_id, form)
        toasts.show("The pattern is saved.", kind: :success)
      }
    >
      <div class="fortnight">
        for date in @dates key date {
          slot = fortnight.slot(date)
          <label class="adult-{color_of(adults, @draft[slot].text())}">
            "{locale.date(date, :short_weekday)} {date.day}"
            <select value={edit @draft[slot]}><GuardianOptions adults={adults}/></select>
          </label>
        }
      </div>
      <footer>
        if @draft.value() != pattern { <span class="status warning">"Not saved yet"</span> }
        <button class="primary">"Save pattern"</button>
      </footer>
    </form>
  </section>
}

view QuickFill(adults: List<ListedGuardian>, today: Date, on.fill: Pattern) {
  var first: Text? = adults.get(0)?.id
  var second: Text? = adults.get(1)?.id

  fn fill(arrangement: Arrangement) {
    monday = fortnight.slot(today.monday())
    on.fill(List.filled_by(fortnight.days, slot => {
      if arrangement.gives_to_first(slot, monday) { @first } else { @second }
    }))
  }

  <div class="row quick-fill">
    <div class="row">
      <span class="muted">"Fill for"</span>
      <select aria-label="First adult" value={edit @first}>
        <GuardianOptions adults={adults}/>
      </select>
      <span class="muted">"and"</span>
      <select aria-label="Second adult" value={edit @second}>
        <GuardianOptions adults={adults}/>
      </select>
    </div>
    <div class="row">
      for arrangement in Arrangement.all {
        <button class="small" on.click={fill(arrangement)}>{arrangement.label}</button>
      }
    </div>
  </div>
}

pub view GuardianOptions(adults: List<ListedGuardian>) {
  for adult in adults { <option value={adult.id}>{adult.name}</option> }
  <option value="">"Nobody"</option>
}
