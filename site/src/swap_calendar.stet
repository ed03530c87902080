// A child's coming weeks, where the office picks a day or a morning to swap.
import calls
import icons { Icon }
import locale
import time { Date }
import /share/day_part { DayPart, Part }
import ../../src/child { Reason }
import ../../src/guardians { ListedGuardian }
import ../../src/schedule { Calendar, Day, Span, Turn }
import ./guardian_list { color_of }
import ./parts { Field, Modal }
import ./pattern_editor { GuardianOptions }

fn name_of(adults: [ListedGuardian], id: Text?) -> Text {
  adults.first_where(adult => id == adult.id)?.name else "Nobody"
}

pub view SwapCalendar(
  child_id: Text,
  calendar: Calendar,
  adults: List<ListedGuardian>,
  today: Date,
  edit from: Date?,
) {
  live monday = (@from else today).monday()
  var chosen: Date? = none

  <section>
    <header>
      <hgroup>
        <h2>"Who has them"</h2>
        <p>
          "Four weeks from {locale.date(@monday, :long)}. Choose a day to swap it, or just its morning."
        </p>
      </hgroup>
      <div class="row">
        <button
          class="icon"
          aria-label="Earlier weeks"
          disabled={@monday <= today}
          on.click={@from = @monday.plus_days(-28)}
        >
          <Icon name={icons.chevron_left}/>
        </button>
        <button class="icon" aria-label="Later weeks" on.click={@from = @monday.plus_days(28)}>
          <Icon name={icons.chevron_right}/>
        </button>
      </div>
    </header>
    <div class="calendar">
      for weekday in 1..=7 {
        <small class="muted">{locale.weekday_name(weekday, short: true)}</small>
      }
      for day in calendar.days {
        <DayTile
          day={day}
          adults={adults}
          is_today={day.date == today}
          on.click={@chosen = day.date}
        />
      }
    </div>
    if calendar.days.first_where(it => @chosen == it.date) is some(day) {
      <SwapDialog
        key={day.date}
        child_id={child_id}
        day={day}
        revision={calendar.revision}
        adults={adults}
        on.close={@chosen = none}
      />
    }
  </section>
}

view DayTile(day: Day, adults: List<ListedGuardian>, is_today: Bool, on.click) {
  live morning = day.before_school

  <button
    class="plain day adult-{color_of(adults, day.after_school.guardian_id)}"
    class.today={is_today}
    style.grid-column="{day.date.weekday()}"
    on.click={on.click()}
  >
    <small>
      if is_today { "Today" } else { {locale.date(day.date, :month_and_day)} }
    </small>
    if @morning.is_swapped or @morning.guardian_id != day.after_school.guardian_id {
      <small class="morning adult-{color_of(adults, @morning.guardian_id)}">
        if @morning.is_swapped { <Icon name={icons.arrow_left_right}/> }
        <span class="wide-only">"Morning: "</span>
        <span class="narrow-only">"AM "</span>
        <span class="name">{name_of(adults, @morning.guardian_id)}</span>
      </small>
    }
    <strong>{name_of(adults, day.after_school.guardian_id)}</strong>
    if day.after_school.is_swapped {
      <small class="mark">
        <Icon name={icons.arrow_left_right}/><span class="wide-only">"Swapped"</span>
      </small>
    }
  </button>
}

view SwapDialog(child_id: Text, day: Day, revision: Int, adults: List<ListedGuardian>, on.close) {
  var part = Part.after_school

  <Modal title={locale.date(day.date, :full)} on.close={on.close()}>
    <div>
      <WhoHas what="the morning" turn={day.before_school} adults={adults}/>
      <WhoHas what="this day" turn={day.after_school} adults={adults}/>
    </div>
    <label>
      "What to swap"
      <select value={edit @part}>
        <option value={Part.after_school.name}>"After school and overnight"</option>
        <option value={Part.before_school.name}>"The morning alone"</option>
      </select>
    </label>
    <SwapForm
      key={@part}
      child_id={child_id}
      when={DayPart { date: day.date, part: @part }}
      turn={if @part is :before_school { day.before_school } else { day.after_school }}
      revision={revision}
      adults={adults}
      on.close={on.close()}
    />
  </Modal>
}

view WhoHas(what: Str, turn: Turn, adults: List<ListedGuardian>) {
  <p class="muted who-has">
    "{name_of(adults, turn.guardian_id)} has {what}"
    if turn.is_swapped { ", in place of {name_of(adults, turn.usual_guardian_id)}" }
    "."
    if not turn.reason.is_blank() { " Reason: {turn.reason}" }
  </p>
}

view SwapForm(
  child_id: Text,
  when: DayPart,
  turn: Turn,
  revision: Int,
  adults: List<ListedGuardian>,
  on.close,
) {
  live decision = calls.deciding_on(revision)
  live is_morning = when.part is :before_school
  var guardian_id: Text? = adults.first_where(adult => turn.guardian_id != adult.id)?.id
  var last = when.date
  var reason: Reason = ""
  live span = Span { first: when.date, last: @last }

  action undo() {
    skip if running

    if @is_morning {
      await Server.schedule.undo_morning_swap(child_id, @decision.seen, when.date)
    } else {
      await Server.schedule.undo_swap(child_id, @decision.seen, @span)
    }

    await on.close()
  }

  <form
    on.submit={
      if @is_morning {
        await Server.schedule.swap_morning(
          child_id, @decision.seen, when.date, @guardian_id, @reason,
        )
      } else {
        await Server.schedule.swap(child_id, @decision.seen, @span, @guardian_id, @reason)
      }

      on.close()
    }
  >
    <label>
      "Give it to" <select value={edit @guardian_id}><GuardianOptions adults={adults}/></select>
    </label>
    if not @is_morning {
      <Field label="Last day of the swap" type="date" value={edit @last} required/>
    }
    <Field label="Reason (only the office sees this)" value={edit @reason}/>
    <footer>
      <button type="button" on.click={on.close()}>"Cancel"</button>
      if turn.is_swapped {
        <button type="button" on.click={undo()}>
          if @is_morning { "Undo the swap" } else { "Back to the pattern" }
        </button>
      }
      <button class="primary">"Swap"</button>
    </footer>
  </form>
}
