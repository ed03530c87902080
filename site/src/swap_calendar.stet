// A child's coming weeks, where the office picks a day to swap.
import calls
import icons { Icon }
import locale
import time { Date }
import ../../src/child { Reason }
import ../../src/guardians { ListedGuardian }
import ../../src/schedule { Calendar, Day, Span }
import ./guardian_list { color_of }
import ./parts { Field, Modal }
import ./pattern_editor { GuardianOptions }

fn name_of(adults: [ListedGuardian], id: Text?) -> Text {
  adults.first_where(adult => id == adult.id)?.name else "Nobody"
}

pub view SwapCalendar(
  child_id: Text,
  calendar: Calendar,
  adults: List<ListedGuardian>,
  today: Date,
  edit from: Date?,
) {
  live monday = (@from else today).monday()
  var chosen: Date? = none

  <section>
    <header>
      <hgroup>
        <h2>"Who has them"</h2>
        <p>"Four weeks from {locale.date(@monday, :long)}. Choose a day to swap it."</p>
      </hgroup>
      <div class="row">
        <button
          class="icon"
          aria-label="Earlier weeks"
          disabled={@monday <= today}
          on.click={@from = @monday.plus_days(-28)}
        >
          <Icon name={icons.chevron_left}/>
        </button>
        <button class="icon" aria-label="Later weeks" on.click={@from = @monday.plus_days(28)}>
          <Icon name={icons.chevron_right}/>
        </button>
      </div>
    </header>
    <div class="calendar">
      for weekday in 1..=7 {
        <small class="muted">{locale.weekday_name(weekday, short: true)}</small>
      }
      for day in calendar.days {
        <DayTile
          day={day}
          adults={adults}
          is_today={day.date == today}
          on.click={@chosen = day.date}
        />
      }
    </div>
    if calendar.days.first_where(it => @chosen == it.date) is some(day) {
      <SwapDialog
        key={day.date}
        child_id={child_id}
        day={day}
        revision={calendar.revision}
        adults={adults}
        on.close={@chosen = none}
      />
    }
  </section>
}

view DayTile(day: Day, adults: List<ListedGuardian>, is_today: Bool, on.click) {
  <button
    class="plain day adult-{color_of(adults, day.guardian_id)}"
    class.today={is_today}
    style.grid-column="{day.date.weekday()}"
    on.click={on.click()}
  >
    <small>
      if is_today { "Today" } else { {locale.date(day.date, :month_and_day)} }
    </small>
    <strong>{name_of(adults, day.guardian_id)}</strong>
    if day.is_swapped {
      <small class="mark">
        <Icon name={icons.arrow_left_right}/><span class="wide-only">"Swapped"</span>
      </small>
    }
  </button>
}

view SwapDialog(child_id: Text, day: Day, revision: Int, adults: List<ListedGuardian>, on.close) {
  live decision = calls.deciding_on(revision)
  var guardian_id: Text? = adults.first_where(adult => day.guardian_id != adult.id)?.id
  var last = day.date
  var reason: Reason = ""
  live span = Span { first: day.date, last: @last }

  action undo() {
    skip if running

    await Server.schedule.undo_swap(child_id, @decision.seen, @span)
    await on.close()
  }

  <Modal title={locale.date(day.date, :full)} on.close={on.close()}>
    <p class="muted">
      "{name_of(adults, day.guardian_id)} has this day"
      if day.is_swapped { ", in place of {name_of(adults, day.usual_guardian_id)}" }
      "."
      if not day.reason.is_blank() { " Reason: {day.reason}" }
    </p>
    <form
      on.submit={
        await Server.schedule.swap(child_id, @decision.seen, @span, @guardian_id, @reason)
        on.close()
      }
    >
      <label>
        "Give it to" <select value={edit @guardian_id}><GuardianOptions adults={adults}/></select>
      </label>
      <Field label="Last day of the swap" type="date" value={edit @last} required/>
      <Field label="Reason (only the office sees this)" value={edit @reason}/>
      <footer>
        <button type="button" on.click={on.close()}>"Cancel"</button>
        if day.is_swapped {
          <button type="button" on.click={undo()}>"Back to the pattern"</button>
        }
        <button class="primary">"Swap"</button>
      </footer>
    </form>
  </Modal>
}
