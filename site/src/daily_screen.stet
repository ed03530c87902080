// A guardian's notes, day by day.
import icons { Icon }
import locale
import time { Date }
import ../../src/daily { DailyList }
import ./layout { Shell }
import ./my_days { MyDays }
import ./my_note { NoteCard, needs_acknowledging }
import ./note_parts { day_name, weekday_and_date }

view DailyScreen(edit older: Bool = false) at "/today" in Shell {
  live list = await Server.daily.list(@older)
  live dates = Set.of(
    @list.notes.map(it => it.when.date) + @list.moved_away.map(it => it.when.date)
  )
    .keys()
    .sorted()
  live past_dates = @dates.filter(date => date < @list.today).reversed()
  live coming_dates = @dates.filter(date => date >= @list.today)

  <title>"Your notes"</title>
  <div class="daily">
    <Greeting list={@list}/>
    if not @list.children.is_empty() { <MyDays list={@list}/> }
    if @coming_dates.is_empty() {
      <p class="empty">
        "Nothing is coming up. Notes from school appear here for the days that are yours."
      </p>
    }
    for date in @coming_dates key date { <NotesOn date={date} list={@list}/> }
    if not @past_dates.is_empty() { <p id="earlier" class="divider">"Earlier days"</p> }
    for date in @past_dates key date { <NotesOn date={date} list={@list}/> }
    if @list.has_older_notes {
      <button class="ghost" on.click={@older = true}>"Show older notes"</button>
    }
  </div>
}

view Greeting(list: DailyList) {
  live with_me = list.children.filter(it => it.days.has(list.today)).map(it => it.name)
  live waiting = list.notes.filter(needs_acknowledging)
  live missed = @waiting.count(note => note.when.date < list.today)

  <div class="greeting">
    <p class="muted">{weekday_and_date(list.today)}</p>
    <h1>
      if list.children.is_empty() {
        "The office has no child on record for you"
      } else if @with_me.is_empty() {
        "Today isn't one of your days"
      } else {
        "You have {locale.list(@with_me)} today"
      }
    </h1>
    <p role="status">
      if @waiting.is_empty() {
        <Icon name={icons.circle_check}/>
        "You're all caught up."
      } else {
        <Icon name={icons.bell_ring}/>
        <span>
          "{@waiting.size.with_noun("note", "notes")} to acknowledge"
          if @missed > 0 {
            ", including " <a href="#earlier">"{@missed} from before today"</a>
          }
          "."
        </span>
      }
    </p>
  </div>
}

view NotesOn(date: Date, list: DailyList) {
  <div class="stack">
    <h2>{day_name(date, list.today)}</h2>
    for note in list.notes.filter(it => it.when.date == date) key note.delivery.note_id {
      <NoteCard note={note}/>
    }
    for moved in list.moved_away.filter(it => it.when.date == date)
        key (moved.child_id, moved.when.part, moved.wording) {
      <p class="moved">
        <Icon name={icons.arrow_left_right}/>
        match moved.wording {
          :moved => {
            "The school has moved a note about {moved.child} to another day, so it no longer applies to this one."
          }
          :no_longer_yours => {
            "A note about {moved.child} is no longer yours, since they aren't with you that day."
          }
          :no_longer_applies => {
            "A note that you had about {moved.child} no longer applies to this day."
          }
        }
      </p>
    }
  </div>
}
