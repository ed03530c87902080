// A guardian's notes, day by day.
import icons { Icon }
import locale
import time { Date }
import /share/day_part { Part }
import ../../src/daily { DailyList }
import ../../src/departures { MyDeparture }
import ./layout { Shell }
import ./my_days { MyDays, parts_with }
import ./my_note { NoteCard, needs_acknowledging }
import ./note_parts { relative_day, weekday_and_date }

view DailyScreen(edit older: Bool = false) at "/today" in Shell {
  live list = await Server.daily.list(@older)
  live dates = Set.of(
    @list.notes.map(it => it.when.date) + @list.departures.map(it => it.when.date)
  )
    .keys()
    .sorted()
  live past_dates = @dates.filter(date => date < @list.today).reversed()
  live coming_dates = @dates.filter(date => date >= @list.today)

  <title>"Your notes"</title>
  <div class="daily">
    <Greeting list={@list}/>
    if not @list.children.is_empty() { <MyDays list={@list}/> }
    if @coming_dates.is_empty() {
      <p class="empty">
        "Nothing is coming up. Notes from school appear here for the days that are yours."
      </p>
    }
    for date in @coming_dates key date { <NotesOn date={date} list={@list}/> }
    if not @past_dates.is_empty() { <p id="earlier" class="divider">"Earlier days"</p> }
    for date in @past_dates key date { <NotesOn date={date} list={@list}/> }
    if @list.has_older_notes {
      <button class="ghost" on.click={@older = true}>"Show older notes"</button>
    }
  </div>
}

// The children whom the guardian has today for just those parts.
fn names_with(list: DailyList, parts: [Part]) -> List<Text> {
  list.children.filter(it => parts_with(it, list.today) == parts).map(it => it.name)
}

// Gives "Ben today and Maya before school", or none if no part of today is theirs.
fn whom_they_have(list: DailyList) -> Text? {
  for_one_part = Part.all.filter_map(part => {
    names = names_with(list, [part])
    if names.is_empty() { none } else { some("{locale.list(names)} {part.phrase}") }
  })

  all_day = names_with(list, Part.all)
  if not all_day.is_empty() {
    return locale.list(["{locale.list(all_day)} today"] + for_one_part)
  }

  if for_one_part.is_empty() { none } else { "{locale.list(for_one_part)} today" }
}

view Greeting(list: DailyList) {
  live with_me = whom_they_have(list)
  live waiting = list.notes.filter(needs_acknowledging)
  live missed = @waiting.count(note => note.when.date < list.today)

  <div class="greeting">
    <p class="muted">{weekday_and_date(list.today)}</p>
    <h1>
      if list.children.is_empty() {
        "The office has no child on record for you"
      } else if @with_me is some(whom) {
        "You have {whom}"
      } else {
        "Today isn't one of your days"
      }
    </h1>
    <p role="status">
      if @waiting.is_empty() {
        <Icon name={icons.circle_check}/>
        "You're all caught up."
      } else {
        <Icon name={icons.bell_ring}/>
        <span>
          "{@waiting.size.with_noun("note", "notes")} to acknowledge"
          if @missed > 0 {
            ", including " <a href="#earlier">"{@missed} from before today"</a>
          }
          "."
        </span>
      }
    </p>
  </div>
}

view NotesOn(date: Date, list: DailyList) {
  <div class="stack">
    <h2>{relative_day(date, list.today)}</h2>
    for when in day_part.parts_of(date) key when.part {
      notes = list.notes.filter(it => it.when == when)
      departed = list.departures.filter(it => it.when == when)
      if notes.is_empty() and departed.is_empty() { continue }
      <h3 class="part">{when.part.title}</h3>
      for note in notes key note.delivery.note_id { <NoteCard note={note}/> }
      for it in departed key (it.child_id, it.wording) { <Departure departure={it}/> }
    }
  </div>
}

view Departure(departure: MyDeparture) {
  <p class="departure">
    <Icon name={icons.arrow_left_right}/>
    match departure.wording {
      :day_changed => {
        "The school has moved a note about {departure.child} to another time, so it no longer applies to this one."
      }
      :no_longer_yours => {
        "A note about {departure.child} is no longer yours, since they aren't with you then."
      }
      :no_longer_applies => {
        "A note that you had about {departure.child} no longer applies to this part of the day."
      }
    }
  </p>
}
