// A guardian's next two weeks at a glance, with a row for each child, since siblings' days can
// differ.
import locale
import time { Date }
import /share/day_part { Part }
import /share/fortnight
import ../../src/daily { DailyList, MyChild, MyNote }
import ./my_note { needs_acknowledging }
import ./note_parts { weekday_and_date }

// The parts of that day in which the guardian has the child, with the morning first.
pub fn parts_with(child: MyChild, date: Date) -> List<Part> {
  child.parts.filter(it => it.date == date).map(it => it.part)
}

pub view MyDays(list: DailyList) {
  live dates = fortnight.dates_from(list.today, fortnight.days)

  <div class="card my-days">
    <div class="days dates" aria-hidden="true">
      for date in @dates key date {
        <span>
          <small>{locale.date(date, :short_weekday).first_bytes(2)}</small>"{date.day}"
        </span>
      }
    </div>
    for child in list.children {
      <small>"Your days with {child.name}"</small>
      <ol class="days">
        for date in @dates key date {
          <DayCell child={child} date={date} notes={list.notes}/>
        }
      </ol>
    }
    <small>"The left of each day is before school, and the right is after."</small>
  </div>
}

view DayCell(child: MyChild, date: Date, notes: List<MyNote>) {
  live mine = parts_with(child, date)
  live waiting =
    notes.count(it => it.child_id == child.id and it.when.date == date and needs_acknowledging(it))
  live whose: Text = match @mine {
    [] => "not your day"
    [only] => "with you {only.phrase}"
    else => "with you"
  }

  live label = "{weekday_and_date(date)}: {@whose}"

  <li
    class.morning={@mine.has(:before_school)}
    class.afternoon={@mine.has(:after_school)}
    data-tip={@label}
  >
    <span class="sr-only">{@label}</span>
    <span class="halves"></span>
    if @waiting > 0 {
      <span class="count" role="img" aria-label="{@waiting} to acknowledge">"{@waiting}"</span>
    }
  </li>
}
