// A guardian's next two weeks at a glance, with a row for each child, since siblings' days can
// differ.
import locale
import time { Date }
import /share/fortnight
import ../../src/daily { DailyList, MyChild, MyNote }
import ./my_note { needs_acknowledging }
import ./note_parts { weekday_and_date }

pub view MyDays(list: DailyList) {
  live dates = fortnight.dates_from(list.today, fortnight.days)

  <div class="card my-days">
    <div class="days dates" aria-hidden="true">
      for date in @dates key date {
        <span>
          <small>{locale.date(date, :short_weekday).first_bytes(2)}</small>"{date.day}"
        </span>
      }
    </div>
    for child in list.children {
      <small>"Your days with {child.name}"</small>
      <ol class="days">
        for date in @dates key date {
          <DayCell child={child} date={date} notes={list.notes}/>
        }
      </ol>
    }
  </div>
}

view DayCell(child: MyChild, date: Date, notes: List<MyNote>) {
  live is_mine = child.days.has(date)
  live waiting =
    notes.count(it => it.child_id == child.id and it.when.date == date and needs_acknowledging(it))
  live label = "{weekday_and_date(date)}: {if @is_mine { "with you" } else { "not your day" }}"

  <li class.mine={@is_mine} data-tip={@label}>
    <span class="sr-only">{@label}</span>
    if @waiting > 0 {
      <span class="count" role="img" aria-label="{@waiting} to acknowledge">"{@waiting}"</span>
    }
  </li>
}
