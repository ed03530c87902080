// A guardian's next two weeks at a glance, with a row for each child, since siblings' days can
// differ.
import locale
import ../../src/daily { DailyList, MyDay, MyNote }
import ./my_note { needs_acknowledging }
import ./note_parts { weekday_and_date }

pub view MyDays(list: DailyList) {
  <div class="card my-days">
    <div class="days dates" aria-hidden="true">
      for day in list.days {
        <span>
          <small>{locale.date(day.date, :short_weekday).first_bytes(2)}</small>"{day.date.day}"
        </span>
      }
    </div>
    for i, child in list.children key i {
      <small>"Your days with {child}"</small>
      <ol class="days">
        for day in list.days { <DayCell child={child} day={day} notes={list.notes}/> }
      </ol>
    }
  </div>
}

view DayCell(child: Text, day: MyDay, notes: List<MyNote>) {
  live is_mine = day.children.has(child)
  live waiting =
    notes.count(it => it.child == child and it.date == day.date and needs_acknowledging(it))
  live label = "{weekday_and_date(day.date)}: {if @is_mine { "with you" } else { "not your day" }}"

  <li class.mine={@is_mine} data-tip={@label}>
    <span class="sr-only">{@label}</span>
    if @waiting > 0 {
      <span class="count" role="img" aria-label="{@waiting} to acknowledge">"{@waiting}"</span>
    }
  </li>
}
