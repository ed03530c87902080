// How a note's kind, status, day and latest reply are shown, wherever they appear.
import icons { Icon }
import locale
import time { Date }
import /share/day_part { DayPart }
import ../../src/board { Summary }
import ../../src/latest_reply { LatestReply }
import ../../src/note { Kind }
import ../../src/status { Status }

pub table kind_label(kind: Kind) -> Str {
  :bring     => "Please bring"
  :pickup    => "Pickup"
  :health    => "Health"
  :reminder  => "Reminder"
  :good_news => "Good news"
}

table kind_icon(kind: Kind) -> icons.Drawing {
  :bring     => icons.backpack
  :pickup    => icons.clock
  :health    => icons.heart_pulse
  :reminder  => icons.bell
  :good_news => icons.star
}

pub view KindMark(kind: Kind) {
  <span class="kind kind-{kind.name}"><Icon name={kind_icon(kind)}/></span>
}

pub table status_label(status: Status) -> Str {
  :nobody       => "Nobody to go to"
  :unreachable  => "Can't open it"
  :waiting      => "Not acknowledged"
  :acknowledged => "Acknowledged"
  :passed_on    => "Passed on"
  :withdrawn    => "Withdrawn"
}

table status_tone(status: Status) -> Literal {
  :nobody or :unreachable  => "danger"
  :waiting                 => "warning"
  :acknowledged            => "success"
  :passed_on or :withdrawn => "muted"
}

pub view StatusBadge(status: Status) {
  <span class="badge {status_tone(status)}">{status_label(status)}</span>
}

pub view ReplyLine(reply: LatestReply) {
  <div class="reply">
    <span>{reply.line}</span>
    if reply.mark is some(:new) { " "<span class="badge primary">"New"</span> }
  </div>
}

// The page gets the server's types without their methods, so this stands in for `Summary.when`.
pub fn when_of(note: Summary) -> DayPart { DayPart { date: note.date, part: note.part } }

// As in "Thursday, Mar 4".
pub fn weekday_and_date(date: Date) -> Text {
  "{locale.date(date, :weekday)}, {locale.date(date, :month_and_day)}"
}

// As in "Thursday, Mar 4, before school".
pub fn date_and_part(when: DayPart) -> Text { "{weekday_and_date(when.date)}, {when.part.phrase}" }

pub fn relative_day(date: Date, today: Date) -> Text {
  match time.days_between(today, date) {
    -1 => "Yesterday"
    0 => "Today"
    1 => "Tomorrow"
    else => weekday_and_date(date)
  }
}

// As in "Tomorrow, before school".
pub fn relative_day_and_part(when: DayPart, today: Date) -> Text {
  "{relative_day(when.date, today)}, {when.part.phrase}"
}
