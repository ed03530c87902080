// Plays generated weeks against the real server, and compares it with a plain model of the brief.
// The model has its own idea of days and patterns, and shares no code with the server.
import calls { Edit, Seen }
import random
import server/scenarios { Checkpoint, TestClient, checkpoint, move_clock }
import ./board
import ./cast { Cast, notes_of, subjects_to }
import ./child { alternate_weeks, march }
import ./daily { Delivery }
import ./main { play }
import ./notes { Content }
import ./schedule { Span }

// These are days of March. A week ends on the 7th.
type Day = Int where 6 <= it <= 9
type Adult = dana | sam

// One of the three notes that every run opens with, so that several steps meet on the same one.
type Which = Int where 0 <= it <= 2

type Step =
  | post(Day)
  | change_day(Which, Day)
  | reword(Which)
  | withdraw(Which)
  | swap(Day, Adult?)
  | undo_swap(Day)
  | trade_weeks
  | look(Adult)
  | acknowledge_what_was_seen(Adult)
  | sleep

type Steps = List<Step> where it.size <= 25

// `is_on_screen` says that its holder has looked at their list since it last came to them.
data ModelNote {
  id: Text,
  day: Day,
  holder: Adult?,
  is_on_screen: Bool = false,
  is_acknowledged: Bool = false,
  is_withdrawn: Bool = false,
}

// An adult had a note for `day`, and it hasn't come back to them.
data Loss { adult: Adult, note_id: Text, day: Day, is_by_change_of_day: Bool }

data Model {
  today: Day = 6,
  dana_goes_first: Bool = true,
  swaps: Map<Int, Adult?> = Map(),
  notes: List<ModelNote> = [],
  screens: Map<Adult, List<Delivery>> = Map(),
  losses: List<Loss> = [],
  change_of_plan_mails: List<(Adult, Day)> = [],
}

fn Model.who_has(self, day: Day) -> Adult? {
  if @swaps.get(day) is some(swapped_to) { return swapped_to }
  if (day <= 7) == @dana_goes_first { :dana } else { :sam }
}

fn Model.move_notes(edit self) {
  for i in 0..@notes.size {
    day = @notes[i].day
    if @can_change(i) and @notes[i].holder != @who_has(day) { @send_again(i, day) }
  }
}

fn Model.can_change(self, i: Int) -> Bool { @notes[i].day >= @today and not @notes[i].is_withdrawn }

fn Model.send_again(edit self, i: Int, day: Day) {
  (was, holder) = (copy @notes[i], @who_has(day))
  @notes[i] = ModelNote { id: was.id, day, holder }
  @losses.retain(it => it.note_id != was.id or it.adult != holder)
  if was.holder is some(adult) and adult != holder {
    @losses.push(Loss { adult, note_id: was.id, day: was.day, is_by_change_of_day: day != was.day })
    if day != was.day { @change_of_plan_mails.push((adult, was.day)) }
  }
}

// The days under which an adult's list has a line of that kind.
fn Model.days_with_line(self, adult: Adult, is_by_change_of_day: Bool) -> List<Day> {
  theirs = @losses.filter(it => it.adult == adult and it.is_by_change_of_day == is_by_change_of_day)
  Set.of(theirs.map(it => it.day))
    .keys()
    .filter(day => day >= @today and (is_by_change_of_day or @who_has(day) != adult))
    .sorted()
}

fn client(the: Cast, adult: Adult) -> TestClient {
  if adult is :dana { the.dana } else { the.sam }
}

fn id_of(the: Cast, adult: Adult) -> Text {
  if adult is :dana { the.dana_id } else { the.sam_id }
}

// Takes the step in the model and on the server.
fn Model.apply(edit self, the: Cast, step: Step) {
  match step {
    :post(day) if day < @today => expect the.post(march(day), "Boots") fails _
    :post(day) =>
      @notes.push(ModelNote { id: the.post(march(day), "Boots"), day, holder: @who_has(day) })
    :change_day(i, day) if day < @today or not @can_change(i) =>
      expect the.change_day(@notes[i].id, march(day)) fails _
    :change_day(i, day) => {
      the.change_day(@notes[i].id, march(day))
      if day != @notes[i].day { @send_again(i, day) }
    }
    :reword(i) => if @can_change(i) {
      was = the.content_of(@notes[i].id)
      change = Edit.of(was, Content { ..was, text: was.text + "!" })
      _ = the.teacher.send(Server.notes.update(@notes[i].id, change))
      @send_again(i, @notes[i].day)
    }
    :withdraw(i) => {
      was = copy @notes[i]
      the.withdraw(was.id)
      if @can_change(i) and was.is_acknowledged and was.holder is some(adult) {
        @change_of_plan_mails.push((adult, was.day))
      }

      @notes[i].is_withdrawn = true
    }
    :swap(day, _) | :undo_swap(day) if day < @today => expect the.swap(march(day), none) fails _
    :swap(day, to) => {
      the.swap(march(day), to.map(adult => id_of(the, adult)))
      @swaps[day] = to
    }
    :undo_swap(day) => {
      span = Span { first: march(day), last: march(day) }
      the.office.send(Server.schedule.undo_swap(the.maya, the.seen_calendar(), span))
      _ = @swaps.swap_remove(day)
    }
    :trade_weeks => {
      @dana_goes_first = not @dana_goes_first
      (first, second) = if @dana_goes_first {
        (the.dana_id, the.sam_id)
      } else {
        (the.sam_id, the.dana_id)
      }

      the.set_pattern(alternate_weeks(first, second))
    }
    :look(adult) => {
      @screens[adult] = notes_of(client(the, adult)).map(it => it.delivery)
      for edit it in @notes {
        if it.holder == adult { it.is_on_screen = true }
      }
    }
    :acknowledge_what_was_seen(adult) => {
      for seen in @screens.get(adult) else [] {
        _ = client(the, adult).post_call(Server.daily.acknowledge(Seen.of(seen)))
      }

      for edit it in @notes {
        if it.holder == adult and it.is_on_screen and not it.is_withdrawn {
          it.is_acknowledged = true
        }
      }
    }
    :sleep => if @today < 9 {
      move_clock(24h)
      @today += 1
    }
  }

  @move_notes()
}

fn Model.check(self, the: Cast) {
  for adult in Adult.all {
    expected = @notes.filter(it => it.holder == adult).sorted_by(it => it.day)
    expect notes_of(client(the, adult)).map(it => (it.delivery.note_id, it.is_acknowledged))
      == expected.map(it => (it.id, it.is_acknowledged))
  }

  flagged = the.office.send(Server.board.list(march(1))).filter(it => it.status is :nobody)
  expect flagged.map(it => it.id).sorted()
    == @notes.filter(it => it.holder is none and not it.is_withdrawn).map(it => it.id)
}

// An adult who has lost a note is told about the day that they knew, and about no other.
fn Model.check_what_is_told(self, the: Cast, adult: Adult, since: Checkpoint) {
  lines = client(the, adult).send(Server.daily.list(false)).moved_away
  for is_by_change_of_day in [true, false] {
    shown = lines.filter(it => (it.cause is :day_changed) == is_by_change_of_day)
    expect shown.map(it => it.date)
      == @days_with_line(adult, is_by_change_of_day).map(day => march(day))
  }

  subjects = subjects_to(if adult is :dana { "Dana" } else { "Sam" }, since)
  expect subjects.filter(it => it.starts_with("A change of plan"))
    == @change_of_plan_mails
      .filter(it => it.0 == adult)
      .map(((_, day)) => "A change of plan for Maya on {weekday(day)}, March {day}")
}

table weekday(day: Day) -> Str {
  6 => "Saturday"
  7 => "Sunday"
  8 => "Monday"
  9 => "Tuesday"
}

fn compare(steps: List<Step>) {
  the = Cast()
  move_clock(24h * 5)
  var model = Model {}
  since = checkpoint()
  opening: List<Step> = [:post(8), :post(6), :post(7), :look(:dana), :look(:sam)]
  for step in opening + steps {
    model.apply(the, step)
    model.check(the)
    for adult in Adult.all { model.check_what_is_told(the, adult, since) }
  }
}

test "each guardian's list and the office's flags match the model" (steps: Steps) with scenarios {
  set_time_limit(5m)
  play(() => compare(steps))
}

fn every_step() -> List<Step> {
  var steps: List<Step> = [:trade_weeks, :sleep]
  for day in 6..=9 {
    steps.extend([:post(day), :undo_swap(day), :swap(day, none)])
    for adult in Adult.all {
      steps.extend([:swap(day, adult), :look(adult), :acknowledge_what_was_seen(adult)])
    }
  }

  steps
}

// Generated lists are mostly short, and it takes a long one for a note to move away and back.
test "they still match when every step is taken twice, in a shuffled order" with scenarios {
  set_time_limit(5m)
  var steps = every_step() + every_step(), rng = random.new(each(1, 2, 3, 4))
  rng.shuffle(edit steps)
  play(() => compare(steps))
}

// Here no day passes until the end, so the note is still coming at each step.
test "they still match when one note keeps changing its day among swaps" with scenarios {
  set_time_limit(5m)
  var steps: List<Step> = [:trade_weeks, :reword(1)], rng = random.new(each(1, 2, 3, 4))
  for day in 6..=9 {
    steps.extend([:change_day(0, day), :undo_swap(day), :swap(day, none), :change_day(1, day)])
    for adult in Adult.all { steps.extend([:swap(day, adult), :change_day(1, day)]) }
  }

  rng.shuffle(edit steps)
  steps.extend([:withdraw(0), :change_day(1, 6), :sleep, :sleep, :sleep])
  play(() => compare(steps))
}
